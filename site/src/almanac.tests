import ./aim { Aim }
import ./space { far_shallows }

test read_season_number {
  "1"                       => 1
  "9999"                    => 9999
  " 12 "                    => 12
  "0"                       => none
  "10000"                   => none
  "-3"                      => none
  "2.5"                     => none
  "abc"                     => none
  ""                        => none
  "99999999999999999999999" => none
}

test "orders name one kind on two evenings, two on three, and three on two" (number: SeasonNumber) {
  expect List.filled_by(7, i => plan_for(number, i + 1, Stock()).order.lines.size)
    == [1, 1, 2, 2, 2, 3, 3]
}

test "the ordered schools meet within reach every 24 seconds" (number: SeasonNumber) {
  plan = plan_for(number, each(1..8), Stock())
  ordered = plan.schools.filter(one => plan.order.count_of(one.kind) > 0)
  for seconds in [10.0, 34.0, 58.0, 2410.0] {
    meeting = ordered[0].route.place_at(seconds)
    expect Aim {}.toward(meeting).target().distance_to(meeting) < 0.1
    expect ordered.all(one => one.route.place_at(seconds).distance_to(meeting) < 0.001)
  }
}

test "every school's route is clear of the pier and the shallows" (number: SeasonNumber) {
  for one in plan_for(number, each(1..8), Stock()).schools {
    expect one.route.center.y - one.route.reach.y - one.spread > 1.0
    expect one.route.center.y + one.route.reach.y + one.spread < far_shallows
  }
}

test "the schools have the cove's fish, in the order in which it lists them" (
  number: SeasonNumber,
) {
  expect plan_for(number, 1, Stock()).residents().map(one => (one.kind, one.length))
    == Stock().fish.map(one => (one.kind, one.length))
}

fn orders(number: SeasonNumber) -> Text {
  List
    .filled_by(7, i => {
      plan_for(number, i + 1, Stock()).order.lines.map(line => line.kind.name).join("+")
    })
    .join(" ")
}

// These were recorded from the game. Saved seasons, and bests, rely on their staying the same.
test orders {
  1 => "bass sardine sardine+flounder flounder+sardine flounder+mullet bream+sardine+flounder mullet+bass+bream"
  2 => "bream flounder mullet+bream mullet+sardine mullet+flounder sardine+flounder+bream flounder+bass+bream"
  3 => "bream bream mullet+sardine bream+flounder sardine+mullet sardine+flounder+bass bass+mullet+flounder"
}

test "seasons 1, 2 and 3 have different routes on every evening" {
  evening = each(1..8)
  routes = [1, 2, 3].map(number => plan_for(number, evening, Stock()).schools.map(one => one.route))
  expect routes[0] != routes[1] and routes[1] != routes[2] and routes[0] != routes[2]
}
