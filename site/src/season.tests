import random
import ./fish { Kind }
import ./order { Line }
import ./rule_helpers { ids_of }

fn first_season_ordering(kinds: [Kind]) -> Season {
  for number in 1..=9999 {
    ordered = List.filled_by(kinds.size, i => plan_for(number, i + 1, Stock()).order.lines[0].kind)
    if ordered == kinds { return Season(number) }
  }

  panic("some season opens with those orders")
}

fn catch_in_one(edit season: Season, ids: List<Int>) {
  expect season.play(:throw) and season.play(:land(ids))
}

test "any season opens with 43 fish swimming, no points, and one of five orders" (
  number: SeasonNumber,
) {
  season = Season(number)
  expect season.ledger.listed_as(:swimming).size == 43 and season.total() == 0
  [Line { kind, count, min_length }] = season.ledger.order.lines else panic("it has one line")
  expect (count, kind, min_length) is (4, :sardine, 12)
    | (3, :bream, 23)
    | (3, :mullet, 32)
    | (2, :flounder, 30)
    | (2, :bass, 46)
}

test "three mullet kept and three fish released on the first throw earn 214" {
  var season = first_season_ordering([:mullet, :mullet])
  haul = ids_of(:mullet, [42, 38, 34, 32, 26], stock: season.stock)
    + ids_of(:sardine, [15], stock: season.stock)
  catch_in_one(edit season, haul)
  expect season.tonight() == Score {
    kept: 3,
    released: 3,
    for_kept: 114,
    for_released: -30,
    for_order: 50,
    for_throws_left: 80,
  }

  expect season.total() == 214 and not season.play(:throw)

  expect season.play(:move_on)
  expect season.ledger.listed_as(:swimming).size == 43 and season.total() == 214
  expect season.ledger.order.lines == [Line { kind: :mullet, count: 3, min_length: 26 }]
}

test "a short supper can earn less than nothing, and still leads to the next evening" {
  var season = first_season_ordering([:bass])
  catch_in_one(edit season, ids_of(:bass, [50, 42], stock: season.stock))
  catch_in_one(edit season, ids_of(:sardine, [19, 18, 17, 16, 15, 14, 13], stock: season.stock))
  for _ in 0..3 {
    expect not season.play(:move_on)
    catch_in_one(edit season, [])
  }

  expect season.tonight().points() == -30 and not season.play(:throw)
  expect season.play(:move_on) and season.evening() == 2 and season.total() == -30
}

test "two suppers of the longest sardines leave too few for a third" {
  var season = first_season_ordering([:sardine, :sardine, :sardine])
  catch_in_one(edit season, ids_of(:sardine, [19, 18, 17, 16], stock: season.stock))
  expect season.play(:move_on)
  expect season.ledger.order.lines == [Line { kind: :sardine, count: 4, min_length: 12 }]
  for _ in 0..4 { catch_in_one(edit season, []) }
  catch_in_one(edit season, ids_of(:sardine, [17, 16, 15, 14], stock: season.stock))
  expect season.tonight().points() == 112

  expect season.play(:move_on)
  expect season.ledger.order.lines.size == 2 and season.ledger.order.count_of(:sardine) == 0
}

test "a haul needs a net that's out, and a fish that two nets land is scored once" {
  var season = first_season_ordering([:bass])
  bass = ids_of(:bass, [58, 38], stock: season.stock)
  expect not season.play(:land(bass))
  expect season.play(:throw) and season.play(:throw)
  expect not season.play(:land([43])) and not season.play(:land([-1]))
  expect season.play(:land(bass)) and season.play(:land(bass)) and not season.play(:land([]))
  expect season.total() == 48
}

// README.md's rules for a season, with a list that fish leave and join, and a running total.
type Model { cove: List<(Int, Kind, Int)>, unused: Int = 44, total: Int = 0 }

fn Model.line(self, kind: Kind) -> Line? {
  count = [4, 3, 3, 2, 2][Int(kind)]
  lengths = @cove.filter(fish => fish.1 == kind).map(fish => fish.2).sorted().reversed()
  min_length = max(12, lengths[2 * count - 1])
  if lengths[count - 1] < min_length { none } else { Line { kind, count, min_length } }
}

fn Model.end_evening(edit self, kept: [Int], released: [Int], is_filled: Bool, throws: Int) {
  if is_filled { @total += 50 + 20 * (5 - throws) }
  var tomorrow = List<(Int, Kind, Int)>()
  for (number, kind, length) in copy @cove {
    if kept.has(number) {
      @total += length
      tomorrow.push((@unused, kind, kind.shortest))
      @unused += 1
    } else if released.has(number) {
      @total -= 10
      tomorrow.push((number, kind, length))
    } else {
      tomorrow.push((number, kind, min(length + 2, kind.longest)))
    }
  }

  @cove = tomorrow
}

fn numbers(season: Season, is_kept: Bool) -> List<Int> {
  listed = season.ledger.listed_as(if is_kept { :kept } else { :released })
  listed.map(fish => season.stock.fish[fish.id].number)
}

test "a whole season of random hauls goes as a plain model of the rules says" (
  number: SeasonNumber,
  greed: u8,
) {
  var season = Season(number), rng = random.new(greed)
  var model = Model { cove: season.stock.fish.map(one => (one.number, one.kind, one.length)) }
  for evening in 1..=7 {
    expect season.evening() == evening and not season.is_finished()
    expect season.stock.fish.map(one => (one.number, one.kind, one.length)) == model.cove
    expect season.ledger.order.lines.size == [1, 1, 2, 2, 2, 3, 3][evening - 1]
    expect season.ledger.order.lines.all(line => model.line(line.kind) == line)
    expect season.plan().order == season.ledger.order

    var throws = 0
    while season.play(:throw) {
      throws += 1
      haul = rng.sample(List.filled_by(43, id => id), Int(greed) % 44)
      if rng.below(4) > 0 { expect season.play(:land(haul)) }
    }

    is_filled = season.ledger.is_order_filled()
    expect is_filled or throws == 5
    model.end_evening(numbers(season, true), numbers(season, false), is_filled, throws)
    expect season.total() == model.total
    _ = season.play(:move_on)
  }

  expect season.is_settled() and season.total() == model.total
  expect not season.play(:move_on) and not season.play(:throw) and not season.play(:land([]))
}
