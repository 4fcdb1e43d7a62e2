fn book(moves: List<Move>) -> Logbook { Logbook { id: "first", number: 1, moves } }

const first_evening = Bookmark { id: "first", number: 1, evening: 1 }

fn five_lost_throws() -> List<Move> { List.filled(5, Move.throw) }

test "a book with a move that couldn't have been made has no season" {
  moves = each<List<Move>>(
    [:land([3])],
    [:throw, :land([43])],
    [:throw, :land([]), :land([3])],
    [:throw, :move_on],
    five_lost_throws() + [:throw],
  )
  expect book(moves).season() is none
}

test "a move that was meant for an earlier evening, or for another try at the number, is refused" {
  var later = book(five_lost_throws() + [:move_on, :throw])
  expect not later.add(first_evening, :land([3])) and not later.add(first_evening, :throw)
  var other = Logbook { ..book([:throw]), id: "second" }
  expect not other.add(first_evening, :land([3]))
  expect other.add(Bookmark { id: "second", number: 1, evening: 1 }, :land([3]))
}

test "when two tabs both press Next evening, only one evening passes" {
  var shared = book(five_lost_throws())
  expect shared.add(first_evening, :move_on) and not shared.add(first_evening, :move_on)
  expect shared.bookmark() == Bookmark { id: "first", number: 1, evening: 2 }
}

test "a book that's saved and read after every move keeps up with the season" (
  number: SeasonNumber,
  choices: List<u8>,
) {
  var season = Season(number)
  var text = json.encode(Logbook { id: "first", number, moves: [] })
  for choice in choices {
    move = [Move.throw, :throw, :land([Int(choice) % 45, Int(choice) / 6]), :move_on][choice % 4]
    var saved = json.decode<Logbook>(text)
    expect saved.add(Bookmark { id: "first", number, evening: season.evening() }, move)
      == season.play(move)
    expect saved.season() == season
    text = json.encode(saved)
  }
}
