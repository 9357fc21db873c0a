import ./game { FloorCheck, Substitution }
import ./tally { Figures }

fn Book.shoot(edit self, id: Text, time: GameTime) {
  play = Shot { team: :home, player: "a", points: 2 }
  @shots.put(Event { time, id, play })
}

fn Book.substitute(edit self, id: Text, time: GameTime, leaving: Text, entering: Text) {
  play = Move.substitution(Substitution { team: :home, leaving, entering })
  @moves.put(Event { time, id, play })
}

fn Book.check(edit self, id: Text, time: GameTime, players: List<Text>) {
  @moves.put(Event { time, id, play: Move.floor_check(FloorCheck(:home, players)) })
}

// Each changed row's ID, score and home lineup.
fn Book.changes(edit self) -> List<Text> {
  @settle().map(((place, row)) => "{place.id} {row.score} {row.lineups.home.join(",")}")
}

fn two_shots() -> Book {
  var book = Book(Lineups(["a"], ["x"]))
  book.shoot("s2", 20)
  book.shoot("s1", 10)
  expect book.changes() == ["s1 2-0 a", "s2 4-0 a"]
  book
}

test "a substitution follows the shots of its second" {
  var book = two_shots()
  book.substitute("u1", 10, "a", "c")
  expect book.changes() == ["s2 4-0 c"]
  expect book.box_score().home["a"] == Figures { points: 4, plus_minus: 2 }

  book.substitute("u1", 9, "a", "c")
  expect book.changes() == ["s1 2-0 c"]
}

test "a refused substitution is judged afresh when an earlier one comes or goes" {
  var book = two_shots()
  book.substitute("u2", 15, "c", "d")
  expect book.changes() == [] and book.box_score().skipped == ["u2"]

  book.substitute("u1", 12, "a", "c")
  expect book.changes() == ["s2 4-0 d"] and book.box_score().skipped == []

  expect book.moves.remove("u1")
  expect book.changes() == ["s2 4-0 a"] and book.box_score().skipped == ["u2"]
}

test "a substitution in the last second changes no row" {
  var book = two_shots()
  book.shoot("s3", game.max_time)
  book.substitute("u1", game.max_time, "a", "c")
  expect book.changes() == ["s3 6-0 a"]
  expect book.box_score().home["c"] == Figures {}
}

test "a floor check follows the shots and substitutions of its second, whatever its ID" {
  var book = two_shots()
  book.check("f1", 10, ["c"])
  expect book.changes() == ["s2 4-0 c"]

  book.substitute("u1", 10, "a", "b")
  expect book.changes() == [] and book.box_score().skipped == []

  // As a substitution, the same ID goes first in that second.
  book.substitute("f1", 10, "a", "d")
  expect book.changes() == ["s2 4-0 d"] and book.box_score().skipped == ["u1"]
}

test "a floor check with the wrong number of players is refused" {
  var book = two_shots()
  book.check("f1", 5, ["b", "c"])
  expect book.changes() == [] and book.box_score().skipped == ["f1"]
  expect book.box_score().home.keys() == ["a"]
}
