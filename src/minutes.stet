// How long each lineup and player was on the floor, and how each lineup did (R13, R14).
part proofs/minutes

import ./book { Book, ListedShot, lineups_at, rows_are_true }
import ./game { GameTime, Shot, Team }
import ./lineup { is_distinct }
import ./rules

pub data Unit { played: Int = 0, points_for: Int = 0, points_against: Int = 0 }

// A team's units by their sorted names, in no particular order.
pub type Units = Map<List<Text>, Unit>

pub spec fn unit_of(units: Units, names: List<Text>) -> Unit { units.get(names) else Unit {} }

pub spec fn has_no_name_twice(units: Units) -> Bool {
  every names, _ in units { is_distinct(names) }
}

// What I get by adding up the units that a player is in.
pub spec fn time_in(units: Units, name: Text) -> Int {
  units.entry_list().sum(unit => if unit.key.has(name) { unit.value.played } else { 0 })
}

pub spec fn plus_minus_in(units: Units, name: Text) -> Int {
  units.entry_list().sum(unit => if unit.key.has(name) {
    unit.value.points_for - unit.value.points_against
  } else {
    0
  })
}

// How many of the game's first seconds this lineup was on the floor for.
pub spec fn seconds_of(book: Book, team: Team, names: [Text], length: GameTime) -> Int {
  range_list(0, length).count(
    second => GameTime.of(second + 1) is some(end)
      and lineups_at(end, book.moves.entries, book.starters).of(team) == names
  )
}

pub spec fn shows(entry: ListedShot, team: Team, names: [Text]) -> Bool {
  entry.value.state is some(row) and row.lineups.of(team) == names
}

// The points that `scorer` made in those of the rows that show this lineup for `team`.
pub spec fn points_with(rows: [ListedShot], team: Team, names: [Text], scorer: Team) -> Int {
  rows.sum(entry => if shows(entry, team, names) and entry.value.play.team == scorer {
    entry.value.play.points
  } else {
    0
  })
}

// R14, for the game's first seconds and some of its rows.
pub spec fn are_units(
  units: Units,
  book: Book,
  team: Team,
  length: GameTime,
  rows: [ListedShot],
) -> Bool {
  has_no_name_twice(units) and every names: List<Text> {
    units.has(names)
        == (seconds_of(book, team, names, length) > 0
          or rows.count(row => shows(row, team, names)) > 0)
      and unit_of(units, names).played == seconds_of(book, team, names, length)
      and unit_of(units, names).points_for == points_with(rows, team, names, team)
      and unit_of(units, names).points_against
        == points_with(rows, team, names, rules.opponent(team))
  }
}

pub fn units(book: Book, team: Team, length: GameTime) -> Units {
  proved require book.is_right()
  spec rows = book.shots.entries.entries()
  spec shots = book.shots.listed_events()
  claim are_units(result, book, team, length, rows)

  // P8
  claim result.values().sum(unit => unit.played) == length
  claim result.values().sum(unit => unit.points_for) == rules.score(team, shots)
  claim result.values().sum(unit => unit.points_against) == rules.score(rules.opponent(team), shots)

  // P9. `Book.box_score` claims the same plus-minus.
  claim every name: Text {
    time_in(result, name) == rules.seconds_played(
      book.starters.of(team),
      team,
      name,
      book.moves.listed_events(),
      length,
    ) and plus_minus_in(result, name) == book.plus_minus_in_rows(team, name)
  }

  // A change at T counts from T, so each second belongs to the lineup of a shot at its end.
  var found: Units = Map()
  for second in 0..length {
    invariant are_counted(found, book, team, second, 0)

    add(edit found, book.lineups_for_shot(second + 1).names(team), Unit { played: 1 })
  }

  spec var done = 0
  for entry in book.shots.entries.iter() {
    invariant 0 <= done <= rows.size and identical(_rest.entries(), rows[done..])
    invariant are_counted(found, book, team, length, done)

    spec before = found
    row = entry.value.state else panic("the book is settled")
    add(edit found, row.lineups.names(team), points_of(row.shot, team))
    proof row_is_counted(before, found, book, team, length, done)
    spec done += 1
  }

  found
}

fn points_of(shot: Shot, team: Team) -> Unit {
  if shot.team == team {
    Unit { points_for: shot.points }
  } else {
    Unit { points_against: shot.points }
  }
}

fn add(edit units: Units, names: List<Text>, more: Unit) {
  claim is_added(units, old units, names, more)

  edit unit = units.get_or_insert(names, Unit {})
  unit.played += more.played
  unit.points_for += more.points_for
  unit.points_against += more.points_against
}

// Each player's seconds on the floor. Those who are in no unit are left out.
pub fn player_times(units: Units) -> Map<Str, Int> {
  claim if has_no_name_twice(units) {
    every name: Text { (result.get(name) else 0) == time_in(units, name) }
  }

  var times = Map<Str, Int>()
  spec var done = 0
  for names, unit in units {
    invariant if has_no_name_twice(units) {
      every name: Text {
        (times.get(name) else 0) == units.entry_list()[..done]
          .sum(each => if each.key.has(name) { each.value.played } else { 0 })
      }
    }

    spec before = times
    for at, name in names {
      invariant if is_distinct(names) {
        every other: Text {
          (times.get(other) else 0)
            == (before.get(other) else 0) + (if names[..at].has(other) { unit.played } else { 0 })
        }
      }

      times.get_or_insert(name, 0) += unit.played
    }

    spec done += 1
  }

  times
}
