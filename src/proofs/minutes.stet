// Why the units are right after each second and each row that's added to them.
part of minutes

// What `units` claims, for the game's first seconds and its first `count` rows.
spec fn are_counted(units: Units, book: Book, team: Team, length: GameTime, count: Int) -> Bool {
  if not 0 <= count <= book.shots.entries.entries().size { return false }
  rows = book.shots.entries.entries()[..count]
  shots = book.shots.listed_events()[..count]
  are_units(units, book, team, length, rows)
    and units.values().sum(unit => unit.played) == length
    and units.values().sum(unit => unit.points_for) == rules.score(team, shots)
    and units.values().sum(unit => unit.points_against) == rules.score(rules.opponent(team), shots)
    and every name: Text {
      time_in(units, name) == rules.seconds_played(
        book.starters.of(team),
        team,
        name,
        book.moves.listed_events(),
        length,
      )
        and plus_minus_in(units, name)
          == rows.sum(
            entry => if entry.value.state is some(row) and row.lineups.of(team).has(name) {
              rules.swing(team, row.shot)
            } else {
              0
            }
          )
    }
}

// `now` is `was` with more for one unit, so each total has that much more.
spec fn is_added(now: Units, was: Units, names: List<Text>, more: Unit) -> Bool {
  (has_no_name_twice(now) or not has_no_name_twice(was) or not is_distinct(names))
    and (every other: List<Text> {
      now.has(other) == (was.has(other) or other == names)
        and (other == names or unit_of(now, other) == unit_of(was, other))
    })
    and unit_of(now, names).played == unit_of(was, names).played + more.played
    and unit_of(now, names).points_for == unit_of(was, names).points_for + more.points_for
    and unit_of(now, names).points_against
      == unit_of(was, names).points_against + more.points_against
    and now.values().sum(unit => unit.played) == was.values().sum(unit => unit.played) + more.played
    and now.values().sum(unit => unit.points_for)
      == was.values().sum(unit => unit.points_for) + more.points_for
    and now.values().sum(unit => unit.points_against)
      == was.values().sum(unit => unit.points_against) + more.points_against
    and every name: Text {
      time_in(now, name) == time_in(was, name) + (if names.has(name) { more.played } else { 0 })
        and plus_minus_in(now, name)
          == plus_minus_in(was, name)
            + (if names.has(name) { more.points_for - more.points_against } else { 0 })
    }
}

proof fn row_is_counted(
  was: Units,
  now: Units,
  book: Book,
  team: Team,
  length: GameTime,
  index: Int,
) {
  spec rows = book.shots.entries.entries()

  require book.is_right() and 0 <= index < rows.size and are_counted(was, book, team, length, index)
  require rows[index].value.state is some(row)
    and is_added(now, was, row.lineups.names(team), points_of(row.shot, team))

  claim are_counted(now, book, team, length, index + 1)

  rows_are_true(book)
  prove book.has_true_row(index)
  prove every names: List<Text> {
    rows[..index + 1].count(row => shows(row, team, names))
      == rows[..index].count(row => shows(row, team, names))
        + (if shows(rows[index], team, names) { 1 } else { 0 })
  }

  prove every names: List<Text> {
    every scorer: Team {
      points_with(rows[..index + 1], team, names, scorer)
        == points_with(rows[..index], team, names, scorer)
          + (if shows(rows[index], team, names) and rows[index].value.play.team == scorer {
            rows[index].value.play.points
          } else {
            0
          })
    }
  }
}
