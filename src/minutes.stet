// How long each lineup played, and how it did (R13, R14).
import ./book { Book }
import ./game { GameTime, Team }

pub data Unit { played: Int = 0, points_for: Int = 0, points_against: Int = 0 }

// A team's units by their sorted names, in no particular order.
pub type Units = Map<List<Text>, Unit>

pub fn units(book: Book, team: Team, length: GameTime) -> Units {
  var found: Units = Map()

  // A change at T counts from T, so each second belongs to the lineup of a shot at its end.
  for end in 1..length + 1 {
    lineups = book.lineups_for_shot(end)
    found.get_or_insert(lineups.names(team), Unit {}).played += 1
  }

  for entry in book.shots.entries.iter() {
    row = entry.value.state else panic("the book is settled")
    edit unit = found.get_or_insert(row.lineups.names(team), Unit {})
    if row.shot.team == team {
      unit.points_for += row.shot.points
    } else {
      unit.points_against += row.shot.points
    }
  }

  found
}

// Each player's seconds on the floor. Those who are in no unit are left out.
pub fn player_times(units: Units) -> Map<Str, Int> {
  var times = Map<Str, Int>()
  for names, unit in units {
    for name in names { times.get_or_insert(name, 0) += unit.played }
  }

  times
}
