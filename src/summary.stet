// The lines that follow the log, however the run ends.
import ./feeds { Feed }
import ./game { Team }
import ./health { State }
import ./minutes { Units }
import ./run { Run }
import ./tally { Correction, Players }

pub fn text(run: Run, reports_minutes: Bool) -> Text {
  var lines = ""
  for shot in run.joiner.waiting_shots.events { lines.add("HELD shot {shot.place.id}\n") }

  // Moves wait in game order, but are listed with both kinds mixed.
  for (_, id) in run.joiner.waiting_subs.events
      .map(sub => (sub.place.time, sub.place.id))
      .sorted() {
    lines.add("HELD sub {id}\n")
  }

  box = run.joiner.book.box_score()
  for id in box.skipped { lines.add("SKIPPED {id}\n") }
  for correction in box.corrections { add_correction(edit lines, correction) }
  add_players(edit lines, :home, box.home)
  add_players(edit lines, :away, box.away)
  if reports_minutes {
    for team in Team.all {
      add_units(edit lines, team, minutes.units(run.joiner.book, team, run.joiner.game_length()))
    }
  }

  lines.add("FINAL {box.score}\n")

  for feed in Feed.all {
    health = run.health(feed)
    lines.add("FEED {feed.name} {final_state(health.state)} {health.failures}\n")
  }

  lines
}

fn add_correction(edit lines: Text, correction: Correction) {
  Correction { place, team, left, came_on } = correction
  lines.add("CHANGED {place.id} {place.time} {team.letter} {left.join(",")} {came_on.join(",")}\n")
}

fn add_players(edit lines: Text, team: Team, players: Players) {
  var listed = players.map((name, figures) => (name, figures))
  listed.sort_by(((name, _)) => name[..])
  for (name, figures) in listed {
    sign = if figures.plus_minus > 0 { "+" } else { "" }
    lines.add("PLAYER {team.letter} {name} {figures.points} {sign}{figures.plus_minus}\n")
  }
}

fn add_units(edit lines: Text, team: Team, units: Units) {
  var listed = units.map((names, unit) => (names.join(","), unit))
  listed.sort_by(((names, unit)) => (-unit.played, names[..]))
  for (names, unit) in listed {
    played = played_text(unit.played)
    lines.add("UNIT {team.letter} {names} {played} {unit.points_for} {unit.points_against}\n")
  }
}

fn played_text(seconds: Int) -> Text { "{seconds / 60}:{(seconds % 60).zero_pad(2)}" }

test played_text {
  0      => "0:00"
  7      => "0:07"
  750    => "12:30"
  36_000 => "600:00"
}

table final_state(state: State) -> Str {
  :live  => "stopped"
  :ended => "ended"
  :down  => "down"
}
