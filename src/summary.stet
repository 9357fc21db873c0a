// The lines that follow the log, however the run ends.
import ./feeds { Feed }
import ./game { Team }
import ./health { State }
import ./minutes { Units }
import ./run { Run }
import ./tally { Correction, Figures, Players }

pub fn text(run: Run, reports_minutes: Bool) -> Text {
  var lines = ""
  for shot in run.joiner.waiting_shots.events { lines.add("HELD shot {shot.place.id}\n") }

  // Moves wait in game order, but are listed with both kinds mixed.
  for (_, id) in run.joiner.waiting_subs.events
      .map(sub => (sub.place.time, sub.place.id))
      .sorted() {
    lines.add("HELD sub {id}\n")
  }

  box = run.joiner.book.box_score()
  for id in box.skipped { lines.add("SKIPPED {id}\n") }
  for correction in box.corrections { add_correction(edit lines, correction) }
  (home, away) = (by_name(box.home), by_name(box.away))
  add_players(edit lines, :home, home)
  add_players(edit lines, :away, away)
  if reports_minutes {
    home_units = minutes.units(run.joiner.book, :home, run.joiner.game_length())
    away_units = minutes.units(run.joiner.book, :away, run.joiner.game_length())
    add_times(edit lines, :home, home, home_units)
    add_times(edit lines, :away, away, away_units)
    add_units(edit lines, :home, home_units)
    add_units(edit lines, :away, away_units)
  }

  lines.add("FINAL {box.score}\n")

  for feed in Feed.all {
    health = run.health(feed)
    lines.add("FEED {feed.name} {final_state(health.state)} {health.failures}\n")
  }

  lines
}

fn add_correction(edit lines: Text, correction: Correction) {
  Correction { place, team, left, came_on } = correction
  lines.add("CHANGED {place.id} {place.time} {team.letter} {left.join(",")} {came_on.join(",")}\n")
}

fn by_name(players: Players) -> List<(Text, Figures)> {
  var listed = players.map((name, figures) => (name, figures))
  listed.sort_by(((name, _)) => name[..])
  listed
}

fn add_players(edit lines: Text, team: Team, listed: [(Text, Figures)]) {
  for (name, figures) in listed {
    sign = if figures.plus_minus > 0 { "+" } else { "" }
    lines.add("PLAYER {team.letter} {name} {figures.points} {sign}{figures.plus_minus}\n")
  }
}

fn add_times(edit lines: Text, team: Team, listed: [(Text, Figures)], units: Units) {
  times = minutes.player_times(units)
  for (name, _) in listed {
    lines.add("TIME {team.letter} {name} {played_text(times.get(name) else 0)}\n")
  }
}

fn add_units(edit lines: Text, team: Team, units: Units) {
  var listed = units.map((names, unit) => (names.join(","), unit))
  listed.sort_by(((names, unit)) => (-unit.played, names[..]))
  for (names, unit) in listed {
    played = played_text(unit.played)
    lines.add("UNIT {team.letter} {names} {played} {unit.points_for} {unit.points_against}\n")
  }
}

fn played_text(seconds: Int) -> Text { "{seconds / 60}:{(seconds % 60).zero_pad(2)}" }

test played_text {
  0      => "0:00"
  7      => "0:07"
  750    => "12:30"
  36_000 => "600:00"
}

table final_state(state: State) -> Str {
  :live  => "stopped"
  :ended => "ended"
  :down  => "down"
}
