// The lines that follow the log, however the run ends.
import ./feeds { Feed }
import ./game { Team }
import ./health { State }
import ./run { Run }
import ./tally { Correction, Players }

pub fn text(run: Run) -> Text {
  var lines = ""
  for shot in run.joiner.waiting_shots.events { lines.add("HELD shot {shot.place.id}\n") }

  // Moves wait in game order, but are listed with both kinds mixed.
  for (_, id) in run.joiner.waiting_subs.events
      .map(sub => (sub.place.time, sub.place.id))
      .sorted() {
    lines.add("HELD sub {id}\n")
  }

  box = run.joiner.book.box_score()
  for id in box.skipped { lines.add("SKIPPED {id}\n") }
  for correction in box.corrections { add_correction(edit lines, correction) }
  add_players(edit lines, :home, box.home)
  add_players(edit lines, :away, box.away)
  lines.add("FINAL {box.score}\n")

  for feed in Feed.all {
    health = run.health(feed)
    lines.add("FEED {feed.name} {final_state(health.state)} {health.failures}\n")
  }

  lines
}

fn add_correction(edit lines: Text, correction: Correction) {
  Correction { place, team, left, came_on } = correction
  lines.add("CHANGED {place.id} {place.time} {team.letter} {left.join(",")} {came_on.join(",")}\n")
}

fn add_players(edit lines: Text, team: Team, players: Players) {
  var listed = players.map((name, figures) => (name, figures))
  listed.sort_by(((name, _)) => name[..])
  for (name, figures) in listed {
    sign = if figures.plus_minus > 0 { "+" } else { "" }
    lines.add("PLAYER {team.letter} {name} {figures.points} {sign}{figures.plus_minus}\n")
  }
}

table final_state(state: State) -> Str {
  :live  => "stopped"
  :ended => "ended"
  :down  => "down"
}
