// The lines that follow the log, however the run ends.
import parallel
import ./book { Book }
import ./corrections
import ./feeds { Feed }
import ./game { Event, Team }
import ./health { State }
import ./minutes { Units }
import ./run { Run }
import ./tally { Figures, Players }

// Returns the summary in parts, to be written in order.
//
// A book of 100,000 floor checks can name half a million players, and make 90 MB of lines. To meet
// P6 with that, the parts are worked out side by side, and aren't copied into one text.
pub fn parts(run: Run, reports_minutes: Bool) -> List<Text> {
  length = run.joiner.game_length()
  (box, (changed, units)) = parallel.both_complete(
    () => run.joiner.book.box_score(),
    () => parallel.both_complete(
      () => changed_lines(run.joiner.book),
      () => parallel.map(Team.all, team => if reports_minutes {
        minutes.units(run.joiner.book, team, length)
      } else {
        Map()
      }),
    ),
  )

  (home, away) = parallel.both_complete(
    () => team_lines(:home, box.home, units[Int(Team.home)], reports_minutes),
    () => team_lines(:away, box.away, units[Int(Team.away)], reports_minutes),
  )

  [
    held_lines(:shot, run.joiner.waiting_shots.events),
    held_lines(:sub, run.joiner.waiting_subs.events),
    box.skipped.map(id => "SKIPPED {id}\n").join(""),
    changed,
    take home.players,
    take away.players,
    take home.times,
    take away.times,
    take home.units,
    take away.units,
    "FINAL {box.score}\n",
    feed_lines(run),
  ]
}

// Events wait in game order, but are listed by time and ID, whatever their kinds and turns.
fn held_lines<Play>(feed: Feed, waiting: [Event<Play>]) -> Text {
  listed = waiting.map(event => (event.place.time, event.place.id)).sorted()
  listed.map(((_, id)) => "HELD {feed.name} {id}\n").join("")
}

fn changed_lines(book: Book) -> Text {
  proved require book.is_right()

  var lines = ""
  for each in corrections.find(book) {
    lines.add("CHANGED {each.place.id} {each.place.time} {each.team.letter} ")
    lines.add("{each.left().join(",")} {each.came_on().join(",")}\n")
  }

  lines
}

data TeamLines { players: Text = "", times: Text = "", units: Text = "" }

fn team_lines(team: Team, players: Players, units: Units, reports_minutes: Bool) -> TeamLines {
  var lines = TeamLines {}
  listed = roster(players, units)
  add_players(edit lines.players, team, listed)
  if reports_minutes {
    add_times(edit lines.times, team, listed)
    add_units(edit lines.units, team, units)
  }

  lines
}

data Player { name: Str, figures: Figures, seconds: Int }

// The players by name. Their times are looked up before the sort, which is much faster on a large
// book, since both maps have them in about the order that they came on.
fn roster(players: Players, units: Units) -> List<Player> {
  from players

  times = minutes.player_times(units)
  var listed = List<Player>()
  for name, figures in players {
    listed.push(Player { name, figures, seconds: times.get(name) else 0 })
  }

  listed.sort_by(player => player.name)
  listed
}

fn add_players(edit lines: Text, team: Team, players: [Player]) {
  for player in players {
    Figures { points, plus_minus } = player.figures
    sign = if plus_minus > 0 { "+" } else { "" }
    lines.add("PLAYER {team.letter} {player.name} {points} {sign}{plus_minus}\n")
  }
}

fn add_times(edit lines: Text, team: Team, players: [Player]) {
  for player in players {
    lines.add("TIME {team.letter} {player.name} {played_text(player.seconds)}\n")
  }
}

fn add_units(edit lines: Text, team: Team, units: Units) {
  var listed = units.map((names, unit) => (names.join(","), unit))
  listed.sort_by(((names, unit)) => (-unit.played, names[..]))
  for (names, unit) in listed {
    played = played_text(unit.played)
    lines.add("UNIT {team.letter} {names} {played} {unit.points_for} {unit.points_against}\n")
  }
}

fn played_text(seconds: Int) -> Text { "{seconds / 60}:{(seconds % 60).zero_pad(2)}" }

test played_text {
  0      => "0:00"
  7      => "0:07"
  750    => "12:30"
  36_000 => "600:00"
}

fn feed_lines(run: Run) -> Text {
  var lines = ""
  for feed in Feed.all {
    health = run.health(feed)
    lines.add("FEED {feed.name} {final_state(health.state)} {health.failures}\n")
  }

  lines
}

table final_state(state: State) -> Str {
  :live  => "stopped"
  :ended => "ended"
  :down  => "down"
}
