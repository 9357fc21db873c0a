// The lines that follow the log, however the run ends.
import parallel
import ./book { Book }
import ./changing_checks
import ./feeds { Feed }
import ./game { Event, Team }
import ./health { State }
import ./minutes { Units }
import ./pages
import ./run { Run }
import ./tally { Figures, Players }

// Enough to be worth a thread's while, and few enough that a page's names stay in its cache.
const players_per_page = 16_384
const changes_per_part = 1000

// Returns the summary in parts, to be written in order.
//
// A book of 100,000 floor checks can name half a million players, and make 90 MB of lines. To meet
// P6 with that, the parts are worked out side by side, and aren't copied into one text.
pub fn parts(run: Run, reports_minutes: Bool) -> List<Text> {
  (box, (changed, (units, units_text))) = parallel.both_complete(
    () => run.joiner.book.box_score(),
    () => parallel.both_complete(
      () => changed_parts(run.joiner.book),
      () => {
        found = if reports_minutes { units_by_team(run) } else { Team.all.map(_ => Units()) }
        lines = parallel.map(Team.all, team => unit_lines(team, found[Int(team)]))
        (found, lines)
      },
    ),
  )

  rosters = parallel.map(Team.all, team => {
    players = if team is :home { box.home } else { box.away }
    roster(team, players, units[Int(team)], reports_minutes)
  })

  var all: List<Text> = [
    held_lines(:shot, run.joiner.waiting_shots.events),
    held_lines(:sub, run.joiner.waiting_moves.events),
    box.skipped.map(id => "SKIPPED {id}\n").join(""),
  ]

  all.append(changed)
  var time_parts = List<Text>()
  for team_pages in take rosters {
    for page in take team_pages {
      RosterLines { figures, times } = take page
      all.push(figures)
      time_parts.push(times)
    }
  }

  all.append(time_parts)
  all.append(units_text)
  all.push("FINAL {box.score}\n{feed_lines(run)}")
  all
}

fn units_by_team(run: Run) -> List<Units> {
  length = run.joiner.game_length()
  parallel.map(Team.all, team => minutes.units(run.joiner.book, team, length))
}

// Events wait in game order, but are listed by time and ID, whatever their kinds and turns.
fn held_lines<Play>(feed: Feed, waiting: [Event<Play>]) -> Text {
  listed = waiting.map(event => (event.time, event.id)).sorted()
  listed.map(((_, id)) => "HELD {feed.name} {id}\n").join("")
}

fn changed_parts(book: Book) -> List<Text> {
  proved require book.is_right()

  found = changing_checks.find(book)
  parallel.map(found.chunks(changes_per_part).list(), changes => {
    var lines = ""
    for each in changes {
      lines.add("CHANGED {each.place.id} {each.place.slot.time} {each.team.letter} ")
      lines.add("{each.left().join(",")} {each.came_on().join(",")}\n")
    }

    lines
  })
}

data RosterLines { figures: Text = "", times: Text = "" }
data Player { name: Str, figures: Figures, seconds: Int }

// The lines of a team's players by name, a page at a time.
fn roster(team: Team, players: Players, units: Units, reports_minutes: Bool) -> List<RosterLines> {
  (seconds, divided) = parallel.both_complete(
    () => seconds_by_position(players, units),
    () => pages.divide(players, players_per_page),
  )

  parallel.map(divided, page => {
    var listed = page.map(at => Player {
      name: players.key_at(at),
      figures: players.value_at(at),
      seconds: seconds[at],
    })

    listed.sort_by(player => player.name)
    var lines = RosterLines {}
    add_players(edit lines.figures, team, listed)
    if reports_minutes { add_times(edit lines.times, team, listed) }
    lines
  })
}

// Looking the times up in this order is much faster on a large book than by name, since both maps
// have the players in about the order that they came on.
fn seconds_by_position(players: Players, units: Units) -> List<Int> {
  times = minutes.player_times(units)
  parallel.filled_by(players.size, at => times.get(players.key_at(at)) else 0)
}

fn add_players(edit lines: Text, team: Team, players: [Player]) {
  for player in players {
    Figures { points, plus_minus } = player.figures
    sign = if plus_minus > 0 { "+" } else { "" }
    lines.add("PLAYER {team.letter} {player.name} {points} {sign}{plus_minus}\n")
  }
}

fn add_times(edit lines: Text, team: Team, players: [Player]) {
  for player in players {
    lines.add("TIME {team.letter} {player.name} {played_text(player.seconds)}\n")
  }
}

fn unit_lines(team: Team, units: Units) -> Text {
  var lines = ""
  var listed = units.map((names, unit) => (names.join(","), unit))
  listed.sort_by(((names, unit)) => (-unit.played, names[..]))
  for (names, unit) in listed {
    played = played_text(unit.played)
    lines.add("UNIT {team.letter} {names} {played} {unit.points_for} {unit.points_against}\n")
  }

  lines
}

fn played_text(seconds: Int) -> Text { "{seconds / 60}:{(seconds % 60).zero_pad(2)}" }

test played_text {
  0      => "0:00"
  7      => "0:07"
  750    => "12:30"
  36_000 => "600:00"
}

fn feed_lines(run: Run) -> Text {
  var lines = ""
  for feed in Feed.all {
    health = run.health(feed)
    lines.add("FEED {feed.name} {final_state(health.state)} {health.failures}\n")
  }

  lines
}

table final_state(state: State) -> Str {
  :live  => "stopped"
  :ended => "ended"
  :down  => "down"
}
