// The lines that follow the log, however the run ends.
//
// A book of 100,000 floor checks can name half a million players, and make 90 MB of lines. To meet
// P6 with that, the summary is made in pages, side by side, and they aren't copied into one text.
import parallel
import ./book { Book }
import ./changing_checks
import ./feeds { Feed }
import ./game { Event, Team }
import ./health { State }
import ./joiner { Joiner }
import ./minutes { Units }
import ./roster { Player }
import ./run { Run }
import ./tally { BoxScore, Figures, Players }

// Any number of whole lines.
pub type Page = Text

const checks_per_page = 1000

// Returns the pages in the order that they're to be written.
pub fn pages(run: Run, reports_minutes: Bool) -> List<Page> {
  BookPages { skipped, changed, players, times, units, final } = if reports_minutes {
    with_minutes(run.joiner)
  } else {
    without_minutes(run.joiner.book)
  }

  var all: List<Page> = [held_page(run.joiner)]
  all.push(skipped)
  all.append(changed)
  all.append(players)
  all.append(times)
  all.append(units)
  all.push(final + feed_page(run))
  all
}

// The kinds of line that take a walk of the book.
data BookPages {
  skipped: Page,
  changed: List<Page>,
  players: List<Page>,
  times: List<Page> = [],
  units: List<Page> = [],
  final: Page,
}

fn without_minutes(book: Book) -> BookPages {
  proved require book.is_right()

  (box, changed) = box_and_changed_pages(book)
  players = parallel.map(roster.groups(box), group => player_page(group.team, group.by_name(box)))
  BookPages { skipped: skipped_page(box), changed, players, final: final_page(box) }
}

fn with_minutes(joiner: Joiner) -> BookPages {
  (of_box, of_units) = parallel.both_complete(
    () => box_and_changed_pages(joiner.book),
    () => units_and_their_pages(joiner),
  )

  (box, changed) = take of_box
  (units_by_team, units) = take of_units
  (players, times) = player_and_time_pages(box, units_by_team)
  BookPages { skipped: skipped_page(box), changed, players, times, units, final: final_page(box) }
}

// The box score takes longest, and on one thread, so whatever doesn't need it is made meanwhile.
fn box_and_changed_pages(book: Book) -> (BoxScore, List<Page>) {
  proved require book.is_right()

  parallel.both_complete(() => book.box_score(), () => changed_pages(book))
}

fn units_and_their_pages(joiner: Joiner) -> (List<Units>, List<Page>) {
  length = joiner.game_length()
  units = parallel.map(Team.all, team => minutes.units(joiner.book, team, length))
  unit_pages = parallel.map(Team.all, team => unit_page(team, units[Int(team)]))
  (units, unit_pages)
}

// A group's two pages are made together, while its names are in the cache. Making them apart
// delayed the exit by up to a fifth.
fn player_and_time_pages(box: BoxScore, units: [Units]) -> (List<Page>, List<Page>) {
  (seconds, groups) = parallel.both_complete(
    () => parallel.map(Team.all, team => seconds_by_position(box.players(team), units[Int(team)])),
    () => roster.groups(box),
  )

  pairs = parallel.map(groups, group => {
    players = group.by_name(box)
    (player_page(group.team, players), time_page(group.team, players, seconds[Int(group.team)]))
  })

  unzip(pairs)
}

fn unzip(take pairs: List<(Page, Page)>) -> (List<Page>, List<Page>) {
  var lefts = List<Page>(), rights = List<Page>()
  for (left, right) in take pairs {
    lefts.push(left)
    rights.push(right)
  }

  (lefts, rights)
}

fn held_page(joiner: Joiner) -> Page {
  held_from(:shot, joiner.waiting_shots.events) + held_from(:sub, joiner.waiting_moves.events)
}

// Events wait in game order, but are listed by time and ID, whatever their kinds and turns.
fn held_from<Play>(feed: Feed, waiting: [Event<Play>]) -> Page {
  listed = waiting.map(event => (event.time, event.id)).sorted()
  listed.map(((_, id)) => "HELD {feed.name} {id}\n").join("")
}

fn skipped_page(box: BoxScore) -> Page { box.skipped.map(id => "SKIPPED {id}\n").join("") }

fn changed_pages(book: Book) -> List<Page> {
  proved require book.is_right()

  found = changing_checks.find(book)
  parallel.map(found.chunks(checks_per_page).list(), checks => {
    var page = ""
    for check in checks {
      page.add("CHANGED {check.place.id} {check.place.time} {check.team.letter} ")
      page.add("{check.left().join(",")} {check.came_on().join(",")}\n")
    }

    page
  })
}

fn player_page(team: Team, players: [Player]) -> Page {
  var page = ""
  for player in players {
    Figures { points, plus_minus } = player.figures
    sign = if plus_minus > 0 { "+" } else { "" }
    page.add("PLAYER {team.letter} {player.name} {points} {sign}{plus_minus}\n")
  }

  page
}

fn time_page(team: Team, players: [Player], by_position: [Int]) -> Page {
  // These reads miss the cache, and only overlap if they have a loop to themselves.
  seconds = players.map(player => by_position[player.position])
  var page = ""
  for at, player in players {
    page.add("TIME {team.letter} {player.name} {played_text(seconds[at])}\n")
  }

  page
}

// Looking the times up in this order is much faster on a large book than by name, since both maps
// have the players in about the order that they came on.
fn seconds_by_position(players: Players, units: Units) -> List<Int> {
  times = minutes.player_times(units)
  parallel.filled_by(players.size, at => times.get(players.key_at(at)) else 0)
}

fn unit_page(team: Team, units: Units) -> Page {
  var page = ""
  var listed = units.map((names, unit) => (names.join(","), unit))
  listed.sort_by(((names, unit)) => (-unit.played, names[..]))
  for (names, unit) in listed {
    played = played_text(unit.played)
    page.add("UNIT {team.letter} {names} {played} {unit.points_for} {unit.points_against}\n")
  }

  page
}

fn played_text(seconds: Int) -> Text { "{seconds / 60}:{(seconds % 60).zero_pad(2)}" }

test played_text {
  0      => "0:00"
  7      => "0:07"
  750    => "12:30"
  36_000 => "600:00"
}

fn final_page(box: BoxScore) -> Page { "FINAL {box.score}\n" }

fn feed_page(run: Run) -> Page {
  var page = ""
  for feed in Feed.all {
    health = run.health(feed)
    page.add("FEED {feed.name} {final_state(health.state)} {health.failures}\n")
  }

  page
}

table final_state(state: State) -> Str {
  :live  => "stopped"
  :ended => "ended"
  :down  => "down"
}
