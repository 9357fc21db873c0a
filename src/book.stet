// The events in force, and the row that each shot has (R4, R8).
import ./game { Event, GameTime, Place, Score, Shot, Substitution }
import ./lineup { Lineups }
import ./tally { BoxScore, Happening }
import ./timeline { Timeline }

// The score includes this shot. Shots with no substitution between them share their lineups.
pub data Row { time: GameTime, shot: Shot, score: Score, lineups: Frozen<Lineups> }

// Shots and substitutions are kept apart, so that a change of score walks no substitutions.
pub type Book {
  starters: Frozen<Lineups>,
  pub shots: Timeline<Shot, Row>,
  pub subs: Timeline<Substitution, Frozen<Lineups>>,
}

pub fn Book.new(take starters: Lineups) -> Book {
  Book { starters: Frozen.of(starters), shots: Timeline.new(), subs: Timeline.new() }
}

// A place before every event at this time, since no ID is empty.
fn start_of(time: GameTime) -> Place { Place { time, id: "" } }

// Brings the rows up to date with the events that were put and removed. Returns the rows that are
// new or different, in game order.
pub fn Book.settle(edit self) -> List<(Place, Row)> {
  @settle_lineups()
  @shots.settle((previous, place, shot) => Row {
    time: place.time,
    shot,
    score: (previous?.score else Score {}).after(shot),
    lineups: timeline.state_before(@subs.entries, start_of(place.time)) else @starters,
  })
}

fn Book.settle_lineups(edit self) {
  edited = @subs.unsettled.map(place => place.time)
  changed = @subs
    .settle((previous, _, sub) => Frozen.of((previous else @starters).after(sub)))
    .map(((place, _)) => place.time)

  // Shots come before the substitutions of their second, so only later ones are affected.
  for time in edited + changed {
    if GameTime.of(time + 1) is some(next) { @shots.unsettle(start_of(next)) }
  }
}

fn Book.in_game_order(self) -> List<Happening> {
  subs = @subs.events()
  var happenings = List<Happening>(), next_sub = 0
  for shot in @shots.events() {
    while subs.get(next_sub) is some(sub) and sub.place.time < shot.place.time {
      happenings.push(:sub(sub))
      next_sub += 1
    }

    happenings.push(:shot(shot.play))
  }

  for sub in subs[next_sub..] { happenings.push(:sub(sub)) }
  happenings
}

pub fn Book.box_score(self) -> BoxScore {
  tally.tally(@starters.home, @starters.away, @in_game_order())
}
