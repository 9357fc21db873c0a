// The events in force, and the row that each shot has (R4, R8).
part proofs/book, proofs/agreement

import sorted
import ./game { Event, GameTime, Place, Score, Shot, Move, Team, start_of }
import ./lineup { Lineups }
import ./rules
import ./tally { BoxScore, Happening }
import ./timeline {
  Entries, Listed, Timeline, has_same_events, is_passed_over, lists_changes, state_ahead_of,
  state_at, state_below,
}

// The score includes this shot. Shots with no move between them share their lineups.
pub data Row { time: GameTime, shot: Shot, score: Score, lineups: Frozen<Lineups> }

// Shots and moves are kept apart, so that a change of score walks no moves.
pub type Book {
  pub readonly starters: Frozen<Lineups>,
  pub shots: Timeline<Shot, Row>,
  pub moves: Timeline<Move, Frozen<Lineups>>,
}

pub type Shots = Entries<Shot, Row>
pub type ListedShot = Listed<Shot, Row>
pub type Moves = Entries<Move, Frozen<Lineups>>

// The move has the lineups that R8 gives, from those of the one before it.
pub spec fn has_right_lineup(moves: Moves, index: Int, starters: Frozen<Lineups>) -> Bool {
  entry = moves.entries().get(index) else return false
  lineups = entry.value.state else return false
  lineups.follow(state_ahead_of(moves.entries(), index) else starters, entry.value.play)
    and lineups.is_legal()
}

pub spec fn has_right_lineups(moves: Moves, starters: Frozen<Lineups>) -> Bool {
  every i in 0..moves.entries().size { has_right_lineup(moves, i, starters) }
}

// The row adds the shot to the score of the row before it, and has the lineups of the last
// move in an earlier second.
pub spec fn is_right_row(
  shots: Shots,
  index: Int,
  moves: Moves,
  starters: Frozen<Lineups>,
) -> Bool {
  entry = shots.entries().get(index) else return false
  row = entry.value.state else return false
  before = state_ahead_of(shots.entries(), index)?.score else Score {}
  row.time == entry.key.time
    and row.shot == entry.value.play
    and row.score.home == before.home + (if row.shot.team == :home { row.shot.points } else { 0 })
    and row.score.away == before.away + (if row.shot.team == :away { row.shot.points } else { 0 })
    and row.lineups == lineups_at(row.time, moves, starters)
}

pub spec fn lineups_at(time: GameTime, moves: Moves, starters: Frozen<Lineups>) -> Frozen<Lineups> {
  state_below(moves.entries(), start_of(time)) else starters
}

pub spec fn has_right_rows(shots: Shots, moves: Moves, starters: Frozen<Lineups>) -> Bool {
  every i in 0..shots.entries().size { is_right_row(shots, i, moves, starters) }
}

// The last `settle` left the book as a walk of all of it would have.
pub spec fn Book.was_right(self) -> Bool {
  @starters.is_legal()
    and has_right_lineups(@moves.settled, @starters)
    and has_right_rows(@shots.settled, @moves.settled, @starters)
}

// And nothing has been put or removed since.
pub spec fn Book.is_right(self) -> Bool {
  @was_right()
    and identical(@shots.settled, @shots.entries)
    and identical(@moves.settled, @moves.entries)
}

// The book has a shot at this time, or a move that takes effect (R13).
pub spec fn Book.has_play_at(self, time: Int) -> Bool {
  (any place: Place { @shots.play_at(place) is not none and place.time == time })
    or any i, move in @moves.listed_events() { move.time == time and @takes_effect_at(i) }
}

pub spec fn Book.takes_effect_at(self, index: Int) -> Bool {
  rules.takes_effect_at(@starters.home, @starters.away, @moves.listed_events(), index)
}

// This is the time of the last of the first `count` moves that takes effect, or 0 if none does.
pub spec fn Book.is_last_move_time(self, time: Int, count: Int) -> Bool {
  moves = @moves.listed_events()
  0 <= count <= moves.size
    and (every i in 0..count { moves[i].time <= time or not @takes_effect_at(i) })
    and (time == 0 or any i in 0..count { moves[i].time == time and @takes_effect_at(i) })
}

pub spec fn Book.has_nothing_to_walk(self) -> Bool {
  @shots.unsettled.is_empty() and @moves.unsettled.is_empty()
}

// The row is what a walk of the whole book gives this shot (R8).
pub spec fn Book.has_true_row(self, index: Int) -> Bool {
  shots = @shots.listed_events()
  shot = shots.get(index) else return false
  row = @shots.entries.entries()[index].value.state else return false
  row.time == shot.time
    and row.shot == shot.play
    and row.score.home == rules.score(:home, shots[..index + 1])
    and row.score.away == rules.score(:away, shots[..index + 1])
    and @are_true_at(row.lineups, row.time)
}

// These are the lineups that R8 gives a shot at this time.
pub spec fn Book.are_true_at(self, lineups: Frozen<Lineups>, time: Int) -> Bool {
  lineups.is_legal() and every team: Team {
    every name: Text {
      lineups.of(team).has(name)
        == rules.floor_at(@starters.of(team), team, @moves.listed_events(), time).has(name)
    }
  }
}

pub proof fn rows_are_true(book: Book) {
  require book.is_right()
  claim every i in 0..book.shots.entries.entries().size { book.has_true_row(i) }

  prove every i in 0..book.shots.entries.entries().size { book.has_true_row(i) } by {
    row_is_true(book, i)
  }
}

// What a reader gets by adding up the rows.
pub spec fn Book.points_in_rows(self, team: Team, name: Text) -> Int {
  @shots.entries.entries().sum(entry => if entry.value.state is some(row) {
    rules.credit(team, name, row.shot)
  } else {
    0
  })
}

pub spec fn Book.plus_minus_in_rows(self, team: Team, name: Text) -> Int {
  @shots.entries.entries()
    .sum(entry => if entry.value.state is some(row) and row.lineups.of(team).has(name) {
      rules.swing(team, row.shot)
    } else {
      0
    })
}

pub fn Book.new(take starters: Lineups) -> Book {
  claim if (old starters).is_legal() { result.is_right() }
  claim result.starters.value == old starters
  claim result.shots.entries.entries().is_empty() and result.moves.entries.entries().is_empty()

  Book { starters: Frozen.of(starters), shots: Timeline.new(), moves: Timeline.new() }
}

// Brings the rows up to date with the events that were put and removed. Returns the rows that are
// new or different, in game order.
pub fn Book.settle(edit self) -> List<(Place, Row)> {
  proved require @was_right()
  claim @is_right() and @starters == old @starters
  claim every place: Place {
    @shots.play_at(place) == (old @shots).play_at(place)
      and @moves.play_at(place) == (old @moves).play_at(place)
  }

  claim lists_changes(result, (old @shots).entries.entries(), @shots.entries.entries())
  claim @has_nothing_to_walk()
  claim if (old self).has_nothing_to_walk() { result.is_empty() }

  @settle_lineups()
  spec marked = @shots
  changes = @shots.settle((previous, place, shot) => Row {
    time: place.time,
    shot,
    score: (previous?.score else Score {}).after(shot),
    lineups: timeline.state_before(@moves.entries, start_of(place.time)) else @starters,
  })

  proof rows_are_right(
    marked,
    @shots.entries,
    (old @moves).settled,
    @moves.entries,
    @starters,
    @shots.entries.entries().size,
  )
  changes
}

fn Book.settle_lineups(edit self) {
  proved require @was_right()
  claim identical(@starters, old @starters) and identical(@moves.settled, @moves.entries)
  claim has_right_lineups(@moves.entries, @starters)
  claim has_same_events(@moves.entries.entries(), (old @moves).entries.entries())
  claim identical(@shots.entries, (old @shots).entries)
    and identical(@shots.settled, (old @shots).settled)
  claim notes_changes(@shots.unsettled, (old @moves).settled, @moves.entries)
  claim @moves.unsettled.is_empty()
  claim if (old self).has_nothing_to_walk() { @has_nothing_to_walk() }

  edited = @moves.unsettled.map(place => place.time)
  changed = @moves
    .settle((previous, _, move) => Frozen.of((previous else @starters).after(move)))
    .map(((place, _)) => place.time)

  proof lineups_are_right(old @moves, @moves.entries, @starters, @moves.entries.entries().size)
  prove every place: Place {
    state_at(@moves.entries, place) == state_at((old @moves).settled, place)
      or edited.has(place.time)
      or changed.has(place.time)
  }

  // Shots come before the moves of their second, so only later ones are affected.
  times = edited + changed
  for at, time in times {
    invariant identical(@shots.entries, (old @shots).entries)
      and identical(@shots.settled, (old @shots).settled)
    invariant every done in times[..at] {
      done == game.max_time or @shots.unsettled.has(start_of(done + 1))
    }

    if GameTime.of(time + 1) is some(next) { @shots.unsettle(start_of(next)) }
  }
}

pub fn Book.lineups_for_shot(self, time: GameTime) -> Frozen<Lineups> {
  proved require @is_right()
  claim result == lineups_at(time, @moves.entries, @starters)
  claim @are_true_at(result, time)

  proof lineups_at_are_true(self, time)
  timeline.state_before(@moves.entries, start_of(time)) else @starters
}

// Leaves out the moves that are refused, and returns 0 if there are no others.
pub fn Book.last_move_time(self) -> GameTime {
  proved require @is_right()
  spec all = @moves.entries.entries()
  claim @is_last_move_time(result, all.size)

  var time: GameTime = 0, before = @starters
  spec var done = 0
  proof timeline.keys_ascend(@moves.entries)
  for entry in @moves.entries.iter() {
    invariant 0 <= done <= all.size and identical(_rest.entries(), all[done..])
    invariant before == (state_ahead_of(all, done) else @starters)
    invariant @is_last_move_time(time, done)

    proof lineups_are_true(self, done, rules.team_of(entry.value.play))
    if before.judge(entry.value.play) is :allowed { time = entry.key.time }
    before = entry.value.state else panic("the book is settled")
    spec done += 1
  }

  time
}

fn Book.in_game_order(self) -> List<Happening> {
  claim rules.shots_in(result) == @shots.listed_events()
  claim rules.moves_in(result) == @moves.listed_events()
  claim rules.is_in_game_order(result)

  shots = @shots.events()
  moves = @moves.events()
  var happenings = List<Happening>(), next_move = 0
  for at, shot in take shots {
    invariant is_merged(happenings, @shots.listed_events(), at, moves, next_move)

    while moves.get(next_move) is some(move) and move.slot() < shot.slot() {
      invariant is_merged(happenings, @shots.listed_events(), at, moves, next_move)

      happenings.push(:move(move))
      next_move += 1
    }

    happenings.push(:shot(shot))
  }

  for at in next_move..moves.size {
    invariant is_merged(happenings, @shots.listed_events(), @shots.listed_events().size, moves, at)

    happenings.push(:move(moves[at]))
  }

  happenings
}

pub fn Book.box_score(self) -> BoxScore {
  proved require @is_right()

  // It's what R8 and R12 give for the book's events.
  claim result.skipped == rules.refused_ids(@starters.home, @starters.away, @moves.listed_events())
  claim tally.follows_rules(result.home, @starters.home, :home, @in_game_order())
  claim tally.follows_rules(result.away, @starters.away, :away, @in_game_order())

  // It agrees with the rows, though they come from another walk.
  claim result.score == (@shots.entries.entries().last()?.value.state?.score else Score {})
  claim every name: Text {
    tally.points_of(result.home, name) == @points_in_rows(:home, name)
      and tally.points_of(result.away, name) == @points_in_rows(:away, name)
      and tally.plus_minus_of(result.home, name) == @plus_minus_in_rows(:home, name)
      and tally.plus_minus_of(result.away, name) == @plus_minus_in_rows(:away, name)
  }

  happenings = @in_game_order()
  proof rows_are_true(self)
  proof totals_are_of_shots(happenings, :home, "")
  proof totals_are_of_shots(happenings, :away, "")
  prove every name: Text {
    rules.points(:home, name, happenings) == @points_in_rows(:home, name)
      and rules.points(:away, name, happenings) == @points_in_rows(:away, name)
      and rules.plus_minus(@starters.home, :home, name, happenings)
        == @plus_minus_in_rows(:home, name)
      and rules.plus_minus(@starters.away, :away, name, happenings)
        == @plus_minus_in_rows(:away, name)
  } by {
    rows_add_up(self, happenings, :home, name)
    rows_add_up(self, happenings, :away, name)
  }

  tally.tally(@starters.home, @starters.away, happenings)
}
