// Why a walk that stops early leaves the book as a whole walk would.
part of book

// The shots are to be walked from just after each place where the lineups have changed.
spec fn notes_changes(starts: [Place], was: Moves, now: Moves) -> Bool {
  every place: Place {
    state_at(now, place) == state_at(was, place)
      or place.time == game.max_time
      or starts.has(start_of(place.time + 1))
  }
}

proof fn lineups_are_right(
  was: Timeline<Move, Frozen<Lineups>>,
  now: Moves,
  starters: Frozen<Lineups>,
  count: Int,
) {
  require starters.is_legal() and has_right_lineups(was.settled, starters)
  require has_same_events(now.entries(), was.entries.entries()) and 0 <= count <= now.entries().size
  require every i, entry in now.entries() {
    is_passed_over(now.entries(), was.entries.entries(), was.unsettled, i)
      or (entry.value.state is some(lineups)
        and lineups.follow(state_ahead_of(now.entries(), i) else starters, entry.value.play)
        and (lineups.is_legal() or not (state_ahead_of(now.entries(), i) else starters).is_legal()))
  }

  claim every i in 0..count { has_right_lineup(now, i, starters) }

  if count > 0 {
    lineups_are_right(was, now, starters, count - 1)
    if is_passed_over(now.entries(), was.entries.entries(), was.unsettled, count - 1) {
      timeline.is_as_settled(was, count - 1)
    }
  }
}

proof fn rows_are_right(
  was: Timeline<Shot, Row>,
  now: Shots,
  old_moves: Moves,
  moves: Moves,
  starters: Frozen<Lineups>,
  count: Int,
) {
  require old_moves.is_valid()
    and moves.is_valid()
    and notes_changes(was.unsettled, old_moves, moves)
  require has_right_rows(was.settled, old_moves, starters)
  require has_same_events(now.entries(), was.entries.entries()) and 0 <= count <= now.entries().size
  require every i in 0..now.entries().size {
    is_right_row(now, i, moves, starters)
      or is_passed_over(now.entries(), was.entries.entries(), was.unsettled, i)
  }

  claim every i in 0..count { is_right_row(now, i, moves, starters) }

  if count == 0 { return }
  index = count - 1
  rows_are_right(was, now, old_moves, moves, starters, index)
  if is_right_row(now, index, moves, starters) { return }

  // The walk passed over this row, so it's as it was, and so is the one before it.
  all = was.entries.entries()
  prove index == 0 or is_right_row(now, index - 1, moves, starters)
  timeline.is_as_settled(was, index)
  at = sorted.count_below(was.settled.entries(), all[index].key)
  prove is_right_row(was.settled, at, old_moves, starters)
  prove index == 0 or is_right_row(was.settled, at - 1, old_moves, starters)

  // No lineups changed between the two, or a walk would have started here.
  from = start_of(if index == 0 { 0 } else { all[index - 1].key.time })
  to = start_of(all[index].key.time)
  timeline.keys_ascend(was.entries)
  prove every place: Place {
    if from <= place < to { state_at(moves, place) == state_at(old_moves, place) }
  } by {
    timeline.counts_below(all, start_of(place.time + 1))
  }

  timeline.same_state_below(moves, old_moves, from, to)
  timeline.finds_last_below(moves, from)
  timeline.finds_last_below(old_moves, from)
  prove lineups_at(from.time, moves, starters) == lineups_at(from.time, old_moves, starters)
  prove lineups_at(to.time, moves, starters) == lineups_at(to.time, old_moves, starters)
}

// `game` has the first shots and moves in game order, and the next of each comes later.
spec fn is_merged(
  game: [Happening],
  shots: [Event<Shot>],
  next_shot: Int,
  moves: [Event<Move>],
  next_move: Int,
) -> Bool {
  0 <= next_shot <= shots.size
    and 0 <= next_move <= moves.size
    and rules.shots_in(game) == shots[..next_shot]
    and rules.moves_in(game) == moves[..next_move]
    and rules.is_in_game_order(game)
    and every done in game {
      (next_shot == shots.size or rules.comes_before(done, :shot(shots[next_shot])))
        and (next_move == moves.size or rules.comes_before(done, :move(moves[next_move])))
    }
}
