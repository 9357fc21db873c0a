// Why the rows are what the rules give, and add up to the box score.
part of book

proof fn floor_follows(starters: [Text], team: Team, moves: [Event<Move>]) {
  require moves.size > 0

  spec move = moves[moves.size - 1].play
  spec before = rules.floor_after(starters, team, moves[..moves.size - 1])
  claim every name: Text {
    rules.floor_after(starters, team, moves).has(name)
      == if team == rules.team_of(move) and rules.takes_effect(before, move) {
        match move {
          :substitution(substitution) =>
            name == substitution.entering or (name != substitution.leaving and before.has(name))
          :floor_check(check) => check.players.has(name)
        }
      } else {
        before.has(name)
      }
  }
}

pub proof fn lineups_are_true(book: Book, count: Int, team: Team) {
  spec moves = book.moves.listed_events()

  require book.is_right() and 0 <= count <= moves.size

  spec lineups = state_ahead_of(book.moves.entries.entries(), count) else book.starters
  claim lineups.is_legal() and lineups.of(team).size == book.starters.of(team).size
  claim every name: Text {
    lineups.of(team).has(name)
      == rules.floor_after(book.starters.of(team), team, moves[..count]).has(name)
  }

  if count == 0 { return }
  lineups_are_true(book, count - 1, team)
  prove has_right_lineup(book.moves.entries, count - 1, book.starters)

  // The last move changes the rules' floor just as it changes the book's lineup.
  floor_follows(book.starters.of(team), team, moves[..count])
}

proof fn scores_are_true(book: Book, count: Int) {
  spec shots = book.shots.listed_events()

  require book.is_right() and 0 <= count <= shots.size

  spec score = state_ahead_of(book.shots.entries.entries(), count)?.score else Score {}
  claim score.home == rules.score(:home, shots[..count])
    and score.away == rules.score(:away, shots[..count])

  if count > 0 { scores_are_true(book, count - 1) }
}

proof fn earlier_moves_come_first(moves: [Event<Move>], time: Int, count: Int) {
  require 0 <= count <= moves.size and every i, move in moves { (i < count) == (move.time < time) }
  claim moves.filter(move => move.time < time) == moves[..count]
}

proof fn row_is_true(book: Book, index: Int) {
  require book.is_right() and 0 <= index < book.shots.entries.entries().size
  claim book.has_true_row(index)

  scores_are_true(book, index + 1)
  lineups_at_are_true(book, book.shots.entries.entries()[index].key.time)
}

proof fn lineups_at_are_true(book: Book, time: GameTime) {
  require book.is_right()
  claim book.are_true_at(lineups_at(time, book.moves.entries, book.starters), time)

  start = start_of(time)
  count = sorted.count_below(book.moves.entries.entries(), start)
  timeline.keys_ascend(book.moves.entries)
  timeline.counts_below(book.moves.entries.entries(), start)
  earlier_moves_come_first(book.moves.listed_events(), start.time, count)
  lineups_are_true(book, count, :home)
  lineups_are_true(book, count, :away)
}

proof fn totals_are_of_shots(happenings: [Happening], team: Team, name: Text) {
  spec shots = rules.shots_in(happenings)
  claim happenings.sum(happening => tally.points_for(team, happening)) == rules.score(team, shots)
  claim rules.points(team, name, happenings)
    == shots.sum(shot => rules.credit(team, name, shot.play))

  if happenings.size > 0 {
    totals_are_of_shots(happenings[..happenings.size - 1], team, name)
  }
}

// In game order, the moves before a shot are those of earlier seconds.
proof fn moves_before_shot(happenings: [Happening], at: Int, time: Int, count: Int) {
  require rules.is_in_game_order(happenings)
    and 0 <= at < happenings.size
    and 0 <= count <= happenings.size
  require happenings[at] is :shot(shot) and shot.time == time
  claim rules.moves_in(happenings[..count]).filter(move => move.time < time)
    == rules.moves_in(happenings[..min(at, count)])

  if count > 0 { moves_before_shot(happenings, at, time, count - 1) }
}

spec fn swing_on_floor(
  starters: [Text],
  team: Team,
  name: Text,
  moves: [Event<Move>],
  shot: Event<Shot>,
) -> Int {
  if rules.floor_at(starters, team, moves, shot.time).has(name) {
    rules.swing(team, shot.play)
  } else {
    0
  }
}

proof fn plus_minus_is_of_shots(
  starters: [Text],
  team: Team,
  name: Text,
  happenings: [Happening],
  count: Int,
) {
  require rules.is_in_game_order(happenings) and 0 <= count <= happenings.size
  claim rules.plus_minus(starters, team, name, happenings[..count])
    == rules.shots_in(happenings[..count])
      .sum(shot => swing_on_floor(starters, team, name, rules.moves_in(happenings), shot))

  if count > 0 {
    plus_minus_is_of_shots(starters, team, name, happenings, count - 1)
    if happenings[count - 1] is :shot(shot) {
      moves_before_shot(happenings, count - 1, shot.time, happenings.size)
    }
  }
}

proof fn rows_add_up(book: Book, happenings: [Happening], team: Team, name: Text) {
  require book.is_right() and rules.is_in_game_order(happenings)
  require rules.shots_in(happenings) == book.shots.listed_events()
  require rules.moves_in(happenings) == book.moves.listed_events()
  claim rules.points(team, name, happenings) == book.points_in_rows(team, name)
  claim rules.plus_minus(book.starters.of(team), team, name, happenings)
    == book.plus_minus_in_rows(team, name)

  rows_are_true(book)
  totals_are_of_shots(happenings, team, name)
  plus_minus_is_of_shots(book.starters.of(team), team, name, happenings, happenings.size)
}
