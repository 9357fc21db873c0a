// R8, R12 and R13 in the spec's words, for claims to use. None of this is built, and it calls none
// of the code that it judges.
import ./game { Event, Move, Shot, Team }
import ./tally { Happening }

pub spec fn team_of(move: Move) -> Team {
  match move {
    :substitution(substitution) => substitution.team
    :floor_check(check) => check.team
  }
}

// `floor` is as large as the team's starters, as `floor_after` claims.
pub spec fn takes_effect(floor: [Text], move: Move) -> Bool {
  match move {
    :substitution(substitution) =>
      floor.has(substitution.leaving) and not floor.has(substitution.entering)
    :floor_check(check) => check.players.size == floor.size
  }
}

// Who is on the floor for a team after these moves, in no particular order.
pub spec fn floor_after(starters: [Text], team: Team, moves: [Event<Move>]) -> [Text] {
  claim result.size == starters.size

  last = moves.last() else return starters
  floor = floor_after(starters, team, moves[..moves.size - 1])
  if team_of(last.play) != team or not takes_effect(floor, last.play) { return floor }
  match last.play {
    :substitution(substitution) =>
      floor.map(name => if name == substitution.leaving { substitution.entering } else { name })
    :floor_check(check) => check.players
  }
}

// P7: two games that are alike from a floor check that takes effect give its team the same floor,
// whoever started and whatever came before.
pub proof fn check_forgets_the_past(
  starters: [Text],
  other_starters: [Text],
  past: [Event<Move>],
  other_past: [Event<Move>],
  rest: [Event<Move>],
  team: Team,
) {
  require rest.size > 0
    and rest[0].play is :floor_check(check)
    and check.team == team
    and check.players.size == starters.size
  require other_starters.size == starters.size
  claim floor_after(starters, team, past + rest)
    == floor_after(other_starters, team, other_past + rest)

  if rest.size > 1 {
    check_forgets_the_past(starters, other_starters, past, other_past, rest[..rest.size - 1], team)
  }
}

// Who is on the floor for a shot at this time. It comes before the moves of its second.
pub spec fn floor_at(starters: [Text], team: Team, moves: [Event<Move>], time: Int) -> [Text] {
  floor_after(starters, team, moves.filter(move => move.time < time))
}

// A change at T counts from T, so the second that starts at T comes after the moves up to T.
pub spec fn seconds_played(
  starters: [Text],
  team: Team,
  name: Text,
  moves: [Event<Move>],
  length: Int,
) -> Int {
  range_list(0, length).count(second => floor_at(starters, team, moves, second + 1).has(name))
}

pub spec fn opponent(team: Team) -> Team {
  if team == :home { :away } else { :home }
}

pub spec fn score(team: Team, shots: [Event<Shot>]) -> Int {
  shots.sum(shot => if shot.play.team == team { shot.play.points } else { 0 })
}

// The IDs of the moves that are refused, in order.
pub spec fn refused_ids(home: [Text], away: [Text], moves: [Event<Move>]) -> [Text] {
  last = moves.last() else return []
  earlier = moves[..moves.size - 1]
  floor = match team_of(last.play) {
    :home => floor_after(home, :home, earlier)
    :away => floor_after(away, :away, earlier)
  }

  refused_ids(home, away, earlier) + if takes_effect(floor, last.play) { [] } else { [last.id] }
}

// The move at this index takes effect, whether or not it changes who is on the floor.
pub spec fn takes_effect_at(home: [Text], away: [Text], moves: [Event<Move>], index: Int) -> Bool {
  move = moves.get(index) else return false
  team = team_of(move.play)
  takes_effect(
    floor_after(if team == :home { home } else { away }, team, moves[..index]),
    move.play,
  )
}

// Game order is by time, then shots, substitutions, floor checks, then by turn or ID.
pub spec fn comes_before(earlier: Happening, later: Happening) -> Bool {
  match (earlier, later) {
    (:shot(a), :shot(b)) => (a.time, a.turn, a.id) < (b.time, b.turn, b.id)
    (:shot(a), :move(b)) => a.time <= b.time
    (:move(a), :shot(b)) => a.time < b.time
    (:move(a), :move(b)) => (a.time, a.play is :floor_check(_), a.turn, a.id)
      < (b.time, b.play is :floor_check(_), b.turn, b.id)
  }
}

pub spec fn is_in_game_order(game: [Happening]) -> Bool {
  every j in 0..game.size {
    every i in 0..j { comes_before(game[i], game[j]) }
  }
}

pub spec fn shots_in(game: [Happening]) -> [Event<Shot>] {
  last = game.last() else return []
  shots_in(game[..game.size - 1]) + if last is :shot(shot) { [shot] } else { [] }
}

pub spec fn moves_in(game: [Happening]) -> [Event<Move>] {
  last = game.last() else return []
  moves_in(game[..game.size - 1]) + if last is :move(move) { [move] } else { [] }
}

// What a shot is worth to everyone in this team's lineup.
pub spec fn swing(team: Team, shot: Shot) -> Int {
  if shot.team == team { shot.points } else { -shot.points }
}

// What a shot adds to this player's own points.
pub spec fn credit(team: Team, name: Text, shot: Shot) -> Int {
  if shot.team == team and shot.player == name { shot.points } else { 0 }
}

pub spec fn points(team: Team, name: Text, game: [Happening]) -> Int {
  game.sum(each => if each is :shot(shot) { credit(team, name, shot.play) } else { 0 })
}

pub spec fn plus_minus(starters: [Text], team: Team, name: Text, game: [Happening]) -> Int {
  last = game.last() else return 0
  earlier = game[..game.size - 1]
  is_on_floor = floor_after(starters, team, moves_in(earlier)).has(name)
  plus_minus(starters, team, name, earlier)
    + if last is :shot(shot) and is_on_floor { swing(team, shot.play) } else { 0 }
}

spec fn brings_in(move: Move, name: Text) -> Bool {
  match move {
    :substitution(substitution) => substitution.entering == name
    :floor_check(check) => check.players.has(name)
  }
}

// The summary lists every starter, every shooter and everyone who was brought in.
pub spec fn is_listed(starters: [Text], team: Team, name: Text, game: [Happening]) -> Bool {
  last = game.last() else return starters.has(name)
  earlier = game[..game.size - 1]
  is_listed(starters, team, name, earlier) or match last {
    :shot(shot) => shot.play.team == team and shot.play.player == name
    :move(move) => team_of(move.play) == team
      and brings_in(move.play, name)
      and takes_effect(floor_after(starters, team, moves_in(earlier)), move.play)
  }
}
