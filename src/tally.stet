// The box score: what each player scored, and how their team did while they played (R12).
import ./game { Event, FloorCheck, Move, Score, Shot, Substitution, Team }
import ./lineup { Lineup, Verdict, is_distinct }
import ./rules

// An event of either feed.
pub type Happening = shot(Event<Shot>) | move(Event<Move>)

pub data Figures { points: Int = 0, plus_minus: Int = 0 }

// A team's players by name, in no particular order.
pub type Players = Map<Text, Figures>

pub data BoxScore {
  score: Score,
  home: Players,
  away: Players,
  skipped: List<Text>,  // The IDs of the refused moves, in game order.
}

pub fn BoxScore.players(self, team: Team) -> read Players {
  match team {
    :home => @home
    :away => @away
  }
}

pub spec fn points_for(team: Team, happening: Happening) -> Int {
  if happening is :shot(shot) and shot.play.team == team { shot.play.points } else { 0 }
}

pub spec fn total_points(players: Players) -> Int { players.values().sum(each => each.points) }

pub spec fn total_plus_minus(players: Players) -> Int {
  players.values().sum(each => each.plus_minus)
}

pub spec fn points_of(players: Players, name: Text) -> Int {
  if players.get(name) is some(figures) { figures.points } else { 0 }
}

pub spec fn plus_minus_of(players: Players, name: Text) -> Int {
  if players.get(name) is some(figures) { figures.plus_minus } else { 0 }
}

// These are just the players that R12 lists for the team, each with the figures that it gives them.
pub spec fn follows_rules(
  players: Players,
  starters: [Text],
  team: Team,
  game: [Happening],
) -> Bool {
  every name: Text {
    players.has(name) == rules.is_listed(starters, team, name, game)
      and points_of(players, name) == rules.points(team, name, game)
      and plus_minus_of(players, name) == rules.plus_minus(starters, team, name, game)
  }
}

// One team, partway through the game. So that a shot needn't visit everyone on the floor, a player
// is charged the team's lead on coming in, and credited its lead on going out.
type Side { floor: Lineup, players: Players = Map() }

spec fn Side.lists(self, name: Text) -> Bool { @players.has(name) or @floor.has(name) }

spec fn Side.plus_minus(self, name: Text, lead: Int) -> Int {
  plus_minus_of(@players, name) + if @floor.has(name) { lead } else { 0 }
}

// The side stands as the rules have it after these happenings.
spec fn Side.follows(self, starters: [Text], team: Team, game: [Happening], lead: Int) -> Bool {
  @floor == rules.floor_after(starters, team, rules.moves_in(game))
    and is_distinct(@floor)
    and every name: Text {
      @lists(name) == rules.is_listed(starters, team, name, game)
        and points_of(@players, name) == rules.points(team, name, game)
        and @plus_minus(name, lead) == rules.plus_minus(starters, team, name, game)
    }
}

fn Side.add_points(edit self, player: Text, points: Int) {
  claim @floor == old @floor
  claim total_points(@players) == total_points(old @players) + points
  claim total_plus_minus(@players) == total_plus_minus(old @players)
  claim every name: Text {
    @players.has(name) == ((old @players).has(name) or name == player)
      and points_of(@players, name)
        == points_of(old @players, name) + (if name == player { points } else { 0 })
      and plus_minus_of(@players, name) == plus_minus_of(old @players, name)
  }

  @players.get_or_insert(player, Figures {}).points += points
}

fn Side.credit(edit self, player: Text, lead: Int) {
  claim @floor == old @floor
  claim total_points(@players) == total_points(old @players)
  claim total_plus_minus(@players) == total_plus_minus(old @players) + lead
  claim every name: Text {
    @players.has(name) == ((old @players).has(name) or name == player)
      and points_of(@players, name) == points_of(old @players, name)
      and plus_minus_of(@players, name)
        == plus_minus_of(old @players, name) + (if name == player { lead } else { 0 })
  }

  @players.get_or_insert(player, Figures {}).plus_minus += lead
}

fn Side.substitute(edit self, substitution: Substitution, lead: Int) -> Verdict {
  claim (result == :allowed) == rules.takes_effect(old @floor, :substitution(substitution))
  claim if result == :refused { identical(self, old self) }
  claim if result == :allowed {
    @floor == (old @floor).map(name => if name == substitution.leaving {
      substitution.entering
    } else {
      name
    })
  }

  claim if is_distinct(old @floor) { is_distinct(@floor) }
  claim total_points(@players) == total_points(old @players)
  claim total_plus_minus(@players) == total_plus_minus(old @players)
  claim every name: Text {
    @lists(name)
        == ((old self).lists(name) or (result == :allowed and name == substitution.entering))
      and points_of(@players, name) == points_of(old @players, name)
      and @plus_minus(name, lead) == (old self).plus_minus(name, lead)
  }

  (verdict, floor) = lineup.substitute(@floor, substitution.leaving, substitution.entering)
  if verdict is :allowed {
    @floor = Frozen.of(floor)
    @credit(substitution.leaving, lead)
    @credit(substitution.entering, -lead)
  }

  verdict
}

// Credits everyone on the floor alike.
fn Side.credit_floor(edit self, lead: Int) {
  claim @floor == old @floor
  claim total_points(@players) == total_points(old @players)
  claim total_plus_minus(@players) == total_plus_minus(old @players) + @floor.size * lead
  claim if is_distinct(@floor) {
    every name: Text {
      @players.has(name) == (old self).lists(name)
        and points_of(@players, name) == points_of(old @players, name)
        and plus_minus_of(@players, name) == (old self).plus_minus(name, lead)
    }
  }

  spec was = self
  for at, player in copy @floor {
    invariant if is_distinct(was.floor) {
      every name: Text {
        @players.has(name) == (was.players.has(name) or was.floor[..at].has(name))
          and points_of(@players, name) == points_of(was.players, name)
          and plus_minus_of(@players, name)
            == plus_minus_of(was.players, name) + (if was.floor[..at].has(name) { lead } else { 0 })
      }
    }

    @credit(player, lead)
  }
}

fn Side.check(edit self, check: FloorCheck, lead: Int) -> Verdict {
  claim (result == :allowed) == rules.takes_effect(old @floor, :floor_check(check))
  claim if result == :refused { identical(self, old self) } else { @floor == check.players }
  claim total_points(@players) == total_points(old @players)
  claim total_plus_minus(@players) == total_plus_minus(old @players)
  claim if is_distinct(old @floor) {
    every name: Text {
      @lists(name) == ((old self).lists(name) or (result == :allowed and check.players.has(name)))
        and points_of(@players, name) == points_of(old @players, name)
        and @plus_minus(name, lead) == (old self).plus_minus(name, lead)
    }
  }

  verdict = lineup.judge_check(@floor, check.players)
  if verdict is :allowed {
    @credit_floor(lead)
    @floor = check.players
    @credit_floor(-lead)
  }

  verdict
}

fn Side.apply(edit self, move: Move, lead: Int) -> Verdict {
  match move {
    :substitution(substitution) => @substitute(substitution, lead)
    :floor_check(check) => @check(check, lead)
  }
}

// Ends the game, which takes everyone off the floor.
fn Side.finish(take self, lead: Int) -> Players {
  claim total_points(result) == total_points(old @players)
  claim total_plus_minus(result) == total_plus_minus(old @players) + old @floor.size * lead
  claim if is_distinct(old @floor) {
    every name: Text {
      result.has(name) == (old self).lists(name)
        and points_of(result, name) == points_of(old @players, name)
        and plus_minus_of(result, name) == (old self).plus_minus(name, lead)
    }
  }

  @credit_floor(lead)
  @players
}

pub fn tally(home_starters: [Text], away_starters: [Text], game: [Happening]) -> BoxScore {
  require home_starters.size == away_starters.size

  // P3
  claim result.score.home == game.sum(happening => points_for(:home, happening))
  claim result.score.away == game.sum(happening => points_for(:away, happening))
  claim result.score.home == total_points(result.home)
  claim result.score.away == total_points(result.away)
  claim total_plus_minus(result.home) + total_plus_minus(result.away) == 0

  // R8 and R12
  claim result.skipped == rules.refused_ids(home_starters, away_starters, rules.moves_in(game))
  claim if is_distinct(home_starters) { follows_rules(result.home, home_starters, :home, game) }
  claim if is_distinct(away_starters) { follows_rules(result.away, away_starters, :away, game) }

  var home = Side { floor: Frozen.of(copy home_starters) }
  var away = Side { floor: Frozen.of(copy away_starters) }
  var score = Score {}, skipped = List<Text>()
  for at, happening in game {
    invariant score.home == total_points(home.players) and score.away == total_points(away.players)
    invariant total_plus_minus(home.players) == 0 and total_plus_minus(away.players) == 0
    invariant home.floor.size == away.floor.size
    invariant home.floor == rules.floor_after(home_starters, :home, rules.moves_in(game[..at]))
    invariant away.floor == rules.floor_after(away_starters, :away, rules.moves_in(game[..at]))
    invariant skipped == rules.refused_ids(home_starters, away_starters, rules.moves_in(game[..at]))
    invariant if is_distinct(home_starters) {
      home.follows(home_starters, :home, game[..at], score.home - score.away)
    }

    invariant if is_distinct(away_starters) {
      away.follows(away_starters, :away, game[..at], score.away - score.home)
    }

    match happening {
      :shot(event) => {
        shot = event.play
        score = score.after(shot)
        match shot.team {
          :home => home.add_points(shot.player, shot.points)
          :away => away.add_points(shot.player, shot.points)
        }
      }
      :move(event) => {
        verdict = match event.play.team() {
          :home => home.apply(event.play, score.home - score.away)
          :away => away.apply(event.play, score.away - score.home)
        }

        if verdict is :refused { skipped.push(event.id) }
      }
    }
  }

  lead = score.home - score.away
  BoxScore { score, home: home.finish(lead), away: away.finish(-lead), skipped }
}
