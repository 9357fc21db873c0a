// The box score: what each player scored, and how their team did while they played (R12).
import ./game { Event, Score, Shot, Substitution, Team }
import ./lineup { Verdict }

// An event of either feed.
pub type Happening = shot(Shot) | sub(Event<Substitution>)

pub data Figures { points: Int = 0, plus_minus: Int = 0 }

// A team's players by name, in no particular order.
pub type Players = Map<Text, Figures>

pub data BoxScore {
  score: Score,
  home: Players,
  away: Players,
  skipped: List<Text>,  // The IDs of the refused substitutions, in game order.
}

pub spec fn points_for(team: Team, happening: Happening) -> Int {
  if happening is :shot(shot) and shot.team == team { shot.points } else { 0 }
}

pub spec fn total_points(players: Players) -> Int { players.values().sum(each => each.points) }

pub spec fn total_plus_minus(players: Players) -> Int {
  players.values().sum(each => each.plus_minus)
}

// One team, partway through the game. So that a shot needn't visit everyone on the floor, a player
// is charged the team's lead on coming in, and credited its lead on going out.
type Side { floor: List<Text>, players: Players = Map() }

fn Side.add_points(edit self, player: Text, points: Int) {
  @players.get_or_insert(player, Figures {}).points += points
}

fn Side.credit(edit self, player: Text, lead: Int) {
  @players.get_or_insert(player, Figures {}).plus_minus += lead
}

fn Side.substitute(edit self, sub: Substitution, lead: Int) -> Verdict {
  (verdict, floor) = lineup.substitute(@floor, sub.leaving, sub.entering)
  if verdict is :allowed {
    @floor = floor
    @credit(sub.leaving, lead)
    @credit(sub.entering, -lead)
  }

  verdict
}

// Ends the game, which takes everyone off the floor.
fn Side.finish(take self, lead: Int) -> Players {
  claim total_points(result) == total_points(old @players)
  claim total_plus_minus(result) == total_plus_minus(old @players) + old @floor.size * lead

  for player in copy @floor { @credit(player, lead) }
  @players
}

pub fn tally(home_starters: [Text], away_starters: [Text], game: [Happening]) -> BoxScore {
  require home_starters.size == away_starters.size

  // P3
  claim result.score.home == game.sum(happening => points_for(:home, happening))
  claim result.score.away == game.sum(happening => points_for(:away, happening))
  claim result.score.home == total_points(result.home)
  claim result.score.away == total_points(result.away)
  claim total_plus_minus(result.home) + total_plus_minus(result.away) == 0

  var home = Side { floor: copy home_starters }, away = Side { floor: copy away_starters }
  var score = Score {}, skipped = List<Text>()
  for happening in game {
    invariant score.home == total_points(home.players) and score.away == total_points(away.players)
    invariant total_plus_minus(home.players) == 0 and total_plus_minus(away.players) == 0
    invariant home.floor.size == away.floor.size

    match happening {
      :shot(shot) => {
        score = score.after(shot)
        match shot.team {
          :home => home.add_points(shot.player, shot.points)
          :away => away.add_points(shot.player, shot.points)
        }
      }
      :sub(event) => {
        verdict = match event.play.team {
          :home => home.substitute(event.play, score.home - score.away)
          :away => away.substitute(event.play, score.away - score.home)
        }

        if verdict is :refused { skipped.push(event.place.id) }
      }
    }
  }

  lead = score.home - score.away
  BoxScore { score, home: home.finish(lead), away: away.finish(-lead), skipped }
}
