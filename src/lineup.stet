// Who is on the floor, and the rules for substitutions and floor checks (R8).
import ./game { Move, Substitution, Team }
import ./rules

// A team's players on the floor. It's shared, so that a walk of the book needn't copy their names.
pub type Lineup = Frozen<List<Text>>

pub type Verdict = allowed | refused

pub spec fn is_distinct(names: [Text]) -> Bool {
  every i in 0..names.size {
    every j in 0..i { names[i] != names[j] }
  }
}

pub fn substitute(lineup: [Text], leaving: Text, entering: Text) -> (Verdict, List<Text>) {
  // P2
  claim (result.0 == :allowed) == (lineup.has(leaving) and not lineup.has(entering))
  claim if result.0 == :refused { result.1 == lineup }
  claim if result.0 == :allowed {
    every i, name in lineup {
      result.1[i] == if name == leaving { entering } else { name }
    }
  }

  // A team never gains or loses a place on the floor, and nobody takes up two.
  claim result.1.size == lineup.size
  claim if is_distinct(lineup) { is_distinct(result.1) }

  if not lineup.has(leaving) or lineup.has(entering) { return (:refused, copy lineup) }
  (:allowed, lineup.map(name => if name == leaving { entering } else { name }))
}

test substitute {
  ["a", "b"], "a", "c" => (:allowed, ["c", "b"])
  ["a", "b"], "z", "c" => (:refused, ["a", "b"])
  ["a", "b"], "a", "b" => (:refused, ["a", "b"])
  ["a", "b"], "a", "a" => (:refused, ["a", "b"])
  ["a", "b"], "A", "c" => (:refused, ["a", "b"])
}

// A lineup is always as large as the starters, so this compares the check with those.
pub fn judge_check(lineup: [Text], players: [Text]) -> Verdict {
  if players.size == lineup.size { :allowed } else { :refused }
}

fn lineup_after(lineup: Lineup, move: Move) -> Lineup {
  match move {
    :substitution(substitution) => match take substitute(
      lineup, substitution.leaving, substitution.entering,
    ) {
      (:allowed, names) => Frozen.of(names.sorted())
      (:refused, _) => lineup
    }
    :floor_check(check) => match judge_check(lineup, check.players) {
      :allowed => check.players
      :refused => lineup
    }
  }
}

// Both teams' players on the floor. The names are sorted, so that the same players compare equal
// however they came on.
pub type Lineups { pub readonly home: Lineup, pub readonly away: Lineup }

// Both teams have as many names, sorted, and none twice.
pub spec fn Lineups.is_legal(self) -> Bool {
  @home.size == @away.size
    and is_distinct(@home)
    and is_distinct(@away)
    and @home.is_sorted()
    and @away.is_sorted()
}

pub spec fn Lineups.of(self, team: Team) -> [Text] {
  match team {
    :home => @home
    :away => @away
  }
}

// These are the lineups that R8 gives after the move.
pub spec fn Lineups.follow(self, before: Lineups, move: Move) -> Bool {
  every team: Team {
    @of(team).size == before.of(team).size and every name: Text {
      @of(team).has(name)
        == if team == rules.team_of(move) and rules.takes_effect(before.of(team), move) {
          match move {
            :substitution(substitution) => name == substitution.entering
              or (name != substitution.leaving and before.of(team).has(name))
            :floor_check(check) => check.players.has(name)
          }
        } else {
          before.of(team).has(name)
        }
    }
  }
}

pub fn Lineups.new(home: [Text], away: [Text]) -> Lineups {
  claim if is_distinct(home) and is_distinct(away) and home.size == away.size { result.is_legal() }
  claim is_permutation(result.home, home) and is_permutation(result.away, away)

  Lineups { home: Frozen.of(home.sorted()), away: Frozen.of(away.sorted()) }
}

pub fn Lineups.names(self, team: Team) -> read List<Text> {
  match team {
    :home => @home
    :away => @away
  }
}

pub fn Lineups.has(self, team: Team, player: Text) -> Bool {
  claim result == @of(team).has(player)

  match team {
    :home => @home.has(player)
    :away => @away.has(player)
  }
}

pub fn Lineups.judge(self, move: Move) -> Verdict {
  claim (result == :allowed) == rules.takes_effect(@of(rules.team_of(move)), move)

  match move {
    :substitution(substitution) =>
      substitute(@names(substitution.team), substitution.leaving, substitution.entering).0
    :floor_check(check) => judge_check(@names(check.team), check.players)
  }
}

pub fn Lineups.after(self, move: Move) -> Lineups {
  claim result.follow(self, move)
  claim if @is_legal() { result.is_legal() }

  match move.team() {
    :home => Lineups { home: lineup_after(@home, move), away: @away }
    :away => Lineups { home: @home, away: lineup_after(@away, move) }
  }
}

test "lineups are equal if they have the same players" {
  substitution = Substitution { team: :home, leaving: "a", entering: "c" }
  substituted = Lineups(["a", "b"], ["a", "y"]).after(:substitution(substitution))
  expect substituted == Lineups(["b", "c"], ["y", "a"])
}
