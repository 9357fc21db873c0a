// Who is on the floor, and the rule for substitutions (R8).
import ./game { Substitution, Team }
import ./rules

pub type Verdict = allowed | refused

pub spec fn is_distinct(names: [Text]) -> Bool {
  every i in 0..names.size {
    every j in 0..i { names[i] != names[j] }
  }
}

pub fn substitute(lineup: [Text], leaving: Text, entering: Text) -> (Verdict, List<Text>) {
  // P2
  claim (result.0 == :allowed) == (lineup.has(leaving) and not lineup.has(entering))
  claim if result.0 == :refused { result.1 == lineup }
  claim if result.0 == :allowed {
    every i, name in lineup {
      result.1[i] == if name == leaving { entering } else { name }
    }
  }

  // A team never gains or loses a place on the floor, and nobody takes up two.
  claim result.1.size == lineup.size
  claim if is_distinct(lineup) { is_distinct(result.1) }

  if not lineup.has(leaving) or lineup.has(entering) { return (:refused, copy lineup) }
  (:allowed, lineup.map(name => if name == leaving { entering } else { name }))
}

test substitute {
  ["a", "b"], "a", "c" => (:allowed, ["c", "b"])
  ["a", "b"], "z", "c" => (:refused, ["a", "b"])
  ["a", "b"], "a", "b" => (:refused, ["a", "b"])
  ["a", "b"], "a", "a" => (:refused, ["a", "b"])
  ["a", "b"], "A", "c" => (:refused, ["a", "b"])
}

// Both teams' players on the floor. The names are sorted, so that the same players compare equal
// however they came on.
pub type Lineups { pub readonly home: List<Text>, pub readonly away: List<Text> }

// Both teams have as many names, sorted, and none twice.
pub spec fn Lineups.is_legal(self) -> Bool {
  @home.size == @away.size
    and is_distinct(@home)
    and is_distinct(@away)
    and @home.is_sorted()
    and @away.is_sorted()
}

pub spec fn Lineups.of(self, team: Team) -> [Text] {
  match team {
    :home => @home
    :away => @away
  }
}

// These are the lineups that R8 gives after the substitution.
pub spec fn Lineups.follow(self, before: Lineups, sub: Substitution) -> Bool {
  every team: Team {
    every name: Text {
      @of(team).has(name)
        == if team == sub.team and rules.takes_effect(before.of(team), sub) {
          name == sub.entering or (name != sub.leaving and before.of(team).has(name))
        } else {
          before.of(team).has(name)
        }
    }
  }
}

pub fn Lineups.new(home: [Text], away: [Text]) -> Lineups {
  claim if is_distinct(home) and is_distinct(away) and home.size == away.size { result.is_legal() }
  claim is_permutation(result.home, home) and is_permutation(result.away, away)

  Lineups { home: home.sorted(), away: away.sorted() }
}

pub fn Lineups.has(self, team: Team, player: Text) -> Bool {
  claim result == @of(team).has(player)

  match team {
    :home => @home.has(player)
    :away => @away.has(player)
  }
}

pub fn Lineups.after(self, sub: Substitution) -> Lineups {
  claim result.follow(self, sub)
  claim if @is_legal() { result.is_legal() }

  match sub.team {
    :home => Lineups(substitute(@home, sub.leaving, sub.entering).1, @away)
    :away => Lineups(@home, substitute(@away, sub.leaving, sub.entering).1)
  }
}

test "lineups are equal if they have the same players" {
  swapped =
    Lineups(["a", "b"], ["a", "y"]).after(Substitution { team: :home, leaving: "a", entering: "c" })
  expect swapped == Lineups(["b", "c"], ["y", "a"])
}
