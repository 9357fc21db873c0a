// Who is on the floor, and the rule for substitutions (R8).

pub type Verdict = allowed | refused

pub spec fn is_distinct(names: [Text]) -> Bool {
  every i in 0..names.size {
    every j in 0..i { names[i] != names[j] }
  }
}

pub fn substitute(lineup: [Text], leaving: Text, entering: Text) -> (Verdict, List<Text>) {
  // P2
  claim (result.0 == :allowed) == (lineup.has(leaving) and not lineup.has(entering))
  claim if result.0 == :refused { result.1 == lineup }
  claim if result.0 == :allowed {
    every i, name in lineup {
      result.1[i] == if name == leaving { entering } else { name }
    }
  }

  // A team never gains or loses a place on the floor, and nobody takes up two.
  claim result.1.size == lineup.size
  claim if is_distinct(lineup) { is_distinct(result.1) }

  if not lineup.has(leaving) or lineup.has(entering) { return (:refused, copy lineup) }
  (:allowed, lineup.map(name => if name == leaving { entering } else { name }))
}

test substitute {
  ["a", "b"], "a", "c" => (:allowed, ["c", "b"])
  ["a", "b"], "z", "c" => (:refused, ["a", "b"])
  ["a", "b"], "a", "b" => (:refused, ["a", "b"])
  ["a", "b"], "a", "a" => (:refused, ["a", "b"])
  ["a", "b"], "A", "c" => (:refused, ["a", "b"])
}
