// What removing options does to the rules that name them, which she might not notice.
import ./kit { Kit, Rule }

// A rule is `narrowed` if it has lost an option, but still has one in each condition.
pub data Losses { removed: List<Rule>, narrowed: List<Rule> }

// This is none only if every option that the rules named is still in the edited kit.
pub fn losses(rules: [Rule], edited: Kit) -> Losses? {
  claim (result is none) == every rule in rules {
    every condition in rule.conditions {
      every id in condition { edited.has(id) }
    }
  }

  hit = rules.filter(rule => rule.conditions.any(ids => ids.any(id => not edited.has(id))))
  if hit.is_empty() { return none }
  Losses {
    removed: hit.filter(rule => not survives(rule, edited)),
    narrowed: hit.filter(rule => survives(rule, edited)),
  }
}

fn survives(rule: Rule, edited: Kit) -> Bool {
  rule.conditions.all(ids => ids.any(id => edited.has(id)))
}
