// What removing options does to the rules that name them, which she might not notice.
import ./kit { Kit, Rule, has_option }
import ./ruling { is_whole }

// A rule is `narrowed` if it has lost an option, but still has one in each condition.
pub data Losses { removed: List<Rule>, narrowed: List<Rule> }

// This is none only if no rule has lost an option. Kit claims that the rules are then unchanged.
pub fn losses(rules: [Rule], edited: Kit) -> Losses? {
  claim (result is none) == every rule in rules { is_whole(rule, edited.settings) }

  hit = rules.filter(rule => {
    not survives(rule, edited)
      or rule.conditions.any(ids => ids.any(id => not has_option(edited.settings, id)))
  })

  if hit.is_empty() { return none }
  Losses {
    removed: hit.filter(rule => not survives(rule, edited)),
    narrowed: hit.filter(rule => survives(rule, edited)),
  }
}

fn survives(rule: Rule, edited: Kit) -> Bool {
  rule.conditions.all(ids => ids.any(id => has_option(edited.settings, id)))
}
