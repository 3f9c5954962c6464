// How groups, and reviewers' decisions about them, become households.
import json { Json }
import ./grouping { Doubt }

// Where grouping put an entry. Its group and its payer are each named after their first entry.
pub data Match { group: Text, payer: Text }

// A doubtful group.
pub data Review { doubt: Doubt, decision: Decision? = none }

pub type Verdict = one_household | separate
pub Verdict is Json

// Under `separate`, each payer is a household, except those that `joins` gives an earlier payer.
pub data Decision { verdict: Verdict, joins: Map<Text, Text>, reason: Text, reviewer_id: Text }

// Makes each list of payers one household. Returns none if a payer is in two of the lists.
pub fn joins_for(together: [List<Text>]) -> Map<Text, Text>? {
  var joins = Map<Text, Text>()
  for payers in together {
    first = payers.min() else continue
    if payers.any(payer => joins.has(payer)) { return none }
    for payer in payers { joins[payer] = first }
  }

  joins
}

// A household is named after its first entry. Returns none while the group waits for a reviewer.
pub fn household_of(found: Match, review: read Review?) -> Text? {
  // A doubtful group is never merged or split until a reviewer has decided.
  claim (result is none) == (review is some(doubtful) and doubtful.decision is none)
  claim if review is none { result == found.group }

  doubtful = review else return found.group
  decision = try doubtful.decision
  match decision.verdict {
    :one_household => found.group
    :separate => decision.joins.get(found.payer) else found.payer
  }
}
