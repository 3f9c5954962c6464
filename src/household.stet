// How groups, and reviewers' decisions about them, become households.
import json { Json }
import ./grouping { Doubt }

// Where grouping put an entry. Its group and its payer are each named after their first entry.
pub data Match { group: Text, payer: Text }

// A doubtful group.
pub data Review { doubt: Doubt, decision: Decision? = none }

pub type Verdict = one_household | separate
pub Verdict is Json

// Under `separate`, each payer is a household, except those that `joins` gives an earlier payer.
pub data Decision { verdict: Verdict, joins: Map<Text, Text>, reason: Text, reviewer_id: Text }

// Makes each list of payers one household. Returns none if a payer is in two of the lists.
pub fn joins_for(together: [List<Text>]) -> Map<Text, Text>? {
  claim (result is not none) == are_apart(together)

  // Each list goes to its own first payer, so no two lists are merged and none is split.
  claim if result is some(made) {
    every payers in together {
      every payer in payers {
        made.get(payer) is some(first) and payers.has(first) and first == payers.min()
      }
    }
  }

  // Nobody is joined whom the reviewer didn't list.
  claim if result is some(made) {
    every payer, _ in made {
      any payers in together { payers.has(payer) }
    }
  }

  var joins = Map<Text, Text>()
  for at, payers in together {
    invariant every i in 0..at {
      every payer in together[i] {
        joins.get(payer) is some(first) and together[i].has(first) and first == together[i].min()
      }
    }

    invariant every payer, _ in joins {
      any i in 0..at { together[i].has(payer) }
    }

    first = payers.min() else continue
    if payers.any(payer => joins.has(payer)) { return none }
    for payer in payers { joins[payer] = first }
  }

  joins
}

spec fn are_apart(lists: [List<Text>]) -> Bool {
  every j in 0..lists.size {
    every i in 0..j {
      every payer in lists[j] { not lists[i].has(payer) }
    }
  }
}

// A household is named after its first entry. Returns none while the group waits for a reviewer.
pub fn household_of(found: Match, review: read Review?) -> Text? {
  // A doubtful group is never merged or split until a reviewer has decided.
  claim (result is none) == (review is some(doubtful) and doubtful.decision is none)
  claim if review is none { result == found.group }

  // A decision gives just what the reviewer asked for.
  claim if review?.decision is some(made) {
    if made.verdict is :one_household {
      result == found.group
    } else if made.joins.get(found.payer) is some(first) {
      result == first
    } else {
      result == found.payer
    }
  }

  doubtful = review else return found.group
  decision = try doubtful.decision
  match decision.verdict {
    :one_household => found.group
    :separate => decision.joins.get(found.payer) else found.payer
  }
}

// In a group that's separated, two entries share a household just when they have one payer, or the
// reviewer put their payers in one list.
pub proof fn separates_as_listed(together: [List<Text>], review: Review, a: Match, b: Match) {
  require review.decision is some(made)
    and made.verdict is :separate
    and joins_for(together) == made.joins

  claim (household_of(a, review) == household_of(b, review))
    == (a.payer == b.payer
      or any payers in together { payers.has(a.payer) and payers.has(b.payer) })
}
