fn decided(verdict: Verdict, together: List<List<Text>>) -> Review {
  joins = joins_for(together) else panic("the lists overlap")
  Review {
    doubt: :shared_building,
    decision: Decision { verdict, joins, reason: "", reviewer_id: "" },
  }
}

fn households(review: Review) -> List<Text> {
  ["a", "b", "c", "d"].map(payer => household_of(Match { group: "a", payer }, review) else "?")
}

expect households(Review { doubt: :shared_building }) == ["?", "?", "?", "?"]
expect households(decided(:one_household, [])) == ["a", "a", "a", "a"]
expect households(decided(:separate, [])) == ["a", "b", "c", "d"]
expect households(decided(:separate, [["d", "b", "d"], []])) == ["a", "b", "c", "b"]
expect joins_for([["a", "b"], ["b", "c"]]) is none
