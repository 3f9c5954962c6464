// The routes by which reviewers decide doubtful groups.
import error
import json { Json }
import server/http { Request, Response, Staff }
import server/verbs { Verbs }
import ./access
import ./delivery { Delivery }
import ./grouping { Doubt }
import ./household { Decision, Review, Verdict }
import ./paging { Listing, Wanted }
import ./reason { Reason }
import ./state { State, database }

pub fn add_routes(edit router: http.Router<Text>) {
  router.read("GET /sales/:sale_id/reviews", list)
  router.read("GET /sales/:sale_id/reviews/:group_id/entries", list_entries)
  router.with(http.Options { max_body: 1 << 20 }, group => {
    group.write("PUT /sales/:sale_id/reviews/:group_id", decide)
  })
}

data DecisionView { verdict: Verdict, reason: Text, reviewer_id: Text }
data ReviewView is Json { id: Text, doubt: Doubt, entries: Int, decision: DecisionView? }

fn view(state: State, sale_id: Str, group_id: Str, review: Review) -> ReviewView {
  ReviewView {
    id: group_id,
    doubt: review.doubt,
    entries: state.matches.count_by(it => it.group, (sale_id, group_id)),
    decision: review.decision.map(made => {
      DecisionView { verdict: made.verdict, reason: made.reason, reviewer_id: made.reviewer_id }
    }),
  }
}

// The groups that are still undecided come first.
fn list(_: Staff<Text>, request: Request, sale_id: Str, wanted: Wanted) -> Listing<ReviewView> {
  database.read(request, state => {
    state.check_has_reached(sale_id, :review)
    rows = state.reviews.all_by(it => it.is_decided).under(sale_id)
    paging.listing(rows.page(wanted.from, wanted.limit, ((_, group_id), review) => {
      view(state, sale_id, group_id, review)
    }))
  })
}

// A reviewer sees which entries have the same payer, but not the payment references or rankings.
data EntryView is Json { id: Text, delivery: Delivery, payer: Text, household: Text? }

fn list_entries(
  _: Staff<Text>,
  request: Request,
  sale_id: Str,
  group_id: Str,
  wanted: Wanted,
) -> Listing<EntryView> {
  database.read(request, state => {
    state.check_has_reached(sale_id, :review)
    review = error.found(state.reviews.get((sale_id, group_id)))
    rows = state.matches.all_with_key(it => it.group, (sale_id, group_id))
    paging.listing(rows.page(wanted.from, wanted.limit, ((_, id), found) => EntryView {
      id,
      delivery: access.closed_entry(state, sale_id, id).delivery,
      payer: found.payer,
      household: household.household_of(found, review),
    }))
  })
}

// `together` has lists of entries' ids, and each list is one household.
data NewDecision is Json { verdict: Verdict, together: List<List<Text>> = [], reason: Reason }

// A decision can be replaced until the groups are frozen.
fn decide(
  reviewer: Staff<Text>,
  request: Request,
  sale_id: Str,
  group_id: Str,
  new: NewDecision,
) -> Response {
  if new.verdict is :one_household and not new.together.is_empty() {
    fail error.bad_request("`together` only goes with `separate`", code: "contradictory")
  }

  database.write(request, reviewer, (state, tx) => {
    state.check_is_in(sale_id, :review)
    var review = error.found(state.reviews.get((sale_id, group_id)))
    access.check_may_decide(state, tx, sale_id, group_id)

    var together = List<List<Text>>()
    for ids in new.together { together.push(payers_of(state, sale_id, group_id, ids)) }
    joins = household.joins_for(together)
      else fail error.bad_request("one payer can't be in two households", code: "contradictory")

    review.decision = Decision {
      verdict: new.verdict,
      joins,
      reason: new.reason,
      reviewer_id: tx.user_id,
    }

    state.reviews.put((sale_id, group_id), review)
    http.json_of(200, view(state, sale_id, group_id, review))
  })
}

fn payers_of(state: State, sale_id: Str, group_id: Str, entry_ids: [Text]) -> List<Text> {
  var payers = List<Text>()
  for id in entry_ids {
    if state.matches.get((sale_id, id)) is some(found) and found.group == group_id {
      payers.push(found.payer)
    } else {
      fail error.bad_request(
        "`together` has an entry that isn't in this group",
        code: "not_in_group",
      )
    }
  }

  payers
}
