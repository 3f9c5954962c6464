// The rules that every change has to follow, whichever route or job makes it. A change that breaks
// one saves nothing. They come in the order in which a sale meets them.
part of state

pub State is saved_state.Stored {
  keeps_members = true
  keeps_jobs = true

  fn rules(before: State, after: State, edit tx: Tx) {
    // A new table won't compile until it's listed here.
    State {
      sales: _,
      warehouses: _,
      stocks: _,
      entries: _,
      matches: _,
      reviews: _,
      memberships: _,
      places: _,
      offers: _,
      deliveries: _,
    } = after

    // These are proved of every route and job, and also checked on every change.
    kept_terms = tx.keeps_rule("a sale's terms and seed are fixed", terms_are_fixed(before, after))
    proved require kept_terms

    kept_seal = tx.keeps_rule(
      "only its shopper changes an entry, before closing",
      entries_are_sealed(before, after, tx),
    )
    proved require kept_seal

    kept_postcodes = tx.keeps_rule(
      "an entry's postcode has the length that its sale gives",
      postcodes_fit(before, after, tx),
    )
    proved require kept_postcodes

    kept_names =
      tx.keeps_rule("an entry has a name to link it by", entries_are_named(before, after, tx))
    proved require kept_names

    kept_doubts = tx.keeps_rule(
      "only an impartial reviewer settles a doubt",
      doubts_wait_for_reviewers(before, after, tx),
    )
    proved require kept_doubts

    kept_groups = tx.keeps_rule(
      "an entry's household is the one that its group or its reviewer gives",
      households_follow_groups(before, after),
    )
    proved require kept_groups

    kept_wants = tx.keeps_rule(
      "an offer is for a ranked item, from a warehouse that delivers",
      offers_are_wanted(before, after),
    )
    proved require kept_wants

    kept_purchases = tx.keeps_rule(
      "a purchase is settled once, by an organizer",
      purchases_are_settled_once(before, after, tx),
    )
    proved require kept_purchases

    kept_stock =
      tx.keeps_rule("stock counts every offer and purchase", stock_adds_up(before, after))
    proved require kept_stock

    kept_units = tx.keeps_rule(
      "units change only by an organizer's correction, or a write-off",
      units_are_accounted_for(before, after, tx),
    )
    proved require kept_units

    kept_addresses = tx.keeps_rule(
      "only an organizer corrects an address, while its offer is open or purchased",
      addresses_are_corrected_in_time(before, after, tx),
    )
    proved require kept_addresses

    kept_deliveries = tx.keeps_rule(
      "a corrected address is its shopper's, and can be delivered to",
      corrected_addresses_fit(before, after, tx),
    )
    proved require kept_deliveries

    // These are checked on every change, but not proved. Most rest on what a job read earlier.
    tx.guard_rule("a sale goes through its phases in order", phases_are_in_order(before, after))
    tx.guard_rule("a phase ends only when its work is complete", phases_are_complete(before, after))
    tx.guard_rule("groups change only before they're frozen", groups_stay_frozen(before, after))
    tx.guard_rule(
      "an entry is in its payer's group",
      entries_are_grouped_with_payers(before, after),
    )
    tx.guard_rule("an entry joins one household", entries_join_one_household(before, after))
    tx.guard_rule(
      "a position goes to a household, for good",
      positions_go_to_households(before, after),
    )
    tx.guard_rule("the line has no gaps, and follows the seed", line_follows_seed(before, after))
    tx.guard_rule(
      "an offer is answered once, in time, by its shopper",
      offers_are_answered_once(before, after, tx),
    )

    // This is proved, but not checked, since that would search the whole line for each offer.
    if not tx.skips_proof {
      proved require if before.is_fair() { after.is_fair() }
    }
  }
}

// ## Sales

fn terms_are_fixed(before: State, after: State) -> Bool {
  after.sales.all_changes(before.sales, (_, was, now) => {
    now is some(sale)
      and (was is none or (was is some(earlier) and sale.has_terms_and_seed_of(earlier)))
  })
    and after.warehouses.all_old_rows(before.warehouses, _ => false)
    and after.stocks.all_changes(before.stocks, (key, was, now) => {
      if was is none { not before.sales.has(key.0) } else { now is not none }
    })
}

fn phases_are_in_order(before: State, after: State) -> Bool {
  after.sales.all_changes(before.sales, (_, was, now) => match (was, now) {
    (none, some(sale)) => sale.phase is :open
    (some(earlier), some(sale)) => 0 <= Int(sale.phase) - Int(earlier.phase) <= 1
      or (earlier.phase is :finished and sale.phase is :offering)
    (_, none) => false
  })
}

fn phases_are_complete(before: State, after: State) -> Bool {
  after.sales.all_changes(before.sales, (id, was, now) => {
    now is some(sale) and (was?.phase == sale.phase or after.is_ready_for(id, sale.phase))
  })
}

fn State.is_ready_for(self, sale_id: Str, phase: Phase) -> Bool {
  match phase {
    :open | :grouping | :drawing => true
    :review => @matches.count_under(sale_id) == @entries.count_under(sale_id)
    :freezing => @undecided_count(sale_id) == 0
    :frozen => @memberships.count_under(sale_id) == @entries.count_under(sale_id)
    :offering => @places.count_under(sale_id) == @household_count(sale_id)
    :finished => @next_expiry(sale_id) is none
  }
}

// ## Entries

// This doesn't call `takes_entries`, as the routes do, or a mistake there would be in the rule too.
fn entries_are_sealed(before: State, after: State, tx: Tx) -> Bool {
  after.entries.all_changes(before.entries, ((sale_id, _), was, now) => {
    before.sales.get(sale_id) is some(sale)
      and sale.phase is :open
      and tx.now < sale.terms.closes_at
      and (was?.owner else tx.user_id) == tx.user_id
      and (now?.owner else tx.user_id) == tx.user_id
  })
}

// A sale's terms are fixed before it has any entries, so only the entries that change need a look.
fn postcodes_fit(before: State, after: State, tx: Tx) -> Bool {
  after.entries.all_changes(before.entries, ((sale_id, _), _, now) => {
    stored = now else return true
    length = after.sales.get(sale_id)?.terms.postcode_length else return true
    access.writer_for(tx).read(stored) is some(entry) and postcode_length(entry.delivery) == length
  })
}

// This counts for itself, or a mistake in `check_postcode` would be in the rules too.
fn postcode_length(delivery: Delivery) -> Int {
  delivery.postcode.bytes.count(b => b.is_letter() or b.is_digit())
}

// An earlier release's entries may have no name.
fn entries_are_named(before: State, after: State, tx: Tx) -> Bool {
  after.entries.all_changes(before.entries, (_, _, now) => {
    stored = now else return true
    access.writer_for(tx).read(stored) is some(entry) and is_named(entry.delivery)
  })
}

// This is what `no_street_parts_a_shopper` needs. It doesn't call `has_name`, as the routes do.
fn is_named(delivery: Delivery) -> Bool { not names.name_of(delivery.recipient).full.is_empty() }

// ## Groups and households

fn groups_stay_frozen(before: State, after: State) -> Bool {
  after.matches.all_changes(before.matches, (key, _, _) => before.is_in(key.0, :grouping))
    and after.reviews.all_changes(before.reviews, (key, _, _) => {
      before.is_in(key.0, :grouping) or before.is_in(key.0, :review)
    })
    and after.memberships.all_changes(before.memberships, (key, _, _) => {
      before.is_in(key.0, :freezing)
    })
}

// A match is for a real entry, so the count in `is_ready_for` shows that every entry has one.
fn entries_are_grouped_with_payers(before: State, after: State) -> Bool {
  after.matches.all_changes(before.matches, (key, _, now) => {
    after.entries.has(key)
      and now is some(found)
      and after.matches.get((key.0, found.payer)) == found
      and after.matches.get((key.0, found.group))?.group == found.group
  })
}

// A group with no review counts as confirmed, so removing one would merge a hostel.
fn doubts_wait_for_reviewers(before: State, after: State, tx: Tx) -> Bool {
  after.reviews.all_changes(before.reviews, (key, _, now) => {
    review = now else return before.is_in(key.0, :grouping)
    decision = review.decision else return true
    decision.reviewer_id == tx.user_id and access.may_decide(before, tx, key.0, key.1)
  })
}

// This doesn't call `household_of`, or a mistake there would be in the rule too.
fn households_follow_groups(before: State, after: State) -> Bool {
  after.memberships.all_changes(before.memberships, (key, _, now) => {
    found = after.matches.get(key) else return false
    is_as_decided = after.reviews.read((key.0, found.group), review => {
      review.decision is some(decision) and match decision.verdict {
        :one_household => now == found.group
        :separate => now == (decision.joins.get(found.payer) else found.payer)
      }
    })

    is_as_decided else (now == found.group)
  })
}

// A membership is saved once, for a real entry, and names a household whose first entry is in it.
// Whatever a decision says, no payer is split and no household takes in two groups.
fn entries_join_one_household(before: State, after: State) -> Bool {
  after.memberships.all_changes(before.memberships, (key, was, now) => {
    was is none
      and after.entries.has(key)
      and now is some(first)
      and after.memberships.get((key.0, first)) == first
      and after.matches.get(key) is some(found)
      and after.memberships.get((key.0, found.payer)) == first
      and after.matches.get((key.0, first))?.group == found.group
  })
}

// ## The line

// With the unique index and the count in `is_ready_for`, this gives each household one position.
fn positions_go_to_households(before: State, after: State) -> Bool {
  after.places.all_changes(before.places, ((sale_id, _), was, now) => {
    was is none
      and before.is_in(sale_id, :drawing)
      and now is some(household_id)
      and before.memberships.get((sale_id, household_id)) == household_id
  })
}

fn line_follows_seed(before: State, after: State) -> Bool {
  after.places.all_changes(before.places, ((sale_id, position), _, now) => {
    if position <= 1 { return position == 1 }
    after.places.get((sale_id, position - 1)) is some(ahead)
      and now is some(behind)
      and before.sales.get(sale_id)?.revealed_seed() is some(seed)
      and lottery.ticket(seed, ahead) <= lottery.ticket(seed, behind)
  })
}

// ## Offers and purchases

fn offers_are_wanted(before: State, after: State) -> Bool {
  claim if adds_only_wanted_offers(before, after) { result }

  after.offers.all_changes(before.offers, ((sale_id, household_id), was, now) => {
    offer = now else return true
    was?.stock == offer.stock
      or (offer.stock.0 == sale_id and is_wanted(before, household_id, offer.stock))
  })
}

fn is_wanted(state: State, household_id: Str, key: StockKey) -> Bool {
  claim result == state.is_eligible(household_id, key)

  (sale_id, _, item) = key
  first = access.closed_entry(state, sale_id, household_id)
  first.ranking.any(ranked => ranked == item) and state.delivers(key, first.delivery)
}

fn State.delivers(self, key: StockKey, delivery: Delivery) -> Bool {
  postcode = delivery.postcode_key()
  @warehouses.read(key.0, warehouses => {
    warehouses.any(each => each.id == key.1 and each.reaches(postcode))
  }) == true
}

// An offer begins open, for a household, while its sale is offering. It keeps its stock and its
// deadline, and is never removed.
fn offers_are_answered_once(before: State, after: State, tx: Tx) -> Bool {
  after.offers.all_changes(before.offers, (key, was, now) => match (was, now) {
    (none, some(offer)) => offer.status is :open
      and offer.stock.0 == key.0
      and before.is_in(key.0, :offering)
      and before.memberships.get(key) == key.1
    (some(earlier), some(offer)) => offer.stock == earlier.stock
      and offer.expires_at == earlier.expires_at
      and match offer.status {
        :open => earlier.status is :open
        :lapsed => earlier.status is :open and tx.now >= offer.expires_at
        :purchased | :declined => earlier.status is :open
          and tx.now < offer.expires_at
          and before.entries.get(key)?.owner == tx.user_id
        :shipped | :canceled(_) => earlier.status is :purchased
      }
    (_, none) => false
  })
}

// A purchase can only be settled, and nothing else can be. After that it never changes.
fn purchases_are_settled_once(before: State, after: State, tx: Tx) -> Bool {
  claim if keeps_purchases(before, after) { result }

  after.offers.all_changes(before.offers, (_, was, now) => match (was?.status, now?.status) {
    (some(:purchased), some(:shipped | :canceled(_))) =>
      access.is_for_organizer(tx) and now?.stock == was?.stock
    (some(:purchased | :shipped | :canceled(_)), _) | (_, some(:shipped | :canceled(_))) => false
    else => true
  })
}

// ## Stock

// A Stock can't have more held and sold than its units, so this keeps the offers within them too.
fn stock_adds_up(before: State, after: State) -> Bool {
  claim if keeps_counts(before, after) { result }

  after.offers.totals_match(
    before.offers,
    key: offer => offer.stock,
    amount: offer => if offer.status is :open { 1 } else { 0 },
    totals: after.stocks,
    totals_before: before.stocks,
    total: row => row.held,
  )
    and after.offers.totals_match(
      before.offers,
      key: offer => offer.stock,
      amount: offer => if offer.status is :purchased | :shipped { 1 } else { 0 },
      totals: after.stocks,
      totals_before: before.stocks,
      total: row => row.sold,
    )
}

// A correction of stock is an organizer's change that touches no offer. So one that settles a
// purchase can't pass for it, and has to take off exactly the units that it writes off.
fn units_are_accounted_for(before: State, after: State, tx: Tx) -> Bool {
  if after.offers.all_changes(before.offers, (_, _, _) => false) {
    return after.stocks.all_changes(before.stocks, (_, was, now) => {
      was is none or now?.units == was?.units or access.is_for_organizer(tx)
    })
  }

  after.offers.totals_match(
    before.offers,
    key: offer => offer.stock,
    amount: offer => if offer.status is :canceled(made) and not made.restock { -1 } else { 0 },
    totals: after.stocks,
    totals_before: before.stocks,
    total: row => row.units,
  )
}

// ## Corrected addresses

// Entries are sealed by then, so this is the only way to change where a purchase goes. Removing a
// corrected address would be another. This doesn't call `can_be_answered`, as the route does.
fn addresses_are_corrected_in_time(before: State, after: State, tx: Tx) -> Bool {
  after.deliveries.all_changes(before.deliveries, (key, _, now) => {
    access.is_for_organizer(tx)
      and now is not none
      and before.offers.get(key) is some(offer)
      and (offer.status is :purchased or (offer.status is :open and tx.now < offer.expires_at))
  })
}

// A corrected address has to pass what an entry would, at the warehouse that its offer already has.
fn corrected_addresses_fit(before: State, after: State, tx: Tx) -> Bool {
  after.deliveries.all_changes(before.deliveries, (key, _, now) => {
    stored = now else return true
    delivery = access.delivery_seen_by(tx, stored) else return false
    offer = after.offers.get(key) else return false
    length = after.sales.get(key.0)?.terms.postcode_length
    after.entries.get(key)?.owner == stored.owner
      and is_named(delivery)
      and (length is none or length == postcode_length(delivery))
      and after.delivers(offer.stock, delivery)
  })
}
