// These break each rule on purpose. The routes never do, so nothing else would notice if a rule
// were weakened or removed.
import ./household { Decision, Verdict }
import ./offer { Cancellation }
import ./sale { PostcodeLength, Terms }

const closing: Moment = Moment.epoch() + 1h
const expiry: Moment = closing + 1h
const consoles: StockKey = ("s", "hub", "console")
const far_consoles: StockKey = ("s", "far", "console")  // This warehouse delivers to no entry.
const phones: StockKey = ("s", "hub", "phone")          // No entry ranks these.

fn entry_of(owner: Str, postcode: Str = "1", recipient: Str = "A") -> Private<Entry> {
  delivery = Delivery { recipient, street: "B", town: "C", postcode }
  Private(owner, Entry { ranking: ["console"], delivery, payment: "one-card" })
}

// A sale of two consoles, with the work of each phase before `phase` done. Entries a and b are one
// household, and c is another. Once it's offering, a has an offer.
fn sale_in(phase: Phase) -> State {
  var state = State {}
  state.sales.insert("s", Sale(Terms { title: "Sale", closes_at: closing, offer_seconds: 60 }))
  state.move_on("s", phase)
  state.warehouses.insert("s", [
    Warehouse { id: "far", delivers_to: ["2"] },
    Warehouse { id: "hub", delivers_to: ["2", "1"] },
  ])

  for key in [consoles, far_consoles, phones] { state.stocks.insert(key, Stock { units: 2 }) }
  sale = state.sale("s")
  for (id, first) in [("a", "a"), ("b", "a"), ("c", "c")] {
    state.entries.insert(("s", id), entry_of(id))
    if sale.has_reached(:review) {
      state.matches.insert(("s", id), Match { group: first, payer: first })
    }

    if sale.has_reached(:frozen) { state.memberships.insert(("s", id), first) }
  }

  if sale.has_reached(:offering) {
    state.places.insert(("s", 1), "a")
    state.places.insert(("s", 2), "c")
    state.make_offer("a", consoles, expiry)
  }

  state
}

fn allows(phase: Phase, change: fn(edit State), by: Str = "", now: Moment = closing) -> Bool {
  sale_in(phase).allows(change, by, now)
}

fn State.allows(
  self,
  change: fn(edit State),
  by: Str = "",
  now: Moment = closing,
  role: Int = access.shopper_role,
) -> Bool {
  var after = copy self, tx = saved_state.fake_tx(by, now, role)
  change(edit after)
  saved_state.run_rules(self, after, edit tx)
  tx.broken_rule is none
}

test "a sale's seed and items can't be changed" {
  expect not allows(:open, state => state.sales.put("s", Sale(state.sale("s").terms)))
  expect not allows(:open, state => state.stocks.put(("s", "hub", "pony"), Stock { units: 1 }))
}

test "only an organizer corrects a stock's units, and nobody adds or removes a stock" {
  role = each(access.shopper_role, access.reviewer_role, access.organizer_role)
  open = sale_in(:open)
  expect open.allows(state => state.stocks.put(consoles, Stock { units: 3 }), role: role)
    == (role == access.organizer_role)
  expect not open.allows(state => state.stocks.remove(consoles), role: role)
  expect not open.allows(
    state => state.stocks.put(("s", "hub", "pony"), Stock { units: 1 }),
    role: role,
  )
}

test "a sale can't skip a phase, or go back but to offer again" {
  expect allows(:frozen, state => state.move_on("s", :drawing))
  expect not allows(:review, state => state.move_on("s", :drawing))
  expect not allows(:frozen, state => state.move_on("s", :review))
  expect not allows(:offering, state => state.move_on("s", :drawing))

  phase = each(Phase.all)
  expect allows(:finished, state => state.move_on("s", phase)) == (phase is :offering | :finished)
}

test "a phase can't end with its work undone" {
  expect not allows(:grouping, state => state.move_on("s", :review))
  expect not allows(:freezing, state => state.move_on("s", :frozen))
  expect not allows(:drawing, state => state.move_on("s", :offering))
  expect not allows(:offering, state => state.move_on("s", :finished))
  expect not allows(:review, state => {
    state.reviews.put(("s", "a"), Review { doubt: :shared_building })
    state.move_on("s", :freezing)
  })
}

test "only its shopper changes an entry, before closing" {
  early = Moment.epoch()
  expect allows(:open, state => state.entries.remove(("s", "a")), "a", early)
  expect not allows(:open, state => state.entries.remove(("s", "a")), "b", early)
  expect not allows(:open, state => state.entries.put(("s", "d"), entry_of("d")), "b", early)
  expect not allows(:open, state => state.entries.remove(("s", "a")), "a", closing)
  expect not allows(:review, state => state.entries.remove(("s", "a")), "a", early)
}

test "an entry's postcode has its sale's length, if the sale gives one" {
  (postcode, has_two) =
    each(("2", false), ("1-", false), ("1 A", true), ("12", true), ("123", false))
  length: PostcodeLength? = each(none, some(2))
  var open = sale_in(:open)
  open.sales.put("s", Sale(Terms { ..open.sale("s").terms, postcode_length: length }))

  id = each("a", "new")
  expect open.allows(
    state => state.entries.put(("s", id), entry_of(id, postcode)),
    id,
    Moment.epoch(),
  ) == (has_two or length is none)
}

test "an entry with no name can't be saved, but an earlier one can be mended or withdrawn" {
  var open = sale_in(:open)
  key: EntryKey = ("s", "a")
  early = Moment.epoch()
  nameless = entry_of("a", recipient: each("?", "Miss"))
  expect not open.allows(state => state.entries.put(key, nameless), "a", early)

  open.entries.put(key, nameless)
  expect open.allows(state => state.entries.put(key, entry_of("a")), "a", early)
  expect open.allows(state => state.entries.remove(key), "a", early)
}

test "no group changes once frozen" {
  phase = each(Phase.all)
  review = Review { doubt: :shared_building }
  expect allows(phase, state => state.reviews.put(("s", "a"), review))
    == (phase is :grouping | :review)
  expect allows(phase, state => state.matches.put(("s", "b"), Match { group: "b", payer: "b" }))
    == (phase is :grouping)
  expect allows(phase, state => state.memberships.put(("s", "c"), "c"))
    == (phase is :freezing or sale_in(phase).memberships.has(("s", "c")))
  expect not allows(phase, state => state.memberships.put(("s", "b"), "b"))
}

test "a match is for a real entry, in a real group that has its payer" {
  (id, group, payer, is_allowed) = each(
    ("b", "a", "a", true),
    ("b", "a", "b", true),
    ("b", "b", "a", false),
    ("b", "c", "b", false),
    ("z", "z", "z", false),
  )

  expect is_allowed == allows(:grouping, state => {
    state.matches.put(("s", "a"), Match { group: "a", payer: "a" })
    state.matches.put(("s", id), Match { group, payer })
  })
}

test "a household is made of real entries" {
  expect not allows(:freezing, state => state.memberships.put(("s", "z"), "z"))
  expect not allows(:freezing, state => state.memberships.put(("s", "b"), "a"))
}

// Whether a, b and c may be saved in these households, as in "aac".
fn State.allows_households(self, firsts: Str) -> Bool {
  @allows(
    state => for at, id in ["a", "b", "c"] { state.memberships.put(("s", id), firsts[at..at + 1]) }
  )
}

// Of all 27 ways to give the three entries households, those that the rules allow.
fn State.allowed_households(self) -> List<Text> {
  ids = ["a", "b", "c"]
  all = ids.flat_map(a => ids.flat_map(b => ids.map(c => "{a}{b}{c}")))
  all.filter(firsts => @allows_households(firsts))
}

test "a confirmed group is saved as one household, and takes in no other" {
  var state = sale_in(:freezing)
  expect state.allowed_households() == ["aac"]
  state.matches.put(("s", "b"), Match { group: "a", payer: "b" })
  expect state.allowed_households() == ["aac"]
}

fn decided(verdict: Verdict, joins: List<(Text, Text)> = [], by: Str = "rita") -> Review {
  decision = Decision { verdict, joins: Map.of_pairs(joins), reason: "I phoned", reviewer_id: by }
  Review { doubt: :shared_building, decision }
}

// All three entries are in one doubtful group, where a and b have the same payer.
fn hostel_in(phase: Phase, review: Review) -> State {
  var state = sale_in(phase)
  state.matches.put(("s", "c"), Match { group: "a", payer: "c" })
  state.reviews.put(("s", "a"), review)
  state
}

test "a doubtful group is saved only as its reviewer decided" {
  (review, allowed): (Review, List<Text>) = each(
    (Review { doubt: :shared_building }, []),
    (decided(:one_household), ["aaa"]),
    (decided(:separate), ["aac"]),
    (decided(:separate, [("a", "a"), ("c", "a")]), ["aaa"]),
  )

  expect hostel_in(:freezing, review).allowed_households() == allowed
}

test "a doubt is settled only by a reviewer from outside the group, in their own name" {
  waiting = hostel_in(:review, Review { doubt: :shared_building })
  (by, role, signed, is_allowed) = each(
    ("rita", access.reviewer_role, "rita", true),
    ("rita", access.shopper_role, "rita", false),
    ("rita", access.reviewer_role, "olga", false),
    ("c", access.organizer_role, "c", false),
  )

  review = decided(:one_household, by: signed)
  expect waiting.allows(state => state.reviews.put(("s", "a"), review), by, role: role)
    == is_allowed
  expect not waiting.allows(state => state.reviews.remove(("s", "a")), by, role: role)
}

test "no decision joins a payer to another group" {
  var state = sale_in(:freezing)
  state.reviews.put(("s", "c"), decided(:separate, [("c", "a")]))
  expect state.allowed_households() == []
}

test "one payer is never saved as two households, even if grouping parted its entries" {
  var state = sale_in(:freezing)
  state.matches.put(("s", "b"), Match { group: "b", payer: "a" })
  expect state.allowed_households() == []
}

test "a position goes only to a household, and stays with it" {
  expect allows(:drawing, state => state.places.put(("s", 1), "a"))
  expect not allows(:drawing, state => state.places.put(("s", 1), "b"))
  expect not allows(:frozen, state => state.places.put(("s", 1), "a"))
  expect not allows(:offering, state => state.places.remove(("s", 2)))
  expect sale_in(:offering).places.has_conflict(("s", 3), "a")
}

test "the line starts at 1, has no gaps, and is in the seed's order" {
  drawing = sale_in(:drawing)
  seed = drawing.sale("s").revealed_seed() else panic("the draw has begun")
  line = lottery.line_up(seed, ["a", "c"])
  positions = (each(0..4), each(0..4))
  if positions.0 == positions.1 { return }

  expect (positions == (1, 2)) == drawing.allows(state => {
    state.places.put(("s", positions.0), line[0])
    state.places.put(("s", positions.1), line[1])
  })
}

test "an offer needs a household and a unit of stock" {
  expect allows(:offering, state => state.make_offer("c", consoles, expiry))
  expect not allows(:offering, state => state.make_offer("b", consoles, expiry))
  expect not allows(:frozen, state => state.make_offer("c", consoles, expiry))
  expect not allows(:offering, state => {
    state.offers.put(("s", "c"), Offer { stock: consoles, expires_at: expiry })
  })

  expect not allows(:offering, state => state.stocks.put(consoles, Stock { units: 2 }))
  expect not allows(:offering, state => state.stocks.put(consoles, Stock {
    units: 2,
    held: 1,
    sold: 1,
  }))
}

test "an offer is for an item that was ranked, from a warehouse that delivers" {
  expect not allows(:offering, state => state.make_offer("c", each(phones, far_consoles), expiry))
}

test "an offer is answered in time by its shopper, and lapses only afterward" {
  status = each(Status.purchased, Status.declined)
  expect allows(:offering, state => state.end_offer(("s", "a"), status), "a")
  expect not allows(:offering, state => state.end_offer(("s", "a"), status), "b")
  expect not allows(:offering, state => state.end_offer(("s", "a"), status), "a", expiry)
  expect allows(:offering, state => state.end_offer(("s", "a"), :lapsed), now: expiry)
  expect not allows(:offering, state => state.end_offer(("s", "a"), :lapsed))
}

// Household a has bought its console.
fn sale_with_purchase() -> State {
  var state = sale_in(:offering)
  state.end_offer(("s", "a"), :purchased)
  state
}

fn canceled(restock: Bool) -> Status { :canceled(Cancellation { reason: "Unpaid", restock }) }

// Gives a's offer any status, with the counts to match, as no route would.
fn State.force_status(edit self, status: Status) {
  offer = Offer { stock: consoles, expires_at: expiry, status }
  @offers.put(("s", "a"), offer)
  @stocks.put(consoles, Stock {
    units: if status == canceled(false) { 1 } else { 2 },
    held: if status is :open { 1 } else { 0 },
    sold: if offer.is_sold() { 1 } else { 0 },
  })
}

test "only an organizer settles a purchase" {
  role = each(access.shopper_role, access.reviewer_role, access.organizer_role)
  status = each(Status.shipped, canceled(true), canceled(false))
  expect sale_with_purchase()
      .allows(state => state.settle(("s", "a"), status, closing), "a", role: role)
    == (role == access.organizer_role)
}

test "only a purchase is settled, and then it never changes" {
  statuses: List<Status> = [
    :open,
    :declined,
    :lapsed,
    :purchased,
    :shipped,
    canceled(true),
    canceled(false),
  ]
  (was, now) = (statuses[each(0..7)], statuses[each(0..7)])
  var earlier = sale_in(:offering)
  earlier.force_status(was)

  is_answer = was is :open and now is :declined | :purchased
  is_settling = was is :purchased and now is :shipped | :canceled(_)
  expect earlier.allows(state => state.force_status(now), "a", role: access.organizer_role)
    == (was == now or is_answer or is_settling)
}

test "a cancellation frees its unit or writes it off, and nothing more" {
  (restock, units, sold) = (each(true, false), each(1..4), each(0..2))
  is_allowed = sale_with_purchase().allows(state => {
    state.settle(("s", "a"), canceled(restock), closing)
    state.stocks.put(consoles, Stock { units, sold })
  }, role: access.organizer_role)

  expect is_allowed == (sold == 0 and units == if restock { 2 } else { 1 })
}

fn new_address(postcode: Str = "1", recipient: Str = "A") -> Delivery {
  Delivery { recipient, street: "New", town: "C", postcode }
}

test "only an organizer corrects an address, until its offer ends or is settled" {
  role = each(access.shopper_role, access.reviewer_role, access.organizer_role)
  status =
    each(Status.open, :declined, :lapsed, :purchased, :shipped, canceled(true), canceled(false))
  (now, key): (Moment, EntryKey) = (each(expiry - 1ms, expiry), ("s", "a"))
  var earlier = sale_in(:offering)
  earlier.force_status(status)
  if each(false, true) {
    earlier.correct_delivery(key, new_address("2"))
    expect not earlier.allows(state => state.deliveries.remove(key), "a", now, role)
  }

  is_live = status is :purchased or (status is :open and now < expiry)
  expect earlier.allows(state => state.correct_delivery(key, new_address()), "a", now, role)
    == (role == access.organizer_role and is_live)
}

test "a corrected address belongs to the shopper who has the offer" {
  (id, owner) = (each("a", "b", "c"), each("a", "b", "c", "olga"))
  expect sale_with_purchase().allows(
    state => state.deliveries.put(("s", id), Private(owner, new_address())),
    "olga",
    role: access.organizer_role,
  ) == (id == "a" and owner == "a")
}

test "a corrected address has a name, and a postcode that fits its sale and its warehouse" {
  var bought = sale_with_purchase()
  bought.sales.put("s", Sale(Terms { ..bought.sale("s").terms, postcode_length: 2 }))
  bought.warehouses.put("s", [
    Warehouse { id: "far", delivers_to: ["2"] },
    Warehouse { id: "hub", delivers_to: ["1"] },
  ])

  (delivery, is_allowed) = each(
    (new_address("1 A"), true),
    (new_address("1 A", recipient: "Miss"), false),
    (new_address("1-"), false),
    (new_address("123"), false),
    (new_address("2 A"), false),
    (new_address("3 A"), false),
  )

  expect is_allowed == bought.allows(
    state => state.correct_delivery(("s", "a"), delivery),
    role: access.organizer_role,
  )
}
