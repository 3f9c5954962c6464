// These break each rule on purpose. The routes never do, so nothing else would notice if a rule
// were weakened or removed.
import ./entry { Delivery }
import ./sale { Terms }

const closing: Moment = Moment.epoch() + 1h
const expiry: Moment = closing + 1h
const consoles: StockKey = ("s", "hub", "console")

fn entry_of(owner: Str) -> Private<Entry> {
  delivery = Delivery { recipient: "A", street: "B", town: "C", postcode: "1" }
  Private(owner, Entry { ranking: ["console"], delivery, payment: "one-card" })
}

// A sale of two consoles, with the work of each phase before `phase` done. Entries a and b are one
// household, and c is another. Once it's offering, a has an offer.
fn sale_in(phase: Phase) -> State {
  var state = State {}
  state.sales.insert("s", Sale(Terms { title: "Sale", closes_at: closing, offer_seconds: 60 }))
  state.move_on("s", phase)
  state.stocks.insert(consoles, Stock { units: 2 })
  sale = state.sale("s")
  for (id, first) in [("a", "a"), ("b", "a"), ("c", "c")] {
    state.entries.insert(("s", id), entry_of(id))
    if sale.has_reached(:review) {
      state.matches.insert(("s", id), Match { group: first, payer: first })
    }

    if sale.has_reached(:frozen) { state.memberships.insert(("s", id), first) }
  }

  if sale.has_reached(:offering) {
    state.places.insert(("s", 1), "a")
    state.places.insert(("s", 2), "c")
    state.make_offer("a", consoles, expiry)
  }

  state
}

fn allows(phase: Phase, change: fn(edit State), by: Str = "", now: Moment = closing) -> Bool {
  before = sale_in(phase)
  var after = copy before, tx = saved_state.fake_tx(by, now)
  change(edit after)
  saved_state.run_rules(before, after, edit tx)
  tx.broken_rule is none
}

test "a sale's seed and stock can't be changed" {
  expect not allows(:open, state => state.sales.put("s", Sale(state.sale("s").terms)))
  expect not allows(:open, state => state.stocks.put(consoles, Stock { units: 3 }))
  expect not allows(:open, state => state.stocks.put(("s", "hub", "pony"), Stock { units: 1 }))
}

test "a sale can't skip a phase or go back" {
  expect allows(:frozen, state => state.move_on("s", :drawing))
  expect not allows(:review, state => state.move_on("s", :drawing))
  expect not allows(:frozen, state => state.move_on("s", :review))
}

test "a phase can't end with its work undone" {
  expect not allows(:grouping, state => state.move_on("s", :review))
  expect not allows(:freezing, state => state.move_on("s", :frozen))
  expect not allows(:drawing, state => state.move_on("s", :offering))
  expect not allows(:offering, state => state.move_on("s", :finished))
  expect not allows(:review, state => {
    state.reviews.put(("s", "a"), Review { doubt: :shared_building })
    state.move_on("s", :freezing)
  })
}

test "only its shopper changes an entry, before closing" {
  early = Moment.epoch()
  expect allows(:open, state => state.entries.remove(("s", "a")), "a", early)
  expect not allows(:open, state => state.entries.remove(("s", "a")), "b", early)
  expect not allows(:open, state => state.entries.put(("s", "d"), entry_of("d")), "b", early)
  expect not allows(:open, state => state.entries.remove(("s", "a")), "a", closing)
  expect not allows(:review, state => state.entries.remove(("s", "a")), "a", early)
}

test "no group changes once frozen" {
  phase = each(Phase.all)
  review = Review { doubt: :shared_building }
  expect allows(phase, state => state.reviews.put(("s", "a"), review))
    == (phase is :grouping | :review)
  expect allows(phase, state => state.matches.put(("s", "b"), Match { group: "b", payer: "b" }))
    == (phase is :grouping)
  expect allows(phase, state => state.memberships.put(("s", "b"), "b")) == (phase is :freezing)
}

test "a household is made of real entries" {
  expect not allows(:freezing, state => state.memberships.put(("s", "z"), "z"))
  expect not allows(:freezing, state => state.memberships.put(("s", "b"), "a"))
}

test "a position goes only to a household, and stays with it" {
  expect allows(:drawing, state => state.places.put(("s", 1), "a"))
  expect not allows(:drawing, state => state.places.put(("s", 1), "b"))
  expect not allows(:frozen, state => state.places.put(("s", 1), "a"))
  expect not allows(:offering, state => state.places.remove(("s", 2)))
  expect sale_in(:offering).places.has_conflict(("s", 3), "a")
}

test "an offer needs a household and a unit of stock" {
  expect allows(:offering, state => state.make_offer("c", consoles, expiry))
  expect not allows(:offering, state => state.make_offer("b", consoles, expiry))
  expect not allows(:frozen, state => state.make_offer("c", consoles, expiry))
  expect not allows(:offering, state => {
    state.offers.put(("s", "c"), Offer { stock: consoles, expires_at: expiry })
  })

  expect not allows(:offering, state => state.stocks.put(consoles, Stock { units: 2 }))
  expect not allows(:offering, state => state.stocks.put(consoles, Stock {
    units: 2,
    held: 1,
    sold: 1,
  }))
}

test "an offer is answered in time by its shopper, and lapses only afterward" {
  status = each(Status.purchased, Status.declined)
  expect allows(:offering, state => state.end_offer(("s", "a"), status), "a")
  expect not allows(:offering, state => state.end_offer(("s", "a"), status), "b")
  expect not allows(:offering, state => state.end_offer(("s", "a"), status), "a", expiry)
  expect allows(:offering, state => state.end_offer(("s", "a"), :lapsed), now: expiry)
  expect not allows(:offering, state => state.end_offer(("s", "a"), :lapsed))
}
