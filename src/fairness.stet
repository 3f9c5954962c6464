// Nobody is offered something that a household ahead of them is still waiting for. These describe
// the saved data for the proof of that, and never run.
part of state

pub spec fn State.is_fair(self) -> Bool { @nobody_is_jumped() and @searches_missed_nobody() }

// Each offer went to a household in line, and nobody ahead of it is waiting for that stock.
spec fn State.nobody_is_jumped(self) -> Bool {
  every key: EntryKey {
    if @offers.row(key) is some(offer) {
      any position: Int {
        @places.row((key.0, position)) == key.1 and @nobody_waits_for(offer.stock, position)
      }
    }
  }
}

// Dealing goes on from a stock's `searched`, so anyone who was waiting before it would be jumped.
spec fn State.searches_missed_nobody(self) -> Bool {
  every key: StockKey {
    if @stocks.row(key) is some(row) { @nobody_waits_for(key, row.searched) }
  }
}

// Each household up to this position has had an offer, or isn't eligible for the stock. The sale
// has closed, so no entry can change that.
pub spec fn State.nobody_waits_for(self, key: StockKey, through: Int) -> Bool {
  every position: Int {
    if 1 <= position <= through {
      @has_closed(key.0)
        and @places.row((key.0, position)) is some(household_id)
        and (@offers.row((key.0, household_id)) is not none or not @is_eligible(household_id, key))
    }
  }
}

pub spec fn State.has_closed(self, sale_id: Str) -> Bool {
  @sales.row(sale_id) is some(sale) and sale.phase is not :open
}

pub proof fn new_state_is_fair() { claim State {}.is_fair() }
