// What a household is offered.
import json { Json }
import ./reason { Reason }
import ./stock { StockKey, Units }

// Without `restock`, the unit is written off.
pub data Cancellation { reason: Reason, restock: Bool }
pub Cancellation is Json

// A purchase is settled by being shipped or canceled.
pub type Status = open | purchased | declined | lapsed | shipped | canceled(Cancellation)

pub table status_name(status: Status) -> Str {
  :open        => "open"
  :purchased   => "purchased"
  :declined    => "declined"
  :lapsed      => "lapsed"
  :shipped     => "shipped"
  :canceled(_) => "canceled"
}

// An offer is for one unit.
pub data Offer { stock: StockKey, expires_at: Moment, status: Status = :open }

// The time is tested too, since an offer may be marked as lapsed a little late.
pub fn Offer.can_be_answered(self, now: Moment) -> Bool { @status is :open and now < @expires_at }

pub fn Offer.is_sold(self) -> Bool { @status is :purchased | :shipped }

pub fn Offer.cancellation(self) -> Cancellation? {
  if @status is :canceled(made) { made } else { none }
}

// One warehouse's free stock of one item.
pub data Shelf { warehouse: Text, item: Text, free: Units }

// `warehouses` are those that deliver to the household.
pub data Want { ranking: List<Text>, warehouses: List<Text> }

spec fn can_send(shelf: Shelf, want: Want) -> Bool {
  shelf.free > 0 and want.warehouses.has(shelf.warehouse)
}

// Where each item is in a list of shelves, in order.
pub type ShelfIndex = Map<Text, List<Size>>

pub fn index_of(shelves: [Shelf]) -> ShelfIndex {
  claim has_every_shelf(result, shelves)

  var index = ShelfIndex()
  for at, shelf in shelves {
    invariant has_every_shelf(index, shelves[..at])

    index.get_or_insert(shelf.item, []).push(at)
  }

  index
}

pub spec fn has_every_shelf(index: ShelfIndex, shelves: [Shelf]) -> Bool {
  every at, shelf in shelves { index.get(shelf.item) is some(listed) and listed.has(at) }
}

// Finds the highest-ranked item that can be sent, on the first shelf that can send it.
pub fn best_shelf(want: Want, shelves: [Shelf], index: ShelfIndex) -> Size? {
  proved require has_every_shelf(index, shelves)

  // Nobody is offered something that's gone, can't reach them, or is worse than they could have.
  claim if result is some(at) {
    at < shelves.size and can_send(shelves[at], want) and any rank in 0..want.ranking.size {
      want.ranking[rank] == shelves[at].item and every better in 0..rank {
        every shelf in shelves {
          not (shelf.item == want.ranking[better] and can_send(shelf, want))
        }
      }
    }
  }

  // Nobody is passed over while something that they ranked could be sent to them.
  claim if result is none {
    every item in want.ranking {
      every shelf in shelves { not (shelf.item == item and can_send(shelf, want)) }
    }
  }

  for item in want.ranking {
    listed = index.get(item) else continue
    found = listed.first_where(at => {
      shelf = shelves[at]
      shelf.free > 0 and want.warehouses.has(shelf.warehouse) and shelf.item == item
    })

    if found is not none { return found }
  }

  none
}
