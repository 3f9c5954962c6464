// Who may do what. An entry can only be read through these functions.
import server/http
import server/private_rows { Reader }
import server/saved_state { Tx }
import server/verbs
import ./entry { Entry }
import ./state { State }

// Everyone else is a shopper. An organizer may also do whatever a reviewer may.
pub const reviewer_role = 1
pub const organizer_role = 2

pub type Organizer = verbs.HasRole<Text, organizer_role>

// Who is asking.
pub check Shopper { reader: Reader }

pub fn shopper_for(caller: http.SignedIn<Text>) -> Shopper {
  claim result.reader.owner == caller.id

  Shopper { reader: private_rows.read_as(caller.id) }
}

// Who a change is for.
pub fn writer_for(tx: Tx) -> Shopper {
  claim result.reader.owner == tx.user_id

  Shopper { reader: private_rows.read_as(tx.user_id) }
}

pub data OwnEntry { id: Text, entry: Entry }

pub fn Shopper.entry_in(self, state: State, sale_id: Str) -> OwnEntry? {
  ((_, id), stored) = try state.entries.find(it => it.account, (sale_id, @reader.owner))
  OwnEntry { id, entry: stored.read(@reader) else panic("the index has each entry's owner") }
}

// For grouping, the draw and staff, once the entry period is over.
pub fn closed_entry(state: State, sale_id: Str, entry_id: Str) -> Entry {
  claim state.sales.row(sale_id) is some(sale) and sale.phase is not :open

  sale = state.sales.get(sale_id) else panic("a sale is never removed")
  if sale.phase is :open { panic("entries are sealed while their sale is open") }
  stored = state.entries.get((sale_id, entry_id)) else panic("a closed sale keeps its entries")
  stored.read(private_rows.read_as(stored.owner)) else panic("a row's owner can read it")
}
