// The stored data, and the rules that every change to it has to follow.
import server/saved_state { Tx }
import server/store
import ./sale { Sale }
import ./stock { Stock, Warehouse }

pub type StockKey = (Text, Text, Text)  // a sale, a warehouse and an item

// Every key begins with a sale's id.
pub type State {
  pub sales: store.Table<Text, Sale> = store.Table(),
  pub warehouses: store.Table<Text, List<Warehouse>> = store.Table(),  // in order of preference
  pub stocks: store.Table<StockKey, Stock> = store.Table(),
}

pub State is store.Tables

pub const database = saved_state.Database<State>.new()

pub fn State.warehouses_of(self, sale_id: Str) -> List<Warehouse> {
  @warehouses.get(sale_id) else panic("a sale is saved with its warehouses")
}

pub State is saved_state.Stored {
  keeps_members = true

  fn rules(before: State, after: State, edit tx: Tx) {
    // A new table won't compile until it's listed here.
    State { sales, warehouses, stocks } = after

    terms_are_fixed = sales.all_old_rows(before.sales, _ => false)
      and warehouses.all_old_rows(before.warehouses, _ => false)
      and stocks.all_old_rows(before.stocks, _ => false)
    tx.guard_rule("a sale's terms are fixed", terms_are_fixed)
  }
}
