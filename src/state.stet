// The stored data, and the rules that every change to it has to follow.
import server/saved_state { Tx }
import server/store
import ./sale { Sale }

pub type State { pub sales: store.Table<Text, Sale> = store.Table() }
pub State is store.Tables

pub const database = saved_state.Database<State>.new()

pub State is saved_state.Stored {
  keeps_members = true

  fn rules(before: State, after: State, edit tx: Tx) {
    State { sales } = after  // A new table won't compile until it's listed here.

    tx.guard_rule("a sale's terms are fixed", sales.all_old_rows(before.sales, _ => false))
  }
}
