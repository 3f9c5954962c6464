// The query and the reply that every list shares.
import json { Json }
import server/http
import server/store

type PageSize = Int where 1 <= it <= 1_000

// `from` is the previous page's `next`.
pub data Wanted { from: Text = "", limit: PageSize = 100 }
pub Wanted is http.Query

pub data Listing<T> { items: List<T>, next: Text? }
pub Listing<T: Json> is Json { writes_null = true }

pub fn listing<T: Owned>(take page: store.Page<T>) -> Listing<T> {
  Listing { items: page.items, next: page.next }
}
