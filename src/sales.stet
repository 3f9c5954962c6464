// The routes that announce a sale, correct its stock, and show it to anyone.
import error
import json { Json }
import server/http { Anyone, Created, Reply, Request, Response }
import server/verbs { Verbs }
import ./access { Organizer }
import ./paging { Listing, Wanted }
import ./sale { OfferSeconds, Phase, PostcodeLength, Sale, Terms, Title }
import ./state { State, database }
import ./stock { Area, Code, Stock, Units, Warehouse }

pub fn add_routes(edit router: http.Router<Text>) {
  router.with(http.Options { max_body: 1 << 20 }, group => {
    group.write("POST /sales", create)
    group.write("POST /sales/:sale_id/stock", correct_stock)
  })

  router.read("GET /sales", list)
  router.read("GET /sales/:sale_id", show)
}

type Areas = List<Area> where 1 <= it.size <= 500, "must have 1 to 500 areas"
type Inventory = Map<Code, Units> where 1 <= it.size <= 50, "must have 1 to 50 items"
data NewWarehouse { id: Code, delivers_to: Areas, stock: Inventory }
type NewWarehouses = List<NewWarehouse> where 1 <= it.size <= 20, "must have 1 to 20 warehouses"

data NewSale {
  title: Title,
  closes_at: Moment,
  offer_seconds: OfferSeconds,
  postcode_length: PostcodeLength?,
  warehouses: NewWarehouses,
}

// A sale can't be edited, so a null that was meant to be a length mustn't pass for none.
NewSale is Json { null_is_none = false }

fn create(organizer: Organizer, request: Request, new: NewSale) -> Response {
  NewSale { title, closes_at, offer_seconds, postcode_length, warehouses } = new
  ids = Set.of(warehouses.map(warehouse => warehouse.id))
  error.check(ids.size == warehouses.size, "two warehouses have the same id", code: "repeated")

  database.write(request, organizer.caller, (state, tx) => {
    access.check_is_for_organizer(tx)
    error.check(tx.now < closes_at, "closes_at has to be in the future", code: "already_closed")
    id = tx.new_id()
    state.sales.insert(id, Sale(Terms { title, closes_at, offer_seconds, postcode_length }))
    state.warehouses.insert(id, warehouses.map(each => Warehouse {
      id: each.id,
      delivers_to: each.delivers_to,
    }))

    for warehouse in warehouses {
      for item, units in warehouse.stock {
        state.stocks.insert((id, warehouse.id, item), Stock { units })
      }
    }

    Created(view(state, id)).respond()
  })
}

// New totals, by warehouse and item. A name that isn't a Code is just one that the sale hasn't got.
type Totals = Map<Text, Map<Text, Units>>

fn correct_stock(organizer: Organizer, request: Request, sale_id: Str, totals: Totals) -> Response {
  error.check(totals.any((_, items) => not items.is_empty()), "a correction has to name an item")

  database.write(request, organizer.caller, (state, tx) => {
    access.check_is_for_organizer(tx)
    check_are_listed(state, sale_id, totals)
    for warehouse, items in totals {
      for item, units in items {
        state.correct_units((sale_id, warehouse, item), units, tx.now)
      }
    }

    http.json_of(200, view(state, sale_id))
  })
}

fn check_are_listed(state: State, sale_id: Str, totals: Totals) {
  warehouses = error.found(state.warehouses.get(sale_id))
  are_listed = totals.all((warehouse, items) => {
    warehouses.any(each => each.id == warehouse)
      and items.all((item, _) => state.stocks.has((sale_id, warehouse, item)))
  })

  error.check(
    are_listed,
    "the sale has no such warehouse, or no such item there",
    code: "unknown_item",
  )
}

data Summary is Json { id: Text, title: Text, closes_at: Moment, phase: Phase }

// The newest sale comes first.
fn list(_: Anyone, request: Request, wanted: Wanted) -> Listing<Summary> {
  database.read(request, state => {
    paging.listing(state.sales.all().reversed().page(wanted.from, wanted.limit, (id, sale) => {
      Summary { id, title: sale.terms.title, closes_at: sale.terms.closes_at, phase: sale.phase }
    }))
  })
}

fn show(_: Anyone, request: Request, sale_id: Str) -> SaleView {
  database.read(request, state => view(state, sale_id))
}

data StockView { units: Int, held: Int, sold: Int }
data WarehouseView { id: Text, delivers_to: List<Area>, stock: Map<Text, StockView> }

data SaleView is Json {
  id: Text,
  title: Text,
  closes_at: Moment,
  offer_seconds: Int,
  postcode_length: Int?,
  phase: Phase,
  seed_commitment: Text,
  seed: Text?,
  warehouses: List<WarehouseView>,
}

fn view(state: State, sale_id: Str) -> SaleView {
  claim if succeeds {
    state.sales.row(sale_id) is some(saved) and result.seed_commitment == saved.seed_commitment()
  }

  sale = error.found(state.sales.get(sale_id))
  SaleView {
    id: sale_id,
    title: sale.terms.title,
    closes_at: sale.terms.closes_at,
    offer_seconds: sale.terms.offer_seconds,
    postcode_length: sale.terms.postcode_length,
    phase: sale.phase,
    seed_commitment: sale.seed_commitment(),
    seed: sale.revealed_seed(),
    warehouses: state.warehouses_of(sale_id).map(each => warehouse_view(state, sale_id, each)),
  }
}

fn warehouse_view(state: State, sale_id: Str, warehouse: Warehouse) -> WarehouseView {
  var stock = Map<Text, StockView>()
  for ((_, _, item), row) in state.stocks.all().under((sale_id, warehouse.id)).to_list() {
    stock[item] = StockView { units: row.units, held: row.held, sold: row.sold }
  }

  WarehouseView { id: warehouse.id, delivers_to: warehouse.delivers_to, stock }
}

// ## The proof that the seed is hidden

type Outcome = shown(SaleView) | refused(error.Error)

// What a caller gets, apart from the commitment.
fn outcome_of(state: State, sale_id: Str) -> Outcome {
  shown = view(state, sale_id) catch refusal { return :refused(refusal) }
  :shown(SaleView { ..shown, seed_commitment: "" })
}

// Until a sale's draw, swapping its seed for any other changes no sale's view, and no refusal.
// Nothing calls this.
pub fn hidden_seed_changes_no_view(
  edit state: State,
  asked_id: Str,
  sale_id: Str,
  reseeded: Sale,
) -> ProofOnly<Bool> fails nothing {
  claim result

  sale = state.sales.get(sale_id) else return proof_only(true)
  is_hidden = sale.phase is :open | :grouping | :review | :freezing | :frozen
  is_alike = reseeded.terms == sale.terms and reseeded.phase == sale.phase
  if not is_hidden or not is_alike { return proof_only(true) }

  before = outcome_of(state, asked_id)
  state.sales.put(sale_id, reseeded)
  after = outcome_of(state, asked_id)
  proof_only(identical(before, after))
}
