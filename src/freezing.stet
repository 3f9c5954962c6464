// Freezes a sale's groups into households, and publishes the roster.
import error
import json { Json }
import server/http { Anyone, Request, Response }
import server/jobs
import server/saved_state { Tx }
import server/verbs { Verbs }
import ./access { Organizer }
import ./batches
import ./household
import ./paging { Listing, Wanted }
import ./state { EntryKey, State, database }

data Freezings {}
Freezings is jobs.Queue { name = "freezings" }

pub fn add_routes(edit router: http.Router<Text>) {
  router.write("POST /sales/:sale_id/freeze", freeze)
  router.read("GET /sales/:sale_id/households", list)
  router.background(() => {
    Freezings {}.run(database, :exact, save_households, finish, batches.job_options)
  })
}

fn freeze(organizer: Organizer, request: Request, sale_id: Str) -> Response {
  database.write(request, organizer.caller, (state, tx) => {
    state.check_is_in(sale_id, :review)
    undecided = state.undecided_count(sale_id)
    if undecided > 0 {
      fail error.conflict("groups that still need a decision: {undecided}", code: "undecided")
    }

    state.move_on(sale_id, :freezing)
    Freezings {}.add(edit tx, sale_id, sale_id)
    http.empty(202)
  })
}

// In the order of their ids, a household's first entry is saved before its others.
fn save_households(job: jobs.Job<Text>) {
  keys = batches.work_out(state => state.matches.all().under(job.value).keys())
  batches.save(
    keys,
    (state, batch) => for key in batch { state.memberships.put(key, household_for(state, key)) },
  )
}

fn household_for(state: State, key: EntryKey) -> Text {
  found = state.matches.get(key) else panic("matches don't change after grouping")

  // `get` would copy the whole of a hostel's decision for each of its entries.
  reviewed =
    state.reviews.read((key.0, found.group), review => household.household_of(found, review))
  household_id = reviewed else household.household_of(found, none)
  household_id else panic("every group is decided before freezing")
}

fn finish(edit state: State, edit _tx: Tx, sale_id: Text, _done: ()) {
  state.move_on(sale_id, :frozen)
}

data HouseholdView is Json { id: Text, entries: Int }

// Anyone can save the roster before the seed is revealed, and check the draw against it later.
fn list(_: Anyone, request: Request, sale_id: Str, wanted: Wanted) -> Listing<HouseholdView> {
  database.read(request, state => {
    state.check_has_reached(sale_id, :frozen)
    rows = state.memberships.all_with_key(it => it.firsts, sale_id)
    paging.listing(rows.page(wanted.from, wanted.limit, (_, id) => {
      HouseholdView { id, entries: state.memberships.count_by(it => it.household, (sale_id, id)) }
    }))
  })
}
