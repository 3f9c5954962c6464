// Reveals a frozen sale's seed, and puts its households in line.
import json { Json }
import server/http { Anyone, Request, Response }
import server/jobs
import server/saved_state { Tx }
import server/verbs { Verbs }
import ./access { Organizer }
import ./batches
import ./lottery
import ./paging { Listing, Wanted }
import ./state { State, database }

data Draws {}
Draws is jobs.Queue { name = "draws" }

pub fn add_routes(edit router: http.Router<Text>) {
  router.write("POST /sales/:sale_id/draw", draw)
  router.read("GET /sales/:sale_id/draw", list)
  router.background(() => Draws {}.run(database, :exact, save_line, finish, batches.job_options))
}

fn draw(organizer: Organizer, request: Request, sale_id: Str) -> Response {
  database.write(request, organizer.caller, (state, tx) => {
    state.check_is_in(sale_id, :frozen)
    state.move_on(sale_id, :drawing)
    Draws {}.add(edit tx, sale_id, sale_id)
    http.empty(202)
  })
}

// Pairs each position with the household that has it.
fn places(state: State, sale_id: Str) -> List<(Int, Text)> {
  seed = state.sale(sale_id).revealed_seed() else panic("the seed is revealed as the draw begins")
  line = lottery.line_up(seed, state.memberships.all_with_key(it => it.firsts, sale_id).values())
  List.filled_by(line.size, at => (at + 1, copy line[at]))
}

fn save_line(job: jobs.Job<Text>) {
  sale_id = job.value
  rows = batches.work_out(state => places(state, sale_id))
  batches.save(rows, (state, batch) => save_places(edit state, sale_id, batch))
}

fn save_places(edit state: State, sale_id: Str, rows: [(Int, Text)]) {
  claim if (old state).is_fair() { state.is_fair() }

  for (position, household_id) in rows {
    if state.places.get((sale_id, position)) is some(saved) {
      if saved != household_id { panic("an earlier try drew the same line") }
    } else {
      state.places.insert((sale_id, position), household_id)
    }
  }
}

fn finish(edit state: State, edit tx: Tx, sale_id: Text, _done: ()) {
  state.move_on(sale_id, :offering)
  state.deal_at(sale_id, tx.now)
}

data PlaceView is Json { position: Int, household: Text }

fn list(_: Anyone, request: Request, sale_id: Str, wanted: Wanted) -> Listing<PlaceView> {
  database.read(request, state => {
    state.check_has_reached(sale_id, :offering)
    rows = state.places.all().under(sale_id)
    paging.listing(rows.page(wanted.from, wanted.limit, ((_, position), household) => {
      PlaceView { position, household }
    }))
  })
}
