// Closes a sale, and sorts its entries into groups.
import server/http
import server/jobs
import server/saved_state { Tx }
import ./access
import ./batches
import ./grouping { Doubt }
import ./household { Match, Review }
import ./state { EntryKey, State, database }

data Groupings {}
Groupings is jobs.Queue { name = "groupings" }

pub fn add_routes(edit router: http.Router<Text>) {
  router.background(() => jobs.when_due(database, s => s.sales.times(it => it.closes), close))
  router.background(() => {
    Groupings {}.run(database, :exact, save_groups, begin_review, batches.job_options)
  })
}

pub fn close(edit state: State, edit tx: Tx, sale_id: Str) {
  state.move_on(sale_id, :grouping)
  Groupings {}.add(edit tx, sale_id, sale_id)
}

// `doubt` is only set for the first entry of a doubtful group.
data Sorted { entry_id: Text, found: Match, doubt: Doubt? }

fn sort_entries(state: State, sale_id: Str) -> List<Sorted> {
  clues = state.entries.all().under(sale_id).keys().map(((_, id)) => {
    grouping.clues_of(id, access.closed_entry(state, sale_id, id))
  })

  var sorted = List<Sorted>()
  for group in take grouping.groups_of(clues) {
    for at, payer in group.payers() {
      sorted.push(Sorted {
        entry_id: group.entries[at].id,
        found: Match { group: group.id(), payer },
        doubt: if at == 0 { group.doubt } else { none },
      })
    }
  }

  sorted
}

fn save_groups(job: jobs.Job<Text>) {
  sale_id = job.value
  rows = batches.work_out(state => sort_entries(state, sale_id))
  batches.save(rows, (state, batch) => save_sorted(edit state, sale_id, batch))
}

fn save_sorted(edit state: State, sale_id: Str, rows: [Sorted]) {
  if not state.is_in(sale_id, :grouping) { panic("the sale waits for this job") }
  for row in rows {
    invariant every key: EntryKey {
      identical(state.reviews.row(key), (old state).reviews.row(key))
        or (key.0 == sale_id and state.reviews.row(key)?.decision is none)
    }

    key = (sale_id, row.entry_id)
    state.matches.put(key, row.found)

    // An earlier try may have been made by a release that grouped differently.
    if row.doubt is some(doubt) {
      state.reviews.put(key, Review { doubt })
    } else {
      state.reviews.remove(key)
    }
  }
}

fn begin_review(edit state: State, edit _tx: Tx, sale_id: Text, _done: ()) {
  state.move_on(sale_id, :review)
}
