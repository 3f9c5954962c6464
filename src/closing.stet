// Closes a sale, and sorts its entries into groups.
import server/http
import server/jobs
import server/saved_state { Tx }
import ./access
import ./batches
import ./grouping { Clues }
import ./household { Review }
import ./sorting { Sorted }
import ./state { EntryKey, State, database }

data Groupings {}
Groupings is jobs.Queue { name = "groupings" }

pub fn add_routes(edit router: http.Router<Text>) {
  router.background(() => jobs.when_due(database, s => s.sales.times(it => it.closes), close))
  router.background(() => {
    Groupings {}.run(database, :exact, save_groups, begin_review, batches.job_options)
  })
}

pub fn close(edit state: State, edit tx: Tx, sale_id: Str) {
  state.move_on(sale_id, :grouping)
  Groupings {}.add(edit tx, sale_id, sale_id)
}

fn sort_entries(state: State, sale_id: Str) -> List<Sorted> {
  // Each of the sale's entries has a row, which is worked out from that entry.
  claim every id: Text {
    if state.entries.row((sale_id, id)) is not none {
      any row in result { row.entry_id == id }
    }
  }

  claim every a in result {
    every b in result {
      sorting.are_well_matched(
        clues_at(state, sale_id, a.entry_id),
        clues_at(state, sale_id, b.entry_id),
        a.found,
        b.found,
        result,
      )
    }
  }

  keys = state.entries.all().under(sale_id).keys()
  sorting.sorted_rows(keys.map(((_, id)) => clues_at(state, sale_id, id)))
}

fn clues_at(state: State, sale_id: Str, entry_id: Str) -> Clues {
  claim result.id == entry_id

  grouping.clues_of(entry_id, access.closed_entry(state, sale_id, entry_id))
}

fn save_groups(job: jobs.Job<Text>) {
  sale_id = job.value
  rows = batches.work_out(state => sort_entries(state, sale_id))
  batches.save(rows, (state, batch) => save_sorted(edit state, sale_id, batch))
}

fn save_sorted(edit state: State, sale_id: Str, rows: [Sorted]) {
  // Each row is saved as it was worked out, whatever an earlier try left there.
  claim every row in rows { holds_a_row_for(row.entry_id, state, sale_id, rows) }

  if not state.is_in(sale_id, :grouping) { panic("the sale waits for this job") }
  for at, row in rows {
    invariant every done in rows[..at] { holds_a_row_for(done.entry_id, state, sale_id, rows) }
    invariant every key: EntryKey {
      identical(state.reviews.row(key), (old state).reviews.row(key))
        or (key.0 == sale_id and state.reviews.row(key)?.decision is none)
    }

    key = (sale_id, row.entry_id)
    state.matches.put(key, row.found)

    // An earlier try may have been made by a release that grouped differently.
    if row.doubt is some(doubt) {
      state.reviews.put(key, Review { doubt })
    } else {
      state.reviews.remove(key)
    }
  }
}

spec fn holds_a_row_for(entry_id: Text, state: State, sale_id: Str, rows: [Sorted]) -> Bool {
  any row in rows {
    row.entry_id == entry_id
      and state.matches.row((sale_id, entry_id)) == row.found
      and state.reviews.row((sale_id, entry_id))?.doubt == row.doubt
  }
}

fn begin_review(edit state: State, edit _tx: Tx, sale_id: Text, _done: ()) {
  state.move_on(sale_id, :review)
}
