// Work on a whole sale, which is too long for one change.
//
// A job works out its rows from tables that can no longer change, and saves them in batches. Only
// its last change moves the sale to the next phase. So after a crash it can simply start again.
import cores
import error
import tasks
import server/jobs
import server/rules
import ./state { State, database }

// A sale is stuck until its job is done, so the job is never given up.
pub const job_options: jobs.Options = jobs.Options {
  give_up: :not_ever,
  max_concurrent: 1,
  try_timeout: 30m,
  limits: tasks.Limits { cpu: :total(10m) },
}

// Runs `plan` on the saved state, while requests go on being served.
pub fn work_out<T: Copy + Owned>(plan: pure fn(State) -> List<T>) -> Frozen<List<T>> {
  state = database.state()
  cores.compute(() => Frozen.of(plan(state))) else fail error.stopped("the job was stopped")
}

const batch_size = 1_000

pub fn save<T>(rows: [T], save_batch: pure fn(edit State, [T])) {
  for batch in rows.chunks(batch_size) {
    database.change(rules.no_caller(), (state, _) => save_batch(edit state, batch))
  }
}
