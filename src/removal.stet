// Carries purges and rewinds through to their end. Each hides its rows at once, and they're then
// removed in small steps, so that other runs' uploads don't wait for it.
//
// purge.stet and rewind.stet say what a step removes, and this module says when one is taken.
// file_removals.stet removes the files, and reserve.stet keeps room on the disk for all of that.
import error
import tasks
import server/http
import server/jobs
import server/rules
import server/saved_state { Tx }
import server/store
import ./file_removals
import ./purge
import ./reserve
import ./rewind
import ./state { State, database }

pub const rows_per_step = 1000

type Kind = purge | rewind

fn Kind.times(self, state: State) -> store.Times<Text> {
  match self {
    :purge => state.runs.times(it => it.purges)
    :rewind => state.runs.times(it => it.rewinds)
  }
}

fn Kind.first_due(self, state: State, now: Moment) -> Text? {
  runs = match self {
    :purge => state.runs.all_by(it => it.purges.index)
    :rewind => state.runs.all_by(it => it.rewinds.index)
  }

  runs.through(now).limit(1).keys().first()
}

fn Kind.take_step(self, edit state: State, edit tx: Tx, run: Str) {
  tx.allow_when_full()
  match self {
    :purge => purge.remove_some(edit state, edit tx, run, rows_per_step)
    :rewind => rewind.remove_some(edit state, edit tx, run, rows_per_step)
  }
}

pub fn add_workers(edit router: http.Router<Text>) {
  file_removals.add_workers(edit router)
  for kind in Kind.all { router.background(() => take_steps_when_due(kind)) }
  router.background(keep_room)
}

fn take_steps_when_due(kind: Kind) {
  jobs.when_due(
    database,
    state => kind.times(state),
    (state, tx, run) => kind.take_step(edit state, edit tx, run),
  )
}

// Spends the reserve on any removal that needs it, and then brings it back to its right size.
fn keep_room() {
  loop {
    needed = reserve.needed_bytes()
    if is_under_way() or reserve.has_spare() {
      go_on_with_reserve() catch error.Error { status: 507, .. } {}  // The memory may be full too.
      reserve.give_back_spare()
    }

    // This makes the reserve up after a start, and takes back what those changes left over.
    reserve.make_up() catch error.Error { cause: :full, .. } {}
    _ = store.on_sync.wait_until(1m, () => reserve.needed_bytes() != needed)
    if tasks.sleep(20ms) is not :woke { return }
  }
}

fn is_under_way() -> Bool {
  runs = database.state().runs
  file_removals.job_count() > 0
    or runs.all_by(it => it.purges.index).count() > 0
    or runs.all_by(it => it.rewinds.index).count() > 0
}

// `jobs.when_due` can't finish a removal on a full disk. It can't spend the reserve, and after each
// failure it waits a second or more, in which uploads take any room. So steps are taken here too.
// The two never clash, since each step is one change that removes whichever rows are next.
fn go_on_with_reserve() {
  for kind in Kind.all { reserve.spend_on(() => take_one_step_if_due(kind)) }

  // The jobs that remove files end in changes of their own, which can use only the store's reserve.
  // Making an id is an ordinary write, which the store refuses until it has set that aside again.
  reserve.spend_on(() => database.change(rules.no_caller(), (_, tx) => _ = tx.new_id()))
}

fn take_one_step_if_due(kind: Kind) {
  database.change(rules.no_caller(), (state, tx) => {
    run = kind.first_due(state, tx.now) else return
    kind.take_step(edit state, edit tx, run)
  })
}
