// The event loop, which passes a folder's changes to the checker.
import file_watch
import tasks
import ./checker { Checker }
import ./register_map { RegisterMap }
import ./report { Report }

// While there's a backlog, the loop takes this many turns and then glances at the watch.
const turns_per_round = 16
const glance = 1ms

const chore_interval = 1s

// The watch hands over 64 KB of changes at a time, and the kernel's usual queue holds up to 68 such
// batches. There has to be a limit, since a simulator that's still running never stops adding more.
const max_last_batches = 256

// Follows the folder until the task is canceled or the folder is lost, and then checks the rest of
// what has landed.
pub fn run(folder: Path, take map: RegisterMap) -> Report {
  // The watch begins before the first listing, so that no file can arrive unseen between the two.
  var watch = uninterrupted(() => file_watch.watch_tree(folder, []))
  var tests = uninterrupted(() => Checker.open(folder, map))
  until_canceled(edit watch, edit tests) catch e { tests.report_lost_folder(e.reason) }
  uninterrupted(() => tests.finish())
}

fn until_canceled(edit watch: file_watch.TreeWatch, edit tests: Checker) {
  var chores_due: MonotonicTime? = none
  while not tasks.is_canceled() {
    _ = notice_changes(edit watch, edit tests, patience(tests))
    uninterrupted(() => {
      tests.confirm_folder()

      // Chores wait a while, so that a closed trace has settled, and needs no second audit.
      if chores_due is some(due) and Clock.monotonic() >= due {
        tests.do_chores()
        chores_due = none
      }

      if chores_due is none and tests.has_chores() {
        chores_due = Clock.monotonic() + chore_interval
      }

      for _ in 0..turns_per_round { tests.take_turn() }
    })
  }

  // The last listing won't show a trace that came and went just before the cancel.
  uninterrupted(
    () => for _ in 0..max_last_batches {
      if not notice_changes(edit watch, edit tests, glance) { break }
    }
  )
}

// How long the loop can afford to wait for a change. Even when it's idle, it has the folder to
// confirm.
fn patience(tests: Checker) -> Duration {
  if tests.is_busy() { glance } else { chore_interval }
}

// Passes on one batch of changes, and returns whether there was one.
fn notice_changes(edit watch: file_watch.TreeWatch, edit tests: Checker, wait: Duration) -> Bool {
  changes = tasks.limit_waits(wait, () => watch.next()) else return false
  uninterrupted(() => for change in changes { tests.notice(change) })
  true
}

// A cancel makes file calls fail, and a good trace would then be reported as unreadable.
inline fn uninterrupted<R: Any, E>(work: fn() -> R fails E) -> R fails E {
  tasks.uncanceled(forever, work)
}
