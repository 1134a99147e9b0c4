// The event loop, which passes a folder's changes to the checker.
import file_watch
import tasks
import ./checker { Checker }
import ./faults { Mode }
import ./register_map { RegisterMap }
import ./report { Report }

// While there's a backlog, the loop takes this many turns and then glances at the watch.
const turns_per_round = 16
const glance = 1ms

const chore_interval = 1s

// At the end, the watch is heard out until it has been quiet this long. A simulator that's still
// running never lets it be, so the time spent listening has a limit too.
const quiet = 100ms
const max_listening = 500ms

// Follows the folder until the task is canceled or the folder is lost, and then checks the rest of
// what has landed.
pub fn run(folder: Path, take map: RegisterMap, mode: Mode) -> Report {
  // The watch begins before the first listing, so that no file can arrive unseen between the two.
  var watch = uninterrupted(() => file_watch.watch_tree(folder, []))
  var checker = uninterrupted(() => Checker.open(folder, map, mode))
  until_canceled(edit watch, edit checker) catch e { checker.report_lost_folder(e.reason) }
  uninterrupted(() => checker.finish())
}

fn until_canceled(edit watch: file_watch.TreeWatch, edit checker: Checker) {
  var chores_due: MonotonicTime? = none
  while not tasks.is_canceled() {
    notice_changes(edit watch, edit checker, patience(checker))
    uninterrupted(() => {
      checker.confirm_folder()

      // Chores wait a while, so that a closed trace has settled, and needs no second audit.
      if chores_due is some(due) and Clock.monotonic() >= due {
        checker.do_chores()
        chores_due = none
      }

      if chores_due is none and checker.has_chores() {
        chores_due = Clock.monotonic() + chore_interval
      }

      for _ in 0..turns_per_round { checker.take_turn() }
    })
  }

  uninterrupted(() => hear_out(edit watch, edit checker))
}

// The last listing won't show a trace that came and went just before the cancel, and the watch
// hands over a long queue of changes a batch at a time.
fn hear_out(edit watch: file_watch.TreeWatch, edit checker: Checker) {
  var listened = 0s
  while listened < max_listening {
    start = Clock.monotonic()
    changes = tasks.limit_waits(quiet, () => watch.next()) else return
    listened += Clock.monotonic() - start
    for change in changes { checker.notice(change) }
  }
}

// How long the loop can afford to wait for a change. Even when it's idle, it has the folder to
// confirm.
fn patience(checker: Checker) -> Duration {
  if checker.is_busy() { glance } else { chore_interval }
}

fn notice_changes(edit watch: file_watch.TreeWatch, edit checker: Checker, wait: Duration) {
  changes = tasks.limit_waits(wait, () => watch.next()) else return
  uninterrupted(() => for change in changes { checker.notice(change) })
}

// A cancel makes file calls fail, and a good trace would then be reported as unreadable.
inline fn uninterrupted<R: Any, E>(work: fn() -> R fails E) -> R fails E {
  tasks.uncanceled(forever, work)
}
