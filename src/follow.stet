// The event loop, which passes a folder's changes to the checker.
import file_watch
import tasks
import ./checker { Checker }
import ./register_map { RegisterMap }
import ./report { Report }

// While there's a backlog, the loop takes this many turns and then glances at the watch.
const turns_per_round = 16
const glance = 1ms

// Follows the folder until the task is canceled or the folder is lost, and then checks the rest of
// what has landed.
pub fn run(folder: Path, take map: RegisterMap) -> Report {
  // The watch begins before the first listing, so that no file can arrive unseen between the two.
  var watch = uninterrupted(() => file_watch.watch_tree(folder, []))
  var tests = uninterrupted(() => Checker.open(folder, map))
  while not tasks.is_canceled() {
    run_round(edit watch, edit tests) catch e {
      tests.report_lost_folder(e.reason)
      break
    }
  }

  uninterrupted(() => tests.finish())
}

fn run_round(edit watch: file_watch.TreeWatch, edit tests: Checker) {
  patience = if tests.is_busy() { glance } else { forever }
  changes = tasks.limit_waits(patience, () => watch.next()) else []
  uninterrupted(() => {
    for change in changes { tests.notice(change) }
    for _ in 0..turns_per_round { tests.take_turn() }
  })
}

// A cancel makes file calls fail, and a good trace would then be reported as unreadable.
inline fn uninterrupted<R: Any, E>(work: fn() -> R fails E) -> R fails E {
  tasks.uncanceled(forever, work)
}
