// A test runner for checker.tests, which makes traces and files them away, and a checker that hears
// of that as late as the steps say. Each trace has one wrong read, which no other has.
import file_watch
import io
import tasks
import unix
import ./checker { Checker }
import ./register_map
import ./report { Report }
import ./trace_folder { path_of }

// The folder names that are used again and again.
pub type Spot = cur | tmp

pub type Which = Int where 0 <= it <= 2  // a trace, counted from the newest
pub type Few = Int where 1 <= it <= 8

pub type Step =
  | write(Spot, has_own_name: Bool)
  | move_folder(Spot, to: Spot?)  // With none, it's given a new name.
  | clear_away(Spot)              // if it's empty
  // These two leave a trace alone until it's open, since it couldn't be told from a lost one.
  | rename(Which)
  | move_to_new_folder(Which)
  | fetch  // The watch hands over its changes, and lists the folders that are new.
  | hear(Few)
  | do_chores  // after long enough to let a trace go, whatever is still to be heard
  | catch_up

pub type Loss = remove(Which) | move_out(Which) | move_folder_out(Spot) | remove_folder(Spot)

data Trace { folder: Text, base: Text, tag: Int, is_open: Bool = false }

fn Trace.path(self) -> Path { path_of("{@folder}/{@base}") }

pub type Runner {
  watch: file_watch.TreeWatch,
  checker: Checker,
  unheard: Deque<unix.Change> = Deque(),
  traces: List<Trace> = [],
  watched: Set<Text> = Set(),  // the folders that have had their names since the checker caught up
  steps_done: Int = 0,
  pub readonly written: List<Int> = [],  // the traces' wrong values
  pub readonly announced: List<Int> = [],
  to_announce: List<Int> = [],  // at the next fetch
}

pub fn Runner.new() -> Runner {
  io.make_folders("traces")
  watch = file_watch.watch_tree("traces", [])
  Runner { watch, checker: Checker.open("traces", register_map.parse("CTRL 0 32 0 0"), :strict) }
}

fn Runner.fetch(edit self) -> Bool {
  changes = tasks.limit_waits(100ms, () => @watch.next()) else return false
  for change in changes { @unheard.push_back(change) }
  @announced.append(replace(edit @to_announce, []))
  true
}

fn Runner.hear(edit self, count: Int) {
  for _ in 0..count { @checker.notice(@unheard.pop_front() else break) }
  while @checker.is_busy() { @checker.take_turn() }
}

fn Runner.catch_up(edit self) {
  @hear(@unheard.size)
  while @fetch() { @hear(@unheard.size) }
  for edit trace in @traces { trace.is_open = true }
  @watched = Set.of(io.list_names("traces"))
}

fn Runner.move_trace(edit self, which: Which, to_new_folder: Bool) {
  edit trace = @traces.get(@traces.size - 1 - which) else return
  if not trace.is_open { return }
  from = trace.path()
  if to_new_folder { trace.folder = "new{@steps_done}" } else { trace.base = "{@steps_done}.trace" }
  io.make_folders(path_of(trace.folder))
  io.rename(from, trace.path())
}

pub fn Runner.run(edit self, step: Step) {
  @steps_done += 1
  tag = @steps_done
  match step {
    :write(spot, has_own_name) => {
      base = if has_own_name { "{tag}.trace" } else { "test.trace" }
      trace = Trace { folder: spot.name, base, tag }
      if io.exists(trace.path()) { return }
      io.make_folders(path_of(spot.name))
      file = io.create_new(trace.path(), replacing: none)
      file.add("R 0 {tag.hex(8)}\n")
      @written.push(tag)
      if @watched.has(spot.name) { @to_announce.push(tag) }
      @traces.push(trace)
    }
    :move_folder(spot, other) => {
      to: Text = if other is some(reused) { reused.name } else { "done{tag}" }
      if not io.exists(path_of(spot.name)) or io.exists(path_of(to)) { return }
      io.rename(path_of(spot.name), path_of(to))
      @watched.swap_remove(spot.name)

      // The watch may drop the changes in a folder that takes a name which another has just had.
      if other is not none { @to_announce.clear() }
      for edit trace in @traces {
        if trace.folder == spot.name { trace.folder = to }
      }
    }
    :clear_away(spot) => if not @traces.any(trace => trace.folder == spot.name) {
      io.make_folders(path_of(spot.name))
      @lose(:remove_folder(spot))
    }
    :rename(which) => @move_trace(which, to_new_folder: false)
    :move_to_new_folder(which) => @move_trace(which, to_new_folder: true)
    :fetch => {
      _ = @fetch()

      // A listing doesn't say which file it saw, so these have to be opened again to be known.
      for edit trace in @traces {
        if not @watched.has(trace.folder) { trace.is_open = false }
      }
    }
    :hear(count) => @hear(count)
    :do_chores => {
      _ = tasks.sleep(2s)
      @checker.do_chores()
    }
    :catch_up => @catch_up()
  }
}

pub fn Runner.lose(edit self, loss: Loss) {
  @steps_done += 1
  outside: Path = "./out{@steps_done}"
  match loss {
    :remove(which) | :move_out(which) => if which < @traces.size {
      path = @traces.remove(@traces.size - 1 - which).path()
      if loss is :remove(_) { io.remove(path) } else { io.rename(path, outside) }
    }
    :remove_folder(spot) | :move_folder_out(spot) => if io.exists(path_of(spot.name)) {
      path = path_of(spot.name)
      if loss is :remove_folder(_) { io.remove_tree(path) } else { io.rename(path, outside) }
      @watched.swap_remove(spot.name)
      @traces.retain(trace => trace.folder != spot.name)
    }
  }
}

pub fn Runner.finish(edit self) -> Report {
  @catch_up()
  @checker.finish()
}
