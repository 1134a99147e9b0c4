// The tests in a folder, and which of them have lines waiting to be checked.
import file_details
import io
import system
import unix
import ./register_map { RegisterMap }
import ./report { Report }
import ./trace_file { TraceFile }

pub type Checker {
  folder: Path,
  map: RegisterMap,
  findings: Report,
  traces: Map<Text, TraceFile> = Map(),
  // The traces that may have unread lines. They take turns, so a long one holds up no other.
  turns: Deque<Text> = Deque(),
  has_turn: Set<Text> = Set(),
  unreadable: Set<Text> = Set(),  // what has been reported as unreadable already
}

// A simulator leaves logs and waveforms beside its traces, and this program's log may be there too.
fn is_trace(name: Str) -> Bool { name.ends_with(".trace") }

// Refuses a link, since the watch wouldn't report a write to its target.
fn open_trace(folder: Path, name: Str) -> io.File {
  path = folder.inside(name) else panic("the name came from the folder")
  if io.stat_no_follow(path)?.kind == :link { fail io.error(path, :link) }
  file_details.open_regular_file(path)
}

// Starts on the traces that are in the folder now.
pub fn Checker.open(folder: Path, take map: RegisterMap) -> Checker {
  var checker = Checker { folder, map, findings: Report.new() }
  checker.scan()
  checker
}

fn Checker.scan(edit self) {
  entries = io.walk(copy @folder, enter: _ => true, on_failure: (name, e) => {
    @report_unreadable(name, e.reason)
  })

  for entry in entries {
    if entry.stat.kind != :folder and is_trace(entry.name) { @look_at(entry.name) }
  }
}

fn Checker.report_unreadable(edit self, name: Str, reason: system.FsError) {
  if @unreadable.add(name) { @findings.unchecked_file(name, "{reason}") }
}

// Gives the trace of this name a turn, and starts its test if it's new.
fn Checker.look_at(edit self, name: Str) {
  if not @traces.has(name) {
    file = open_trace(@folder, name) catch e {
      if e.reason is not :missing { @report_unreadable(name, e.reason) }
      return
    }

    @traces[name] = TraceFile.new(name, file)
    @findings.test_started(name)
  }

  @give_turn(name)
}

fn Checker.give_turn(edit self, name: Str) {
  if @has_turn.add(name) { @turns.push_back(name) }
}

pub fn Checker.notice(edit self, change: unix.Change) {
  name = system.decode_file_name(change.name)
  match change.kind {
    :created | :moved_here | :written | :closed_after_write
      | :metadata_changed => if not change.is_folder and is_trace(name) { @look_at(name) }
    :removed | :moved_away => {}
    :events_lost => @scan()
    :unreadable => @report_unreadable(name, :denied)
    :watch_ended => fail io.error(@folder, :missing)
  }
}

pub fn Checker.is_busy(self) -> Bool { not @turns.is_empty() }

// Checks one piece of the trace whose turn it is.
pub fn Checker.take_turn(edit self) {
  name = @turns.pop_front() else return
  @has_turn.swap_remove(name)
  edit trace = @traces.get(name) else panic("only an open trace has a turn")
  has_more = trace.advance(@map, edit @findings) catch e {
    return @report_unreadable(name, e.reason)
  }

  if has_more { @give_turn(name) }
}

pub fn Checker.report_lost_folder(edit self, reason: system.FsError) {
  @report_unreadable(".", reason)
}

// Checks everything that has landed, whether or not its change was noticed.
pub fn Checker.finish(edit self) -> Report {
  @scan() catch e { @report_lost_folder(e.reason) }
  for name in @traces.keys() {
    @traces[name].finish(@map, edit @findings) catch e { @report_unreadable(name, e.reason) }
  }

  @findings
}
