// The tests in a folder, and which of them have lines waiting to be checked.
import file_details
import io
import system
import unix
import ./links
import ./names { FileId, Names, is_trace }
import ./register_map { RegisterMap }
import ./replay { Mode }
import ./report { Report }
import ./search { Search }
import ./trace_file { TraceFile }

pub type Checker {
  folder: Path,
  folder_id: FileId?,  // none once it's gone, since a new folder may be given the same inode
  map: RegisterMap,
  mode: Mode,
  report: Report,
  // Each is held open, which keeps its inode from being reused and its last lines from being lost.
  traces: Map<FileId, TraceFile> = Map(),
  names: Names = Names.new(),
  // The traces that may have unread lines. They take turns, so a long one holds up no other.
  turns: Deque<FileId> = Deque(),
  has_turn: Set<FileId> = Set(),
  held_count: Int = 0,            // the faults that wait for an audit, in all the traces
  to_audit: Set<FileId> = Set(),  // the traces that the simulator has closed since the last chores
  // The traces that have lost a name, and when. They're kept a while, in case they come back.
  unlinked: Map<FileId, MonotonicTime> = Map(),
  // The names that a trace is known to have come to, and not yet to have left.
  arrivals: Map<Text, Arrival> = Map(),
  sought: Set<Text> = Set(),  // the last part of each guessed name, until a trace turns up with it
  // The traces that were moved before they could be opened, and haven't turned up, by move id.
  moved_unread: Map<Int, Move> = Map(),
  last_unread_rename: Rename? = none,
  last_open_move: OpenMove? = none,
  // The open traces that were given a new name on the watch's word, since it was gone too soon.
  assumed: Map<FileId, Text> = Map(),
  reported: Set<Text> = Set(),  // the names that have been reported as not checked
}

// How a trace is known to have come to a name.
//
// A listing shows a folder as it is now, while changes are heard of late. So a listed trace may be
// in a later folder than the one of that name that's next heard to move, and it's only a guess that
// it went along.
type Arrival = announced | listed | guessed(listed_as: Text)

data Unread { name: Text, arrival: Arrival }

// The trace or the folder that was moved, and the traces in it that hadn't been opened.
data Move { from: Text, unread: List<Unread> }

data OpenMove { move_id: Int, file: FileId }

data Rename { from: Text, to: Text }

const rename_grace = 1s

// A trace that takes the total past this is audited at once, while the others wait. It takes more
// than one trace's flood of faults to get there.
const max_held_in_all = 2 * trace_file.max_held

fn last_part(name: Str) -> Str { name.cut_last('/').1 else name }

fn path_of(folder: Path, name: Str) -> Path {
  folder.inside(name) else panic("the name came from the folder")
}

// Refuses a link, since the watch wouldn't report a write to its target.
fn open_trace(folder: Path, name: Str) -> (io.File, unix.Metadata) {
  path = path_of(folder, name)
  if io.stat_no_follow(path)?.kind == :link { fail io.error(path, :link) }
  file = file_details.open_regular_file(path)
  details = file_details.metadata_of(file)
  (file, details)
}

fn id_of_folder(folder: Path) -> FileId {
  FileId.of(io.stat(folder) else fail io.error(folder, :missing))
}

// Starts on the traces that are in the folder now.
pub fn Checker.open(folder: Path, take map: RegisterMap, mode: Mode) -> Checker {
  var checker = Checker { folder, folder_id: id_of_folder(folder), map, mode, report: Report.new() }

  checker.scan()
  checker
}

// Fails if the path no longer leads to the folder, as when a link on the way is pointed elsewhere.
// The watch says nothing of that, and stays on the old folder while traces are opened in the new.
pub fn Checker.confirm_folder(self) {
  if @folder_id != id_of_folder(@folder) { fail io.error(@folder, :missing) }
}

fn Checker.scan(edit self) {
  @confirm_folder()
  entries = io.walk(copy @folder, enter: _ => true, on_failure: (name, e) => {
    @report_unreadable(name, e.reason)
  })

  listed =
    Set.of(entries.filter_map(entry => if entry.stat.kind == :file { entry.name } else { none }))
  for name in @names.files.keys() {
    if not listed.has(name) { @forget_name(name) }
  }

  for entry in entries {
    if entry.stat.kind != :folder and is_trace(entry.name) {
      @look_at(entry.name, :listed)
    } else if entry.stat.kind == :link {
      @look_at_link(entry.name)
    }
  }
}

fn Checker.report_once(edit self, name: Str, reason: Str) {
  if @reported.add(name) { @report.unchecked_file(name, reason) }
}

fn Checker.report_unreadable(edit self, name: Str, reason: system.FsError) {
  @report_once(name, "{reason}")
}

fn Checker.report_gone(edit self, trace: Unread) {
  name = if trace.arrival is :guessed(listed_as) { listed_as } else { trace.name }
  if trace.arrival is :guessed(_) and not @sought.has(last_part(name)) { return }
  @report_once(name, "it was gone before it could be opened")
}

fn Checker.look_at_link(edit self, name: Str) {
  leads_out = links.leads_out(@folder, name) catch e { return @report_unreadable(name, e.reason) }
  if leads_out {
    @report_once(name, "it's a link that leads out of the folder")
  }
}

// Finds out which file has this name now, starts its test if it's new, and gives it a turn.
fn Checker.look_at(edit self, name: Str, arrival: Arrival) {
  (file, details) = open_trace(@folder, name) catch e {
    if e.reason is :link { @look_at_link(name) }  // If it leads out, that's the reason to give.

    // If it's missing, a later change will say whether it was removed or renamed.
    if e.reason is :missing {
      @note_arrival(name, arrival)
    } else {
      @report_unreadable(name, e.reason)
    }

    return
  }

  @sought.swap_remove(last_part(name))
  id = FileId { device: details.device, inode: details.inode }
  if not @traces.has(id) {
    @traces[id] = TraceFile.new(name, file, details, @mode)
    @report.test_started(name)
  }

  if @names.files.get(name) != id {
    // If this is the file's own arrival, it was opened too early, in place of one that's now lost.
    if arrival is :announced and @assumed.swap_remove(id) is some(lost) {
      @report_gone(Unread { name: lost, arrival })
    }

    @forget_name(name)
    @names.add(name, id)
    @update_name(id)
  }

  @give_turn(id)
}

fn Checker.note_arrival(edit self, name: Str, take arrival: Arrival) {
  if @arrivals.get(name) is not some(:announced) { @arrivals[name] = arrival }
}

fn Checker.forget_name(edit self, name: Str) {
  id = @names.remove(name) else return
  @arrivals.swap_remove(name)
  @unlinked[id] = Clock.monotonic()
  @update_name(id)
}

// A trace is reported under a name that it still has, or else under the last one that it had.
fn Checker.update_name(edit self, id: FileId) {
  edit trace = @traces.get(id) else panic("a trace is kept while it has a name")
  if @names.oldest(id) is some(name) { trace.name = name }
}

fn Checker.give_turn(edit self, id: FileId) {
  if @has_turn.add(id) { @turns.push_back(id) }
}

pub fn Checker.notice(edit self, change: unix.Change) {
  name = system.decode_file_name(change.name)
  match change.kind {
    :events_lost => @scan()
    :unreadable => @report_unreadable(name, :denied)
    :watch_ended => fail io.error(@folder, :missing)
    :removed | :moved_away if change.is_folder => {
      prefix = "{name}/"
      below = (@names.files.keys() + @arrivals.keys()).filter(known => known.starts_with(prefix))
      @notice_departure(change, name, Set.of(below).keys())
    }
    :moved_here if change.is_folder => if @moved_unread.swap_remove(change.move_id) is some(move) {
      for trace in move.unread {
        @follow_folder(trace, "{name}{trace.name.trim_prefix(move.from)}")
      }
    }
    _ if change.is_folder => {}
    :created | :moved_here if not is_trace(name) => @look_at_link(name)
    _ if not is_trace(name) => {}
    :created if change.was_listed => @look_at(name, :listed)  // It may have been announced already.
    :created => @notice_arrival(name)
    :moved_here => {
      if @moved_unread.swap_remove(change.move_id) is some(move) {
        @notice_unread_rename(move.from, name)
      }

      if @arrivals.get(name) is some(arrival) and @was_missed(name) {
        @report_gone(Unread { name, arrival })  // It was replaced.
      }

      if @last_open_move is some(move) and move.move_id == change.move_id {
        @notice_open_rename(move.file, name)
      } else {
        @notice_arrival(name)
      }
    }
    :written | :closed_after_write | :metadata_changed => if @names.files.get(name) is some(id) {
      @give_turn(id)
      if change.kind is :closed_after_write { @to_audit.add(id) }
    } else {
      @look_at(name, if change.was_listed { :listed } else { :announced })
    }
    :removed | :moved_away => @notice_departure(change, name, [name])
  }
}

fn Checker.notice_arrival(edit self, name: Str) {
  @forget_name(name)
  @look_at(name, :announced)
  @note_arrival(name, :announced)
}

// An open trace is followed from name to name, even if it has moved on before the checker looks.
fn Checker.notice_open_rename(edit self, id: FileId, name: Str) {
  @assumed.swap_remove(id)
  @notice_arrival(name)
  if @names.files.has(name) or not @traces.has(id) { return }
  @names.add(name, id)
  @update_name(id)
  @assumed[id] = name
}

// Looks for a trace at the name that it would have now that its folder has been renamed.
fn Checker.follow_folder(edit self, trace: Unread, name: Str) {
  var arrival = copy trace.arrival
  if arrival is :listed {
    arrival = :guessed(trace.name)
    @sought.add(last_part(name))
  }

  @look_at(name, arrival)
  @note_arrival(name, arrival)
}

// A swap is announced as a rename and then its reverse, but it leaves a trace under both names.
fn Checker.notice_unread_rename(edit self, from: Str, to: Str) {
  if @last_unread_rename == (Rename { from: to, to: from }) { @note_arrival(from, :announced) }
  @last_unread_rename = Rename { from, to }
}

// `from` has been removed or moved, and `traces` have lost their names with it.
fn Checker.notice_departure(edit self, change: unix.Change, from: Str, traces: [Text]) {
  var unread = List<Unread>()
  for name in traces {
    known = @arrivals.swap_remove(name)

    // A name whose file is still there is kept. After a swap, no later change would bring it back.
    if not @was_missed(name) {
      @last_open_move = OpenMove { move_id: change.move_id, file: @names.files[name] }
      @forget_name(name)
    } else if not change.is_folder {
      unread.push(Unread { name, arrival: :announced })
    } else if known is some(arrival) {  // Otherwise it was only ever in a later folder.
      unread.push(Unread { name, arrival })
    }
  }

  if change.kind is :removed {
    // The watch also says that a folder was removed when it finds a later one in its place, so a
    // trace that was only listed is left for a later change, or the end, to account for.
    for trace in unread {
      if trace.arrival is :announced {
        @report_gone(trace)
      } else {
        @note_arrival(trace.name, trace.arrival)
      }
    }
  } else if not unread.is_empty() {
    @moved_unread[change.move_id] = Move { from, unread }
  }
}

// Whether a trace that has left this name was never opened. Changes are heard of late, so if the
// file that was opened under the name is still there, it's a later one than the one that left.
fn Checker.was_missed(self, name: Str) -> Bool {
  opened = @names.files.get(name) else return true
  stat = io.stat_no_follow(path_of(@folder, name)) catch e { return e.reason is not :not_folder }

  stat is some(now) and FileId.of(now) == opened
}

pub fn Checker.is_busy(self) -> Bool { not @turns.is_empty() }

// Checks one piece of the trace whose turn it is.
pub fn Checker.take_turn(edit self) {
  id = @turns.pop_front() else return
  @has_turn.swap_remove(id)
  edit trace = @traces.get(id) else panic("a trace is kept until it has had its turn")
  held_by_others = @held_count - trace.held_count()
  has_more = {
    has_more_lines = trace.advance(@map, edit @report)
    if held_by_others + trace.held_count() > max_held_in_all { trace.finish_audits(edit @report) }
    has_more_lines
  } catch e {
    @report_unreadable(trace.name, e.reason)
    false
  }

  @held_count = held_by_others + @traces[id].held_count()
  if has_more { @give_turn(id) }
}

pub fn Checker.has_chores(self) -> Bool { not (@to_audit.is_empty() and @unlinked.is_empty()) }

// The work that needn't be done at once, and would cost too much at each change.
pub fn Checker.do_chores(edit self) {
  @audit_closed_traces()
  @close_unlinked_traces()
}

fn Checker.audit_closed_traces(edit self) {
  for id in replace(edit @to_audit, Set()) {
    edit trace = @traces.get(id) else panic("a trace is audited before it's closed")
    trace.request_audit()
    @give_turn(id)
  }
}

fn Checker.close_unlinked_traces(edit self) {
  now = Clock.monotonic()
  var search = Search.new(@folder)
  for id in @unlinked.keys() {
    if now - @unlinked[id] < rename_grace or @has_turn.has(id) { continue }
    if @names.oldest(id) is none {
      // If the disk can't say, the trace is kept, and checked to its end when the checker stops.
      if (search.may_find(@traces[id].file) catch _ { true }) { continue }
      @close(id)
    }

    @unlinked.swap_remove(id)
  }
}

fn Checker.close(edit self, id: FileId, landed: Size? = none) {
  var trace = @traces.swap_remove(id) else panic("a trace is closed only once")
  @held_count -= trace.held_count()
  @assumed.swap_remove(id)
  trace.finish(@map, edit @report, landed) catch e { @report_unreadable(trace.name, e.reason) }
}

pub fn Checker.report_lost_folder(edit self, reason: system.FsError) {
  if reason is :missing { @folder_id = none }
  @report_unreadable(".", reason)
}

// Checks everything that has landed, whether or not its change was noticed.
pub fn Checker.finish(edit self) -> Report {
  @scan() catch e { @report_lost_folder(e.reason) }

  // The sizes are all taken first, or each trace would have to make up for the time of the last.
  var landed = Map<FileId, Size>()
  for id, trace in @traces {
    // `close` asks again, and reports a failure.
    landed[id] = trace.file.size() catch _ { continue }
  }

  for id in @traces.keys() { @close(id, landed.get(id)) }

  for name, arrival in copy @arrivals {
    if not @names.files.has(name) { @report_gone(Unread { name, arrival }) }
  }

  for trace in @moved_unread.values().flat_map(move => move.unread) { @report_gone(trace) }
  @report
}
