// Keeps track of which files in a folder are traces, as it's listed and its changes are heard of.
import file_details
import io
import system
import unix
import ./faults { Mode }
import ./links
import ./losses { Arrival, Losses, Move, Unopened }
import ./names { FileId, Names, is_trace }
import ./open_traces { OpenTraces }
import ./register_map { RegisterMap }
import ./report { Report }
import ./unlinked { Unlinked }

pub type Checker {
  folder: Path,
  folder_id: FileId?,  // none once it's gone, since a new folder may be given the same inode
  report: Report = Report.new(),
  traces: OpenTraces,
  names: Names = Names.new(),
  last_open_move: OpenMove? = none,
  unlinked: Unlinked = Unlinked.new(),
  losses: Losses = Losses.new(),
}

// The first half of a move, which took this open trace from its name.
data OpenMove { move_id: Int, file: FileId }

fn path_of(folder: Path, name: Str) -> Path {
  folder.inside(name) else panic("the name came from the folder")
}

// Refuses a link, since the watch wouldn't report a write to its target.
fn open_trace(folder: Path, name: Str) -> (io.File, unix.Metadata) {
  path = path_of(folder, name)
  if io.stat_no_follow(path)?.kind == :link { fail io.error(path, :link) }
  file = file_details.open_regular_file(path)
  details = file_details.metadata_of(file)
  (file, details)
}

fn id_of_folder(folder: Path) -> FileId {
  FileId.of(io.stat(folder) else fail io.error(folder, :missing))
}

// Starts on the traces that are in the folder now.
pub fn Checker.open(folder: Path, take map: RegisterMap, mode: Mode) -> Checker {
  traces = OpenTraces.new(map, mode)
  var checker = Checker { folder, folder_id: id_of_folder(folder), traces }
  checker.scan()
  checker
}

// Fails if the path no longer leads to the folder, as when a link on the way is pointed elsewhere.
// The watch says nothing of that, and stays on the old folder while traces are opened in the new.
pub fn Checker.confirm_folder(self) {
  if @folder_id != id_of_folder(@folder) { fail io.error(@folder, :missing) }
}

fn Checker.scan(edit self) {
  @confirm_folder()
  entries = io.walk(copy @folder, enter: _ => true, on_failure: (name, e) => {
    @report.unreadable(name, e.reason)
  })

  listed =
    Set.of(entries.filter_map(entry => if entry.stat.kind == :file { entry.name } else { none }))
  for name in @names.files.keys() {
    if not listed.has(name) { @forget_name(name) }
  }

  for entry in entries {
    if entry.stat.kind != :folder and is_trace(entry.name) {
      @look_at(entry.name, :listed)
    } else if entry.stat.kind == :link {
      @look_at_link(entry.name)
    }
  }
}

fn Checker.report_lost_trace(edit self, name: Str) {
  @report.skipped_name(name, "it was gone before it could be opened")
}

fn Checker.look_at_link(edit self, name: Str) {
  leads_out = links.leads_out(@folder, name) catch e { return @report.unreadable(name, e.reason) }
  if leads_out {
    @report.skipped_name(name, "it's a link that leads out of the folder")
  }
}

// Finds out which file has this name now, starts its test if it's new, and gives it a turn.
fn Checker.look_at(edit self, name: Str, arrival: Arrival) {
  (file, details) = open_trace(@folder, name) catch e {
    if e.reason is :link { @look_at_link(name) }  // If it leads out, that's the reason to give.

    // If it's missing, a later change will say whether it was removed or renamed.
    if e.reason is :missing {
      @losses.expect_at(name, arrival)
    } else {
      @report.unreadable(name, e.reason)
    }

    return
  }

  @losses.note_opened(name)
  id = FileId { device: details.device, inode: details.inode }
  if not @traces.by_id.has(id) { @traces.start(id, name, file, details, edit @report) }
  if @names.files.get(name) != id {
    if @losses.lost_by_mix_up(id, arrival) is some(lost) { @report_lost_trace(lost) }
    @forget_name(name)
    @add_name(name, id)
  }

  @traces.give_turn(id)
}

fn Checker.add_name(edit self, name: Str, id: FileId) {
  @names.add(name, id)
  @update_name(id)
}

fn Checker.forget_name(edit self, name: Str) {
  id = @names.remove(name) else return
  @losses.stop_expecting(name)
  @unlinked.add(id)
  @update_name(id)
}

// A trace is reported under a name that it still has, or else under the last one that it had.
fn Checker.update_name(edit self, id: FileId) {
  if @names.oldest(id) is some(name) { @traces.rename(id, name) }
}

pub fn Checker.notice(edit self, change: unix.Change) {
  name = system.decode_file_name(change.name)
  match change.kind {
    :events_lost => @scan()
    :unreadable => @report.unreadable(name, :denied)
    :watch_ended => fail io.error(@folder, :missing)
    :removed | :moved_away if change.is_folder => @notice_departure(change, name, @names_in(name))
    :moved_here if change.is_folder => @notice_folder_rename(change.move_id, name)
    _ if change.is_folder => {}
    :created | :moved_here if not is_trace(name) => @look_at_link(name)
    _ if not is_trace(name) => {}
    :created if change.was_listed => @look_at(name, :listed)  // It may have been announced already.
    :created => @notice_arrival(name)
    :moved_here => @notice_rename(change.move_id, name)
    :written | :closed_after_write | :metadata_changed => @notice_write(change, name)
    :removed | :moved_away => @notice_departure(change, name, [name])
  }
}

fn Checker.notice_write(edit self, change: unix.Change, name: Str) {
  id = @names.files.get(name)
    else return @look_at(name, if change.was_listed { :listed } else { :announced })
  @traces.give_turn(id)
  if change.kind is :closed_after_write { @traces.audit_later(id) }
}

fn Checker.notice_arrival(edit self, name: Str) {
  @forget_name(name)
  @look_at(name, :announced)
  @losses.expect_at(name, :announced)
}

fn Checker.notice_rename(edit self, move_id: Int, name: Str) {
  if @losses.end_move(move_id) is some(move) { @losses.note_rename(move.from, name) }
  if @losses.lost_if_replaced(name) is some(lost) and @was_missed(name) { @report_lost_trace(lost) }

  if @last_open_move is some(move) and move.move_id == move_id {
    @notice_open_rename(move.file, name)
  } else {
    @notice_arrival(name)
  }
}

// An open trace is followed from name to name, even if it has moved on before the checker looks.
fn Checker.notice_open_rename(edit self, id: FileId, name: Str) {
  @losses.drop_assumption(id)
  @notice_arrival(name)
  if @names.files.has(name) or not @traces.by_id.has(id) { return }
  @add_name(name, id)
  @losses.assume_name(id, name)
}

// The watch lists a renamed folder, so only the traces that hadn't been opened need looking for.
fn Checker.notice_folder_rename(edit self, move_id: Int, to: Str) {
  move = @losses.end_move(move_id) else return
  for trace in move.traces {
    moved = @losses.follow_folder(trace, move.from, to)
    @look_at(moved.name, moved.arrival)
    @losses.expect_at(moved.name, moved.arrival)
  }
}

// The names of the traces below a subfolder, whether they're open or only expected.
fn Checker.names_in(self, subfolder: Str) -> List<Text> {
  prefix = "{subfolder}/"
  known = @names.files.keys() + @losses.expected_names()
  Set.of(known.filter(name => name.starts_with(prefix))).keys()
}

// `from` has been removed or moved, and `traces` have lost their names with it.
fn Checker.notice_departure(edit self, change: unix.Change, from: Str, traces: [Text]) {
  var unopened = List<Unopened>()
  for name in traces {
    // A name whose file is still there is kept. After a swap, no later change would bring it back.
    if not @was_missed(name) {
      @last_open_move = OpenMove { move_id: change.move_id, file: @names.files[name] }
      @forget_name(name)
    } else if @losses.note_departure(name, with_folder: change.is_folder) is some(trace) {
      unopened.push(trace)
    }
  }

  if change.kind is :removed {
    for lost in @losses.lost_by_removal(unopened) { @report_lost_trace(lost) }
  } else {
    @losses.begin_move(change.move_id, Move { from, traces: unopened })
  }
}

// Whether a trace that has left this name was never opened. Changes are heard of late, so if the
// file that was opened under the name is still there, it's a later one than the one that left.
fn Checker.was_missed(self, name: Str) -> Bool {
  opened = @names.files.get(name) else return true
  stat = io.stat_no_follow(path_of(@folder, name)) catch e { return e.reason is not :not_folder }

  stat is some(now) and FileId.of(now) == opened
}

pub fn Checker.is_busy(self) -> Bool { @traces.is_busy() }

pub fn Checker.take_turn(edit self) { @traces.take_turn(edit @report) }

pub fn Checker.has_chores(self) -> Bool {
  @traces.has_audits_to_begin() or not @unlinked.is_empty()
}

// The work that needn't be done at once, and would cost too much at each change.
pub fn Checker.do_chores(edit self) {
  @traces.begin_audits()
  for id in @unlinked.let_go(@folder, @names, edit @traces, edit @report) {
    @losses.drop_assumption(id)
  }
}

pub fn Checker.report_lost_folder(edit self, reason: system.FsError) {
  if reason is :missing { @folder_id = none }
  @report.unreadable(".", reason)
}

// Checks everything that has landed, whether or not its change was noticed.
pub fn Checker.finish(edit self) -> Report {
  @scan() catch e { @report_lost_folder(e.reason) }
  @traces.close_all(edit @report)
  for lost in @losses.lost_at_end(@names) { @report_lost_trace(lost) }
  @report
}
