// The traces that are open. Those that may have unread lines take turns, so a long one holds up no
// other.
import io
import unix
import ./faults { Mode }
import ./names { FileId }
import ./register_map { RegisterMap }
import ./report { Report }
import ./trace_file { TraceFile }

// A trace that takes the total past this is audited at once, while the others wait. It takes more
// than one trace's flood of faults to get there.
const max_held_in_all = 2 * trace_file.max_held

pub type OpenTraces {
  map: RegisterMap,
  mode: Mode,
  // Each is held open, which keeps its inode from being reused and its last lines from being lost.
  pub readonly by_id: Map<FileId, TraceFile> = Map(),
  turns: Deque<FileId> = Deque(),
  in_turns: Set<FileId> = Set(),
  to_audit: Set<FileId> = Set(),  // the traces that the simulator has closed since the last chores
  // the faults that wait for an audit, kept so that no turn has to add them up
  held_count: Int = 0,
}
  claim @held_count == @by_id.map((_, trace) => trace.held_count()).sum()

pub fn OpenTraces.new(take map: RegisterMap, mode: Mode) -> OpenTraces { OpenTraces { map, mode } }

pub fn OpenTraces.start(
  edit self,
  id: FileId,
  name: Str,
  take file: io.File,
  details: unix.Metadata,
  edit report: Report,
) {
  require not @by_id.has(id)

  @by_id[id] = TraceFile.new(name, file, details, @mode)
  report.test_started(name)
}

pub fn OpenTraces.rename(edit self, id: FileId, name: Str) {
  edit trace = @by_id.get(id) else panic("a trace is kept while it has a name")
  trace.name = name
}

pub fn OpenTraces.give_turn(edit self, id: FileId) {
  if @in_turns.add(id) { @turns.push_back(id) }
}

pub fn OpenTraces.has_turn(self, id: FileId) -> Bool { @in_turns.has(id) }

pub fn OpenTraces.is_busy(self) -> Bool { not @turns.is_empty() }

// Checks one piece of the trace whose turn it is.
pub fn OpenTraces.take_turn(edit self, edit report: Report) {
  id = @turns.pop_front() else return
  @in_turns.swap_remove(id)
  edit trace = @by_id.get(id) else panic("a trace is kept until it has had its turn")
  held_by_others = @held_count - trace.held_count()
  has_more = check_piece(edit trace, @map, edit report, may_hold: max_held_in_all - held_by_others)
  @held_count = held_by_others + trace.held_count()
  if has_more { @give_turn(id) }
}

// Returns whether the trace needs another turn.
fn check_piece(
  edit trace: TraceFile,
  map: RegisterMap,
  edit report: Report,
  may_hold: Int,
) -> Bool {
  {
    has_more = trace.advance(map, edit report)
    if trace.held_count() > may_hold { trace.finish_audits(edit report) }
    has_more
  } catch e {
    report.unreadable(trace.name, e.reason)
    false
  }
}

pub fn OpenTraces.audit_later(edit self, id: FileId) { @to_audit.add(id) }

pub fn OpenTraces.has_audits_to_begin(self) -> Bool { not @to_audit.is_empty() }

pub fn OpenTraces.begin_audits(edit self) {
  for id in replace(edit @to_audit, Set()) {
    edit trace = @by_id.get(id) else panic("a trace is audited before it's closed")
    trace.request_audit()
    @give_turn(id)
  }
}

// Checks a trace for the last time, and lets go of its file.
pub fn OpenTraces.close(edit self, id: FileId, edit report: Report, landed: Size? = none) {
  var trace = @by_id.swap_remove(id) else panic("a trace is closed only once")
  @held_count -= trace.held_count()
  trace.finish(@map, edit report, landed) catch e { report.unreadable(trace.name, e.reason) }
}

pub fn OpenTraces.close_all(edit self, edit report: Report) {
  // The sizes are all taken first, or each trace would have to make up for the time of the last.
  var landed = Map<FileId, Size>()
  for id, trace in @by_id {
    // `close` asks again, and reports a failure.
    landed[id] = trace.file.size() catch _ { continue }
  }

  for id in @by_id.keys() { @close(id, edit report, landed.get(id)) }
}
