// One test's open trace file, and how far it has been checked.
//
// A long trace can be restarted and grow back with the same last bytes, and the new run's lines are
// then replayed on the old run's shadow. So a fault is held until an *audit* has shown that the
// file still begins with all that was replayed. An audit goes a step at each turn, beside the
// replay.
import file_details
import io
import unix
import ./faults { Finding, Mode }
import ./fingerprint { Comparison, Fingerprint, Span, Version }
import ./register_map { RegisterMap }
import ./replay { Replay }
import ./report { Report }

const piece_bytes = 256 * 1024  // the most that's replayed in one turn
pub const max_held = 100_000    // With this many faults held, the replay waits for the audit.

// The piece that ended a line, and the part of the piece's first line that came before it.
data Source { lead_in: Span, piece: Span }

data Held { finding: Finding, source: Source }

data Audit {
  comparison: Comparison,
  version: Version?,
  covers: Size,  // the number of faults that were held when it began
}

pub type TraceFile {
  pub name: Text,  // its path below the folder
  pub readonly file: io.File,
  replay: Replay,
  replayed: Fingerprint = Fingerprint.new(),
  restarts: Size = 0,
  seen_size: Size,  // how long this run was at the last look. Only a restart makes it shorter.
  // A list keeps the room that it once needed, so this is replaced and never shortened.
  held: List<Held> = [],
  is_audit_due: Bool = false,  // whether to begin an audit even if no fault is held
  audit: Audit? = none,
  audited: Version?,  // a version that's known to begin with all that was replayed
}
  // The next read begins just where the replay has got to.
  claim @replayed.size == @replay.fed.size
  claim @replayed.size <= @seen_size
  claim if @audit is some(running) { running.covers <= @held.size }

spec fn findings_of(held: [Held]) -> [Finding] { held.map(each => each.finding) }

// The faults that have been reported, and then those that are waiting to be.
spec fn owed(report: Report, held: [Held]) -> [Finding] { report.added + findings_of(held) }

// Unless the test was restarted, what's owed now is what was owed before and then each fault that
// the replay has found meanwhile. So none is dropped, repeated or out of order.
spec fn owes_all_found(now: [Finding], before: [Finding]) -> Bool {
  TraceFile.restart called
    or now == before + Replay.feed.calls.flat_map(call => call.result else [])
}

pub fn TraceFile.new(
  name: Str,
  take file: io.File,
  details: unix.Metadata,
  mode: Mode,
) -> TraceFile {
  claim identical(result.replay, Replay.at_reset(mode)) and result.held.is_empty()

  TraceFile {
    name,
    file,
    replay: Replay.at_reset(mode),
    seen_size: details.size,
    audited: Version.of(details),
  }
}

pub fn TraceFile.held_count(self) -> Size { @held.size }

fn TraceFile.is_behind(self) -> Bool { @replayed.size < @seen_size }

fn TraceFile.restart(edit self, edit report: Report) {
  claim if succeeds {
    identical(@replay, Replay.at_reset(old @replay.mode)) and @replayed.size == 0
  }

  claim report.unchecked >= old report.unchecked
  claim if succeeds and (old self).is_behind() { report.unchecked > old report.unchecked }

  // No fault of the old run is reported as the new one's.
  claim report.added == old report.added and (fails or @held.is_empty())

  // A held line that's still in the file will be judged again. Nothing says which run another was
  // in.
  for group in @held.chunks_by(held => held.source) {
    source = group[0].source
    if source.lead_in.is_in(@file) and source.piece.is_in(@file) { continue }
    for held in group {
      reason = "it was restarted before a fault in the line was confirmed"
      report.unchecked_line(@name, held.finding.line_number, reason)
    }
  }

  if @is_behind() {
    report.unchecked_line(
      @name,
      @replay.lines_done + 1,
      "it was restarted before the rest was read",
    )
  }

  @seen_size = @file.size()
  @restarts += 1
  report.test_restarted(@name)
  @replay = Replay.at_reset(@replay.mode)
  @replayed = Fingerprint.new()
  @held = []
  @audit = none
}

// Checks the next piece of the file, and returns whether there may be more to do.
pub fn TraceFile.advance(
  edit self,
  map: RegisterMap,
  edit report: Report,
  max_bytes: Size = piece_bytes,
) -> Bool {
  // Unless the test is restarted, each fault that's found is either reported or still held, once.
  claim Replay.feed.calls.size <= 1
  claim if succeeds {
    owes_all_found(owed(report, @held), owed(old report, old @held))
  }

  claim report.unchecked >= old report.unchecked

  // A fault that's held gets another turn.
  claim if succeeds and not result { @held.is_empty() }

  // So does a trace that has been seen to have more, unless it's restarted.
  claim if succeeds and TraceFile.restart never called {
    @seen_size >= old @seen_size and (result or not @is_behind())
  }

  has_more = @held.size >= max_held or @replay_piece(map, edit report, max_bytes)
  if not @needs_audit() { return has_more }
  @continue_audit(edit report)
  true
}

// Returns whether there may be more to read.
fn TraceFile.replay_piece(
  edit self,
  map: RegisterMap,
  edit report: Report,
  max_bytes: Size,
) -> Bool {
  // The replay gets the file's next bytes, and only if the file seems not to have been restarted.
  claim before Replay.feed(replay, _, bytes) {
    last Fingerprint.seems_to_match returned true
      and any io.File.read_exact(_, start, _) returned got {
        start == replay.fed.size and got == bytes
      }
  }

  claim report.unchecked >= old report.unchecked
  claim Replay.feed.calls.size <= 1 and report.added == old report.added
  claim if succeeds and TraceFile.restart never called {
    findings_of(@held)
      == findings_of(old @held) + (if last Replay.feed returned faults { faults } else { [] })
  }

  claim if succeeds and TraceFile.restart never called {
    @seen_size >= old @seen_size and (result or not @is_behind())
  }

  at = @replayed.size
  size = @file.size()
  next = @file.read_exact(at, (size - at).clamp(0, max_bytes))

  // This has to follow the read. A restart between the two would otherwise go unseen, and the new
  // run's lines would be replayed on the old run's shadow.
  if size < @seen_size or not @replayed.seems_to_match(@file) {
    @restart(edit report)
    return true
  }

  @seen_size = size
  piece = next else return true  // The file shrank just before the read.
  @replayed.add(piece)

  // A very long line mustn't be hashed again for each of its pieces.
  begun = if piece.has('\n') { @replay.partial_line[..] } else { [] }
  lead_in = Span.of(at - begun.size, begun)
  found = @replay.feed(map, piece)
  if not found.is_empty() {
    source = Source { lead_in, piece: Span.of(at, piece) }
    for finding in take found { @held.push(Held { finding, source }) }
  }

  @is_behind()
}

// Has the next turns look for a restart that led to no fault, since it may hide one.
pub fn TraceFile.request_audit(edit self) { @is_audit_due = true }

fn TraceFile.needs_audit(self) -> Bool {
  @is_audit_due or @audit is not none or not @held.is_empty()
}

fn TraceFile.continue_audit(edit self, edit report: Report) {
  // A fault is reported only if the file has been compared whole, or hasn't changed since it was.
  claim before Report.add(_, _, _) {
    last Comparison.step returned :same
      or (last Version.of returned some(now) and now == old @audited)
  }

  claim report.unchecked >= old report.unchecked

  // An audit says nothing of the faults that were found after it began.
  claim if old @audit is some(running) {
    report.added.size <= old report.added.size + running.covers
  }

  claim if succeeds and TraceFile.restart never called {
    owed(report, @held) == owed(old report, old @held) and @seen_size == old @seen_size
  }

  if @audit is none {
    version = Version.of(file_details.metadata_of(@file))
    @is_audit_due = false
    if version is not none and version == @audited { return @release(@held.size, edit report) }
    @audit = Audit { comparison: @replayed.start_comparison(), version, covers: @held.size }
  }

  edit audit = @audit else panic("an audit has begun")
  match audit.comparison.step(@file) {
    :unfinished => {}
    :different => @restart(edit report)
    :same => {
      covers = audit.covers
      @audited = audit.version
      @audit = none
      @release(covers, edit report)
    }
  }
}

// Goes on auditing until no fault is held.
pub fn TraceFile.finish_audits(edit self, edit report: Report) {
  claim report.unchecked >= old report.unchecked and (fails or @held.is_empty())
  claim if succeeds and TraceFile.restart never called {
    report.added == owed(old report, old @held)
  }

  while @needs_audit() {
    invariant if TraceFile.restart never called {
      owed(report, @held) == owed(old report, old @held)
    }

    @continue_audit(edit report)
  }
}

// Reports the first `count` faults that are held.
fn TraceFile.release(edit self, count: Size, edit report: Report) {
  proved require count <= @held.size and @audit is none
  claim report.added == old report.added + findings_of((old @held)[..count])
  claim @held == (old @held)[count..] and report.unchecked >= old report.unchecked

  for held in @held[..count] { report.add(@name, held.finding) }
  @held = @held.split_off(count)
}

// Replays at least the first `landed` bytes, unless the trace is restarted first.
fn TraceFile.replay_landed(edit self, map: RegisterMap, edit report: Report, landed: Size) {
  claim report.unchecked >= old report.unchecked
  claim if succeeds {
    owes_all_found(owed(report, @held), owed(old report, old @held))
  }

  restarts = @restarts
  while @advance(map, edit report) and @restarts == restarts and @replayed.size < landed {
    invariant owes_all_found(owed(report, @held), owed(old report, old @held))
  }
}

// Replays the rest of the line that's half done, if there is one, and doesn't begin the next. A
// line has no end only if it has none in the file as it is now.
fn TraceFile.replay_rest_of_line(edit self, map: RegisterMap, edit report: Report) {
  claim report.unchecked >= old report.unchecked
  claim if succeeds {
    owes_all_found(owed(report, @held), owed(old report, old @held))
  }

  size = @file.size()

  // A restart drops the half line, so that ends the loop too.
  while not @replay.partial_line.is_empty() and @replayed.size < size {
    ahead = @file.read_exact(@replayed.size, min(size - @replayed.size, piece_bytes)) else break
    _ = @advance(map, edit report, ahead.find_or_end('\n') + 1)
  }
}

type RunEnd = checked | restarted

// Checks the current run as far as `landed` and the end of that line, and reports its faults.
fn TraceFile.finish_run(edit self, map: RegisterMap, edit report: Report, landed: Size) -> RunEnd {
  claim report.unchecked >= old report.unchecked
  claim if succeeds {
    @held.is_empty() and owes_all_found(report.added, owed(old report, old @held))
  }

  restarts = @restarts
  @replay_landed(map, edit report, landed)
  @replay_rest_of_line(map, edit report)
  @finish_audits(edit report)
  if @restarts == restarts { :checked } else { :restarted }
}

// Checks the trace for the last time, as far as the `landed` bytes that it had when the checker
// began to finish it. It doesn't chase a simulator that's still writing.
pub fn TraceFile.finish(edit self, map: RegisterMap, edit report: Report, landed: Size? = none) {
  // No fault is left unreported, and half a line or an idle trace keeps the run from passing.
  claim if succeeds { @held.is_empty() }
  claim if succeeds and (@replay.is_mid_line() or @replay.is_idle()) {
    report.unchecked > old report.unchecked
  }

  // Unless the test is restarted, the report gets the faults that were held, and then those found.
  claim if succeeds { owes_all_found(report.added, owed(old report, old @held)) }

  @request_audit()
  @finish_audits(edit report)

  var end = @finish_run(map, edit report, landed else @file.size())

  // One restart may have come before the checker began to finish, so the new run is checked. A
  // second can't have.
  if end is :restarted { end = @finish_run(map, edit report, @file.size()) }
  if end is :restarted {
    return report.unchecked_file(@name, "it kept being restarted")
  }

  if @replay.is_mid_line() {
    report.unchecked_line(@name, @replay.lines_done + 1, "the line has no end")
  }

  if @replay.is_idle() { report.unchecked_file(@name, "it has no access") }
}
