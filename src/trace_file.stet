// One test's open trace file, and how far it has been checked.
import io
import ./fingerprint { Fingerprint }
import ./register_map { RegisterMap }
import ./replay { Replay }
import ./report { Report }

const piece_bytes = 256 * 1024

pub type TraceFile {
  pub name: Text,  // its path below the folder
  file: io.File,
  replay: Replay,
  replayed: Fingerprint,
  // the file as it was when it was last known to begin with all that was replayed
  audited: io.Stat,
  is_behind: Bool = false,  // whether the file had more than was read from it
}

pub fn TraceFile.new(name: Str, take file: io.File, stat: io.Stat) -> TraceFile {
  TraceFile { name, file, replay: Replay.at_reset(), replayed: Fingerprint.new(), audited: stat }
}

fn TraceFile.restart(edit self, edit findings: Report) {
  claim identical(@replay, Replay.at_reset()) and @replayed.size == 0

  if @is_behind {
    findings.unchecked_line(
      @name,
      @replay.lines_done + 1,
      "it was restarted before the rest was read",
    )
  }

  findings.test_restarted(@name)
  @replay = Replay.at_reset()
  @replayed = Fingerprint.new()
  @is_behind = false
}

// Checks the next piece of the file, and returns whether there may be more.
pub fn TraceFile.advance(edit self, map: RegisterMap, edit findings: Report) -> Bool {
  // Each fault that's found goes to the report once.
  claim Replay.feed.calls.size <= 1
  claim every Replay.feed returned found { Report.add.calls.size == found.size }

  unread = max(@file.size() - @replayed.size, 0)
  next = @file.read_exact(@replayed.size, min(unread, piece_bytes))

  // This has to follow the read. A restart between the two would otherwise go unseen, and the new
  // run's lines would be replayed on the old run's shadow.
  if not @replayed.seems_to_match(@file) {
    @restart(edit findings)
    return true
  }

  piece = next else return true  // The file shrank just before the read.
  @replayed.add(piece)
  @is_behind = piece.size < unread
  for finding in @replay.feed(map, piece) { findings.add(@name, finding) }
  @is_behind
}

// Catches the restart that `advance` can miss, where a long trace has grown back with the same
// bytes just before the place that was reached. It reads the file again if that has changed.
pub fn TraceFile.audit(edit self, edit findings: Report) {
  stat = @file.stat()
  if stat != @audited and not @replayed.matches(@file) { @restart(edit findings) }
  @audited = stat
}

// Checks all that has landed, for the last time. It doesn't chase a simulator that's still writing.
pub fn TraceFile.finish(edit self, map: RegisterMap, edit findings: Report) {
  @audit(edit findings)
  landed = @audited.size
  while @advance(map, edit findings) and @replayed.size < landed {}
  if @replay.is_mid_line() {
    findings.unchecked_line(@name, @replay.lines_done + 1, "the line has no end")
  }
}
