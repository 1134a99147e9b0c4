// One test's open trace file, and how far it has been checked.
import io
import ./fingerprint { Fingerprint }
import ./register_map { RegisterMap }
import ./replay { Replay }
import ./report { Report }

const piece_bytes = 256 * 1024

pub type TraceFile {
  pub name: Text,  // its path below the folder
  file: io.File,
  replay: Replay,
  replayed: Fingerprint,
  is_behind: Bool = false,  // whether the file had more than was read from it
}

pub fn TraceFile.new(name: Str, take file: io.File) -> TraceFile {
  TraceFile { name, file, replay: Replay.at_reset(), replayed: Fingerprint.new() }
}

fn TraceFile.restart(edit self, edit findings: Report) {
  claim identical(@replay, Replay.at_reset()) and @replayed.size == 0

  if @is_behind {
    findings.unchecked_line(
      @name,
      @replay.lines_done + 1,
      "it was restarted before the rest was read",
    )
  }

  findings.test_restarted(@name)
  @replay = Replay.at_reset()
  @replayed = Fingerprint.new()
  @is_behind = false
}

// Checks the next piece of the file, and returns whether there may be more.
pub fn TraceFile.advance(edit self, map: RegisterMap, edit findings: Report) -> Bool {
  unread = max(@file.size() - @replayed.size, 0)
  next = @file.read_exact(@replayed.size, min(unread, piece_bytes))

  // This has to follow the read. A restart between the two would otherwise go unseen, and the new
  // run's lines would be replayed on the old run's shadow.
  if not @replayed.seems_to_match(@file) {
    @restart(edit findings)
    return true
  }

  piece = next else return true  // The file shrank just before the read.
  @replayed.add(piece)
  @is_behind = piece.size < unread
  for finding in @replay.feed(map, piece) { findings.add(@name, finding) }
  @is_behind
}

// Checks all that has landed, for the last time.
pub fn TraceFile.finish(edit self, map: RegisterMap, edit findings: Report) {
  while @advance(map, edit findings) {}
  if @replay.is_mid_line() {
    findings.unchecked_line(@name, @replay.lines_done + 1, "the line has no end")
  }
}
