// One test's open trace file, and how far it has been checked.
import io
import ./register_map { RegisterMap }
import ./replay { Replay }
import ./report { Report }

const piece_bytes = 256 * 1024

pub type TraceFile {
  pub name: Text,  // its path below the folder
  file: io.File,
  replay: Replay,
  offset: Size = 0,  // how many bytes have been replayed
}

pub fn TraceFile.new(name: Str, take file: io.File) -> TraceFile {
  TraceFile { name, file, replay: Replay.at_reset() }
}

// Checks the next piece of the file, and returns whether there's more.
pub fn TraceFile.advance(edit self, map: RegisterMap, edit findings: Report) -> Bool {
  size = @file.size()
  piece = @file.read_exact(@offset, (size - @offset).clamp(0, piece_bytes)) else return true
  @offset += piece.size
  for finding in @replay.feed(map, piece) { findings.add(@name, finding) }
  @offset < size
}

// Checks all that has landed, for the last time.
pub fn TraceFile.finish(edit self, map: RegisterMap, edit findings: Report) {
  while @advance(map, edit findings) {}
  if @replay.is_mid_line() {
    findings.unchecked_line(@name, @replay.lines_done + 1, "the line has no end")
  }
}
