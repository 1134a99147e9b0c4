// Remembers what was read from the start of a file, to tell whether the file still begins with it.
//
// Linux reports a truncation as just another write, and a restarted trace may have grown past its
// old size by the time that it's looked at. So only its contents show that it was restarted.
import io
import system
import unix
import xxh

// None of these sizes has to agree with another, or with that of the pieces that are replayed.
const max_whole_bytes = 256 * 1024  // Up to this size, a quick check compares the whole file.
const tail_bytes = 4096             // Beyond it, a quick check compares this much of the end.
const read_bytes = 256 * 1024       // A comparison reads this much at once,
const step_bytes = 1024 * 1024      // and this much in a step, in about a quarter of a turn's time.

pub type Fingerprint {
  pub readonly size: Size,
  checksum: xxh.Xxh64,
  tail: List<u8>,  // the last bytes that were read
}

pub fn Fingerprint.new() -> Fingerprint {
  Fingerprint { size: 0, checksum: xxh.Xxh64.new(), tail: [] }
}

pub fn Fingerprint.add(edit self, piece: [u8]) {
  @size += piece.size
  @checksum.add(piece)
  @tail.extend(piece.last_items(tail_bytes))
  @tail.remove_range(0, max(@tail.size - tail_bytes, 0))
}

// Takes a bounded time, by comparing only the end of what was read from a long file.
pub fn Fingerprint.seems_to_match(self, file: io.File) -> Bool {
  if @size > max_whole_bytes {
    return file.read_exact(@size - @tail.size, @tail.size) == @tail
  }

  Span { at: 0, size: @size, digest: @checksum.digest() }.is_in(file)
}

// Some bytes that were read from a file, and where.
pub type Span { at: Size, size: Size, digest: u64 }

pub fn Span.of(at: Size, bytes: [u8]) -> Span {
  Span { at, size: bytes.size, digest: xxh.xxh64(bytes) }
}

pub fn Span.is_in(self, file: io.File) -> Bool {
  bytes = file.read_exact(@at, @size) else return false
  xxh.xxh64(bytes) == @digest
}

// Compares a file with all that had been read at some moment, a step at a time.
pub type Comparison { size: Size, digest: u64, done: Size = 0, checksum: xxh.Xxh64 }
pub type Outcome = same | different | unfinished

pub fn Fingerprint.start_comparison(self) -> Comparison {
  Comparison { size: @size, digest: @checksum.digest(), checksum: xxh.Xxh64.new() }
}

pub fn Comparison.step(edit self, file: io.File) -> Outcome {
  end = min(@done + step_bytes, @size)
  while @done < end {
    piece = file.read_exact(@done, min(read_bytes, end - @done)) else return :different
    @checksum.add(piece)
    @done += piece.size
  }

  if @done < @size {
    :unfinished
  } else if @checksum.digest() == @digest {
    :same
  } else {
    :different
  }
}

// While a file has the same Version, it hasn't been written. No program can set `changed` back.
pub type Version { size: Int, changed: system.FileTime }

// Returns none if the file has only just changed, since another write in the same tick of the
// disk's clock would leave its time as it is. Some disks count in whole seconds.
pub fn Version.of(details: unix.Metadata) -> Version? {
  tick = if details.changed.subsecond_nanos == 0 { 2s } else { 20ms }
  if Clock.now() - details.changed.moment() <= tick { return none }
  Version { size: details.size, changed: details.changed }
}
