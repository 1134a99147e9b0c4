// Remembers what was read from the start of a file, to tell whether the file still begins with it.
//
// Linux reports a truncation as just another write, and a restarted trace may have grown past its
// old size by the time that it's looked at. So only its contents show that it was restarted.
import io
import xxh

const tail_bytes = 4096
const piece_bytes = 256 * 1024

pub type Fingerprint {
  pub readonly size: Size,
  checksum: xxh.Xxh64,
  tail: List<u8>,  // the last bytes that were read
}

pub fn Fingerprint.new() -> Fingerprint {
  Fingerprint { size: 0, checksum: xxh.Xxh64.new(), tail: [] }
}

pub fn Fingerprint.add(edit self, piece: [u8]) {
  @size += piece.size
  @checksum.add(piece)
  @tail.extend(piece.last_items(tail_bytes))
  @tail.remove_range(0, max(@tail.size - tail_bytes, 0))
}

// Compares all that was read, so it takes time in proportion to that.
pub fn Fingerprint.matches(self, file: io.File) -> Bool {
  var checksum = xxh.Xxh64.new()
  for at in 0..@size by piece_bytes {
    piece = file.read_exact(at, min(piece_bytes, @size - at)) else return false
    checksum.add(piece)
  }

  checksum.digest() == @checksum.digest()
}

// Takes a bounded time, by comparing only the end of what was read from a long file.
pub fn Fingerprint.seems_to_match(self, file: io.File) -> Bool {
  if @size <= piece_bytes { return @matches(file) }
  file.read_exact(@size - @tail.size, @tail.size) == @tail
}
