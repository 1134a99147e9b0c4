// The open traces that have lost a name. Each is kept a while in case it comes back, and is let go
// only once the disk says that it has left the folder.
import ./names { FileId, Names }
import ./open_traces { OpenTraces }
import ./report { Report }
import ./search { Search }

const rename_grace = 1s

pub type Unlinked { since: Map<FileId, MonotonicTime> = Map() }

pub fn Unlinked.new() -> Unlinked { Unlinked {} }

pub fn Unlinked.add(edit self, id: FileId) { @since[id] = Clock.monotonic() }

pub fn Unlinked.is_empty(self) -> Bool { @since.is_empty() }

// Closes the traces that have left the folder, and returns them.
pub fn Unlinked.let_go(
  edit self,
  folder: Path,
  names: Names,
  edit traces: OpenTraces,
  edit report: Report,
) -> List<FileId> {
  now = Clock.monotonic()
  var search = Search.new(folder), closed = List<FileId>()
  for id in @since.keys() {
    if now - @since[id] < rename_grace or traces.has_turn(id) { continue }
    if names.oldest(id) is none {
      // If the disk can't say, the trace is kept, and checked to its end when the checker stops.
      if (search.may_find(traces.by_id[id].file) catch _ { true }) { continue }
      traces.close(id, edit report)
      closed.push(id)
    }

    @since.swap_remove(id)
  }

  closed
}
