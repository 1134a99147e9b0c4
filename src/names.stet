// Which file has each name in the folder. Hard links give a file several.
import io

// A test is a file and not a name, so a renamed trace goes on and a replaced one starts over.
pub data FileId { device: Int, inode: Int }

pub fn FileId.of(stat: io.Stat) -> FileId { FileId { device: stat.device, inode: stat.inode } }

// A simulator leaves logs and waveforms beside its traces, and this program's log may be there too.
pub fn is_trace(name: Str) -> Bool { name.ends_with(".trace") }

pub type Names {
  pub readonly files: Map<Text, FileId> = Map(),
  by_file: Map<FileId, List<Text>> = Map(),  // each file's names, the oldest first
}
  claim every name, id in @files { @by_file.has(id) and @by_file[id].has(name) }
  claim every id, known in @by_file {
    known.size > 0 and every name in known { @files.get(name) == id }
  }

pub fn Names.new() -> Names { Names {} }

// Returns the name to report a file under, or none if it has no name left.
pub fn Names.oldest(self, id: FileId) -> Text? {
  claim if result is some(name) { @files.get(name) == id }
  claim if result is none {
    every _, other in @files { other != id }
  }

  (try @by_file.get(id))[0]
}

pub fn Names.add(edit self, name: Str, id: FileId) {
  require not @files.has(name)
  claim @files.get(name) == id
  claim every other: Text {
    other == name or @files.get(other) == (old @files).get(other)
  }

  @files[name] = id
  @by_file.get_or_insert(id, []).push(name)
}

// Returns the file that had the name.
pub fn Names.remove(edit self, name: Str) -> FileId? {
  claim result == (old @files).get(name) and not @files.has(name)
  claim every other: Text {
    other == name or @files.get(other) == (old @files).get(other)
  }

  id = try @files.swap_remove(name)
  others = @by_file[id].filter(known => known != name)
  if others.is_empty() { @by_file.swap_remove(id) } else { @by_file[id] = others }
  id
}
