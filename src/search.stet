// Asks the disk whether an open trace is still in the folder. The watch may be far behind, so its
// silence doesn't show that a trace has left.
import file_details
import io
import unix { FileInfo }
import ./names { FileId, is_trace }

pub type Search {
  folder: Path,
  since: Moment,  // A file that has changed since then may have been renamed as it was listed.
  listed: Set<FileId>? = none,  // the folder's traces, if they've been needed
}

pub fn Search.new(folder: Path) -> Search { Search { folder, since: Clock.now() - 1s } }

// Returns false if the file has no trace's name in the folder.
pub fn Search.may_find(edit self, file: io.File) -> Bool {
  found = FileInfo.real_path_of(file.handle)
  links = file_details.metadata_of(file).links
  if links == 0 { return false }
  if found is :ok(path) {
    top = io.real_path(@folder)
    if is_trace(path) and path.starts_with("{top.trim_suffix("/")}/") { return true }
    if links == 1 { return false }
  }

  // Linux only follows the name that the file was opened by, so its others have to be looked for.
  @is_listed(FileId.of(file.stat())) or file_details.metadata_of(file).changed.moment() > @since
}

fn Search.is_listed(edit self, id: FileId) -> Bool {
  if @listed is none {
    // The checker's own scans report a subfolder that can't be read.
    entries = io.walk(@folder, enter: _ => true, on_failure: (_, _) => {})
    @listed =
      Set.of(entries.filter(entry => is_trace(entry.name)).map(entry => FileId.of(entry.stat)))
  }

  @listed is some(ids) and ids.has(id)
}
