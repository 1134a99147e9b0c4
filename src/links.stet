// Symbolic links in the folder, which neither the listing nor the watch follows.
import io

// Whether `name` is a link to a folder that isn't `folder` or below it, whose traces would go
// unseen. This is the only place that looks outside the folder, and it opens nothing there.
pub fn leads_to_outside_folder(folder: Path, name: Str) -> Bool {
  path = folder.inside(name) else panic("the name came from the folder")
  if io.stat_no_follow(path)?.kind != :link { return false }
  target = path.any_links()
  io.stat(target)?.kind == :folder and not io.is_within(target, folder)
}
