// Symbolic links in the folder, which neither the listing nor the watch follows.
import file_details
import io
import system

const max_links = 40  // Linux takes a longer chain for a loop.

fn names_in(path: Str) -> List<Text> {
  path.split('/').filter(name => name != "" and name != ".").map(name => copy name)
}

// Returns none if `name` isn't a link, or is no longer there.
fn target_of(folder: Path, name: Str) -> Text? {
  path = folder.inside(name) else panic("the name has no . or .. in it")
  {
    if io.stat_no_follow(path)?.kind != :link { return none }
    system.decode_file_name(file_details.link_target(path))
  } catch io.Error { reason: :missing | :not_folder, .. } {
    none
  }
}

// An absolute target may name the folder as the command line does, by way of a link.
fn with_real_folder(folder: Path, target: Str) -> Text {
  if not target.starts_with("/") { return target }
  below = folder.relative_path_of(target) catch _ { return target }
  "{io.real_path(folder)}/{below}"
}

// Whether `name` is a link that leads out of `folder`, by itself or by way of others.
//
// The links are followed by hand, so that nothing outside is looked at. The system would refuse
// that just as it refuses a subfolder that can't be read, and would put its own line in the log.
pub fn leads_out(folder: Path, name: Str) -> Bool {
  if target_of(folder, name) is none { return false }
  top = names_in(io.real_path(folder))
  var here = copy top, ahead = names_in(name).reversed(), followed = 0
  while ahead.pop() is some(next) {
    if next == ".." { _ = here.pop() } else { here.push(next) }

    // The real path has no links in it, so there's no need to look at the folders along it.
    if top.starts_with(here) { continue }
    if not here.starts_with(top) { return true }
    target = target_of(folder, here[top.size..].join("/")) else continue
    followed += 1
    if followed > max_links { fail io.error(folder, :invalid) }
    _ = here.pop()
    if target.starts_with("/") { here.clear() }
    ahead.append(names_in(with_real_folder(folder, target)).reversed())
  }

  not here.starts_with(top)
}
