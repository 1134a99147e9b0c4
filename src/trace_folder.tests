// What a simulator does to the folder of traces, for the tests. Each name is a path below it.
import file_details
import io
import server/scenarios { main_host }

pub fn path_of(name: Str) -> Path {
  folder: Path = "traces"
  folder.inside(name) else panic("the name is a relative path")
}

// Changes files on the checker's machine, as another program would.
pub fn simulator(action: fn() fails io.Error) {
  main_host().run_function(() => action() catch e { panic("{e}") })
}

pub fn append(name: Str, text: Str) {
  simulator(() => file_details.append(path_of(name), text, 0o644))
}

// Truncates the trace and writes it again, all before the checker can look.
pub fn rewrite(name: Str, text: Str) {
  main_host().edit_disk((edit disk) => disk.write_file("traces/{name}", text))
  simulator(() => io.open_to_write(path_of(name)).resize(text.size))
}

// Writes a new file, and renames it over any that has the name.
pub fn save(name: Str, text: Str) { simulator(() => io.save(path_of(name), text)) }

pub fn remove(name: Str) { simulator(() => io.remove(path_of(name))) }

pub fn rename(from: Str, to: Str) { simulator(() => io.rename(path_of(from), path_of(to))) }

pub fn move_out(name: Str, to: Path) { simulator(() => io.rename(path_of(name), to)) }

// Exchanges two names in one step, as `mv --exchange` does.
pub fn swap_names(one: Str, other: Str) {
  simulator(() => {
    is_swapped = io.Folder.open_to_edit("traces").swap(one, other)
    if not is_swapped { panic("the simulated disk can swap names") }
  })
}

pub fn make_folder(name: Str) { simulator(() => io.make_folders(path_of(name))) }

pub fn remove_folder(name: Str) { simulator(() => io.remove_tree(path_of(name))) }

pub fn link(name: Str, target: Path) {
  simulator(() => file_details.make_symlink(target, path_of(name)))
}

pub fn hard_link(name: Str, to: Str) {
  simulator(() => file_details.make_hard_link(path_of(to), path_of(name)))
}
