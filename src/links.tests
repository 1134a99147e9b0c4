import system { FakeDisk }

with Fs, Disk, FileInfo, FileControl = FakeDisk.new()

table Name | text: Str {
  up       | ".."
  same     | "."
  folder   | "traces"
  run      | "run1"
  first    | "first"
  second   | "second"
  outside  | "traces_old"
}

type Names = List<Name> where 1 <= it.size <= 4
data Target { names: Names, is_absolute: Bool }

fn link(at: Path, target: Target) {
  start = if target.is_absolute { "{io.real_path(".")}/" } else { "" }
  file_details.make_symlink(
    system.any_path(start + target.names.map(name => name.text).join("/")),
    at,
  )
}

test "a link leads out just when the system would follow it out" (first: Target, second: Target) {
  io.make_folders("traces/run1")
  io.make_folders("traces_old")
  link("traces/first", first)
  link("traces/run1/second", second)
  path: Path = "traces/first"
  end = io.real_path(path) catch io.Error { reason: :missing | :invalid, .. } { return }

  if not "{end}/".starts_with("{io.real_path("traces")}/") {
    expect leads_out("traces", "first")
  } else if not (first.names + second.names).has(:outside) {
    expect not leads_out("traces", "first")
  }
}
