import system { FakeDisk, FakeLog }

with Fs, Disk, FileInfo, FileControl = FakeDisk.new(), Log = FakeLog.new()

test "lines that a restart wipes out before they're read are reported as unchecked" {
  map = register_map.parse("CTRL 0 32 0 0")
  Fs.files["a.trace"] = "R 0 000\n".repeat(piece_bytes / 8 + 1).into_bytes()
  file = io.open("a.trace")
  stat = file.stat()
  var trace = TraceFile.new("a.trace", file, stat), findings = Report.new()
  expect trace.advance(map, edit findings)

  io.open_to_write("a.trace").resize(0)
  trace.finish(map, edit findings)
  expect Log.lines == [
    `warn: not checked file="a.trace" line=32769 reason="it was restarted before the rest was read"`,
    `info: test restarted file="a.trace"`,
  ]
}
