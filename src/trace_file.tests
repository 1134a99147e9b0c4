import system { FakeDisk, FakeLog }
import tasks
import ./writer { Write, Writer }

with Fs, Disk, FileInfo, FileControl = FakeDisk.new(), Log = FakeLog.new()

fn device() -> RegisterMap { register_map.parse("CTRL 0 32 0 0") }

// Replaces the trace's contents in place.
fn write(text: Str) {
  file = io.open_to_write("a.trace")
  file.resize(0)
  file.write_at(0, text)
}

fn open_trace() -> TraceFile {
  file = io.open("a.trace")
  details = file_details.metadata_of(file)
  TraceFile.new("a.trace", file, details, :strict)
}

fn TraceFile.catch_up(edit self, edit report: Report) {
  while @advance(device(), edit report) {}
}

// Ten lines, which take an audit more than one step.
fn padding() -> Text { "# {".".repeat(250_000)}\n".repeat(10) }

const restarted = `info: test restarted file="a.trace"`
const no_access = `warn: not checked file="a.trace" reason="it has no access"`

test "lines that a restart wipes out before they're read are reported as unchecked" {
  write("R 0 000\n".repeat(piece_bytes / 8 + 1))
  var trace = open_trace(), report = Report.new()
  expect trace.advance(device(), edit report)

  write("")
  trace.finish(device(), edit report)
  expect Log.lines == [
    `warn: not checked file="a.trace" line=32769 reason="it was restarted before the rest was read"`,
    restarted,
    no_access,
  ]
}

test "a trace that's truncated ahead of what was read has lost the lines that were seen there" {
  write("R 0 000\n".repeat(piece_bytes / 8 + 1) + "R 0 001\n")
  var trace = open_trace(), report = Report.new()
  has_had_turn = each(false, true)
  if has_had_turn { expect trace.advance(device(), edit report) }

  io.open_to_write("a.trace").resize(if has_had_turn { piece_bytes + 8 } else { 0 })
  trace.finish(device(), edit report)
  expect Log.lines[..2] == [
    `warn: not checked file="a.trace" line=`
      + (if has_had_turn { "32769" } else { "1" })
      + ` reason="it was restarted before the rest was read"`,
    restarted,
  ]
  expect Log.lines[2..].join("\n") == if has_had_turn { "" } else { no_access }
}

test "a fault that's found during an audit waits for the next" {
  write("W 0 1 f\n{padding()}")
  var trace = open_trace(), report = Report.new()
  trace.catch_up(edit report)
  trace.request_audit()
  expect trace.advance(device(), edit report)  // The audit has now passed the first line.

  write("W 0 2 f\n{padding()}R 0 2\n")
  trace.catch_up(edit report)
  expect Log.lines == [restarted]
}

test "a fault that a restart wipes out during its audit is reported as unchecked" {
  write(padding())
  var trace = open_trace(), report = Report.new()
  trace.catch_up(edit report)
  io.open_to_write("a.trace").add("R 0 1\n")
  expect trace.advance(device(), edit report)

  is_emptied = each(true, false)
  write(if is_emptied { "" } else { "{padding()}R 0 0\n" })
  trace.finish(device(), edit report)
  expect Log.lines[..2] == [
    `warn: not checked file="a.trace" line=11`
      + ` reason="it was restarted before a fault in the line was confirmed"`,
    restarted,
  ]
  expect Log.lines[2..].join("\n") == if is_emptied { no_access } else { "" }
}

// Lands a line in two parts, and restarts the trace while the line's fault is being confirmed.
fn restart_during_audit(line: Str, cut: Size, new_line: Str) -> Report {
  write(padding() + line[..cut])
  var trace = open_trace(), report = Report.new()
  trace.catch_up(edit report)
  io.open_to_write("a.trace").add(line[cut..])
  expect trace.advance(device(), edit report)

  write(padding().replace(".\n", "!\n") + new_line)
  trace.finish(device(), edit report)
  report
}

test "a skipped write isn't forgotten because the new run's line has the same end" {
  expect restart_during_audit("W 0 xx 1\n", 6, "W 0 12 1\n").conclude() == :incomplete
}

test "wherever a line was cut, a fault that a restart wipes out is reported as unchecked" {
  (line, mended) =
    each(("W 0 x 1\n", "W 0 0 1\n"), ("R 0 100\n", "R 0 000\n"), ("R 8 000\n", "R 0 000\n"))
  cut = each(0..8)
  report = restart_during_audit(line, cut, mended)
  expect report.mismatches == 0 and report.unchecked == 1
}

test "a line that a restart leaves as it was is just judged again, wherever it was cut" {
  report = restart_during_audit("R 0 100\n", each(0..8), "R 0 100\n")
  expect report.tests == 1 and report.mismatches == 1 and report.unchecked == 0
}

test "a rewrite that keeps the size and the time of the last write isn't taken for no change" {
  write("W 0 1 f\n{padding()}R 0 1\n")
  modified = io.open("a.trace").stat().modified
  _ = tasks.sleep(each(0s, 1m))
  var trace = open_trace(), report = Report.new()
  trace.catch_up(edit report)

  write("W 0 2 f\n{padding()}R 0 1\n")
  file_details.set_times("a.trace", modified, modified)
  trace.finish(device(), edit report)
  expect Log.lines[0] == restarted and report.mismatches == 1
}

test "a trace that hasn't changed isn't read again to confirm a fault" {
  write("{padding()}R 0 1\n")
  _ = tasks.sleep(1m)
  var trace = open_trace(), report = Report.new()
  trace.finish(device(), edit report)
  expect report.mismatches == 1
  bytes_read = Disk.read_at.calls.sum(call => if call.result is some(:ok(n)) { n } else { 0 })
  expect padding().size < bytes_read < padding().size + 2 * piece_bytes
}

type Blocks = Int where 0 <= it <= 4
type Event = turn | grow(Blocks) | cut_and_turn(kept: Blocks)
type Events = List<Event> where it.size <= 12

// A wrong read that no other block has. A turn reads two and a half blocks.
fn block(value: Int) -> Text { "R 0 {value.hex(8)} #".pad_end(block_bytes - 1) + "\n" }

const block_bytes = 100_000

test "a wrong read that was there when the checker looked never goes unmentioned" (
  first: Blocks,
  events: Events,
) {
  var in_file = List.filled_by(first, at => at + 1), written: Int = first
  write(in_file.map(value => block(value)).join(""))
  var trace = open_trace(), report = Report.new(), seen = Set.of(in_file)
  for event in events {
    if event is :grow(blocks) {
      for _ in 0..blocks {
        written += 1
        in_file.push(written)
        io.open_to_write("a.trace").add(block(written))
      }

      continue
    }

    if event is :cut_and_turn(kept) {
      in_file.truncate(kept)
      io.open_to_write("a.trace").resize(in_file.size * block_bytes)
    }

    _ = trace.advance(device(), edit report)
    seen.extend(in_file)
  }

  trace.finish(device(), edit report)
  seen.extend(in_file)
  missed = seen.filter(value => not Log.lines.any(line => line.contains("0x{value.hex(8)}")))
  empty = Int(in_file.is_empty())
  expect Log.lines.count(line => line == no_access) == empty
  expect missed.is_empty() or report.unchecked > empty
  if not events.any(event => event is :cut_and_turn(_)) {
    expect report.mismatches == written and report.unchecked == empty
  }
}

// Some text for a simulator to write at once. Only a block is a fault, unless it follows a half.
type Burst = blocks(Blocks) | long_comment | half_line | long_half_line | line_end

fn Burst.printed(self) -> Text {
  match self {
    :blocks(count) => block(1).repeat(count)
    :long_comment => "#".pad_end(piece_bytes + 100) + "\n"
    :half_line => "R 0 0 #"
    :long_half_line => "R 0 0 #".pad_end(piece_bytes + 100)
    :line_end => "\n"
  }
}

type Bursts = List<Burst> where it.size <= 4

test "finishing checks what had landed, ends, and calls a line endless only where the file ended" (
  before: Bursts,
  meanwhile: Bursts,
  is_endless: Bool,
) {
  landed = "R 0 0\n" + before.map(burst => burst.printed()).join("")
  write(landed)
  var trace = open_trace(), report = Report.new()
  writes = meanwhile.map(burst => Write { text: burst.printed() })
  var simulator = Writer.new("a.trace", writes, is_endless)
  with Disk = edit simulator { trace.finish(device(), edit report) }

  expect report.mismatches >= landed.lines().count(line => line.starts_with("R 0 00000001"))
  text = io.read("a.trace")
  if text == landed.bytes { expect report.unchecked == Int(not landed.ends_with("\n")) }
  fair_warnings = simulator.sizes.filter(size => text[size - 1] != '\n').map(size => {
    line = text[..size].split('\n').count()
    `warn: not checked file="a.trace"` + " line={line} reason=\"the line has no end\""
  })

  expect Log.lines.all(line => not line.starts_with("warn") or fair_warnings.has(line))
}

test "a half line that had landed passes only if it's ended in time" {
  write("{padding()}R 0 0")
  rest = each("\n", "", "0")
  var trace = open_trace(), report = Report.new()
  writes = List.filled(5, Write { text: "" }) + [Write { text: rest }]
  with Disk = Writer.new("a.trace", writes, false) { trace.finish(device(), edit report) }
  expect report.unchecked == Int(rest != "\n")
}

test "finishing ends, without passing, though the trace is restarted again and again" {
  write(padding())
  var trace = open_trace(), report = Report.new()
  writes = ["0", "00"].map(value => Write { text: "R 0 {value}\n{padding()}", is_restart: true })
  with Disk = Writer.new("a.trace", writes, true) { trace.finish(device(), edit report) }
  expect report.conclude() == :incomplete
}
