// The failures and the timings that a simulated machine doesn't bring about by itself.
import system { Disks, FakeDisk, FakeLog }
import tasks
import unix { FakeWatch }
import ./runner { Loss, Runner, Step }
import ./writer { Write, Writer }

with Fs, Disk, Disks, FileInfo, FileControl = FakeDisk.new(), Log = FakeLog.new()
with Watch = FakeWatch.new()

fn open_with_good_trace() -> Checker {
  Fs.files["traces/a.trace"] = copy "R 0 0\n".bytes
  Checker.open("traces", register_map.parse("CTRL 0 32 0 0"), :strict)
}

fn warnings() -> List<Text> {
  Log.lines.filter(line => line.starts_with("warn: not checked"))
}

test "a read that fails keeps the run from passing" {
  var checker = open_with_good_trace()
  Disk.read_at.answer_next(:failed(:denied))
  if each(false, true) { checker.take_turn() }
  expect checker.finish().conclude() == :incomplete
  expect warnings() == [`warn: not checked file="a.trace" reason="access is denied"`]
}

test "a trace that was announced and never found keeps the run from passing" {
  var checker = open_with_good_trace()
  checker.notice(unix.Change { id: 1, kind: :created, name: copy "brief.trace".bytes })
  checker.notice(unix.Change { id: -1, kind: :events_lost })
  expect checker.finish().conclude() == :incomplete
  expect warnings()
    == [`warn: not checked file="brief.trace" reason="it was gone before it could be opened"`]
}

test "after changes are lost, a hard-linked trace has the name that's left" {
  var checker = open_with_good_trace()
  file_details.make_hard_link("traces/a.trace", "traces/b.trace")
  io.remove("traces/a.trace")
  file_details.append("traces/b.trace", "R 0 1\n", 0o644)
  checker.notice(unix.Change { id: -1, kind: :events_lost })
  while checker.is_busy() { checker.take_turn() }
  expect Log.lines.size == 2
  expect Log.lines[1].starts_with(`error: mismatch file="b.trace" line=2 `)
}

fn times_reported(value: Int) -> Int {
  Log.lines.count(line => line.ends_with("actual=\"0x{value.hex(8)}\""))
}

fn expect_each_checked_once(steps: [Step]) {
  var run = Runner.new()
  for step in steps { run.run(step) }
  report = run.finish()
  expect warnings() == []
  expect report.tests == run.written.size
  expect run.written.all(value => times_reported(value) == 1)
}

type Steps = List<Step> where it.size <= 30

test "however traces are filed away and however late it hears, each is checked once" (
  steps: Steps,
) {
  expect_each_checked_once(steps)
}

type Event = step(Step) | loss(Loss)
type Events = List<Event> where it.size <= 30

test "however late it hears, an announced trace is checked or keeps the run from passing" (
  events: Events,
) {
  var run = Runner.new()
  for event in events {
    match event {
      :step(step) => run.run(step)
      :loss(loss) => run.lose(loss)
    }
  }

  report = run.finish()
  expect run.written.all(value => times_reported(value) <= 1)
  expect report.unchecked > 0 or run.announced.all(value => times_reported(value) == 1)
}

fn Checker.hear(edit self, kind: unix.ChangeKind, name: Text, move_id: Int = 0) {
  @notice(unix.Change { id: 1, kind, move_id, name: copy name.bytes })
}

test "a trace that's opened in place of an earlier one doesn't hide that one's loss" {
  var checker = open_with_good_trace()
  io.save("traces/cur.trace", "R 0 0\n")  // The first has been renamed and removed by now.
  checker.hear(:created, "cur.trace")
  io.rename("traces/cur.trace", "traces/second.trace")
  checker.hear(:moved_away, "cur.trace", 1)
  checker.hear(:moved_here, "first.trace", 1)
  checker.hear(:removed, "first.trace")
  checker.hear(:created, "cur.trace")
  checker.hear(:moved_away, "cur.trace", 2)
  checker.hear(:moved_here, "second.trace", 2)
  expect checker.finish().conclude() == :incomplete
  expect warnings()
    == [`warn: not checked file="first.trace" reason="it was gone before it could be opened"`]
}

test "a trace that moves with its folder just after it's listed is found under its real name" {
  expect_each_checked_once([
    :write(:cur, true),
    :move_folder(:cur, none),
    :write(:cur, true),
    :fetch,
    :move_folder(:cur, :tmp),
    :move_folder(:tmp, none),
  ])
}

test "a listed trace isn't lost with an earlier folder of the same name" {
  expect_each_checked_once([
    :clear_away(:cur),
    :write(:cur, true),
    :fetch,
    :move_folder(:cur, none),
  ])
}

test "a listed trace that never turns up keeps the run from passing" {
  var run = Runner.new()
  for step in [Step.write(:cur, true), :fetch, :move_folder(:cur, :tmp)] { run.run(step) }
  run.lose(each(Loss.remove(0), :move_out(0), :remove_folder(:tmp), :move_folder_out(:tmp)))
  run.run(:write(:cur, true))
  _ = run.finish()
  expect warnings()
    == [`warn: not checked file="cur/1.trace" reason="it was gone before it could be opened"`]
}

// Otherwise, with simulators that outrun the checker, each trace would take longer than the last.
test "a trace doesn't take longer to finish for all that it gains while another is finished" {
  Fs.files["traces/a.trace"] = copy "R 0 0 #{".".repeat(250_000)}\n".repeat(30).bytes
  Fs.files["traces/b.trace"] = []
  var checker = Checker.open("traces", register_map.parse("CTRL 0 32 0 0"), :strict)
  line = Write { text: "R 0 1 #{".".repeat(100_000)}\n" }
  report = with Disk = Writer.new("traces/b.trace", [line], true) { checker.finish() }
  expect report.mismatches < 10 and report.unchecked == 0
}

type Exit = removed | moved_out | no_longer_a_trace

test "a trace isn't let go while it has a name in the folder, even one that it wasn't opened by" {
  var checker = open_with_good_trace()
  file_details.make_hard_link("traces/a.trace", "traces/b.trace")
  match each(Exit.all) {
    :removed => io.remove("traces/a.trace")
    :moved_out => io.rename("traces/a.trace", "a.old")
    :no_longer_a_trace => io.rename("traces/a.trace", "traces/a.old")
  }

  checker.hear(:moved_away, "a.trace", 1)
  checker.catch_up_on_chores()
  expect checker.finish().tests == 1
}

test "a trace is let go once it has no name in the folder, wherever else it has one" {
  var checker = open_with_good_trace()
  open_before = Fs.open_count()
  io.make_folders("traces_old")
  if each(false, true) { file_details.make_hard_link("traces/a.trace", "link.trace") }
  match each(Exit.all) {
    :removed => io.remove("traces/a.trace")
    :moved_out => io.rename("traces/a.trace", "traces_old/a.trace")
    :no_longer_a_trace => io.rename("traces/a.trace", "traces/a.trace.1")
  }

  checker.hear(:moved_away, "a.trace", 1)
  checker.catch_up_on_chores()
  expect Fs.open_count() == open_before - 1
}

fn Checker.catch_up_on_chores(edit self) {
  while @is_busy() { @take_turn() }
  _ = tasks.sleep(3s)
  @do_chores()
}
