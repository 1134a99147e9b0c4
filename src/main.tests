// Runs the real main on a simulated machine, for the tests in scenes/.
import file_details
import io
import tasks
import server/scenarios {
  CommandResult, HostProcess, main_host, run_command, start_command, write_file,
}
import ./log_lines { WrongRead, no_access, wrong_reads_in }
import ./simulation { Simulation, Steps }
import ./trace_folder {
  append, hard_link, link, make_folder, move_out, remove, remove_folder, rename, rewrite, save,
  simulator, swap_names,
}

pub const device = "CTRL 0 32 a5 0\nSTATUS 4 8 80 f0\nKEY 10 128 0 0\n"

pub fn with_device(scene: fn()) {
  files: List<(Str, [u8])> = [("device.map", device), ("traces/sim.log", "not a trace\n")]
  scenarios.run(main, autostart: false, files: files, scene)
}

pub fn check_once(options: Str = "") -> CommandResult {
  run_command("--once {options} device.map traces")
}

// Checks these traces as a.trace, b.trace and so on. The log leaves out the start of each test.
pub fn expect_run(map: Str, traces: [Str], exit_code: Int, log: [Str], options: Str = "") {
  with_device(() => {
    write_file("device.map", map)
    for at, text in traces { write_file("traces/{"abc"[at..at + 1]}.trace", text) }
    result = check_once(options)
    expect result.stderr.lines().filter(line => not line.starts_with("info: test started")) == log
    expect result.exit_code == exit_code
  })
}

// Checks a folder that has these files, and expects this text somewhere in the log.
pub fn expect_folder(map: Str, files: [(Str, Str)], exit_code: Int, logged: Str) {
  with_device(() => {
    write_file("device.map", map)
    for (name, text) in files { write_file("traces/{name}", text) }
    result = check_once()
    expect result.exit_code == exit_code and result.stdout == "" and result.stderr.contains(logged)
  })
}

// Gives the checker time to react, though far less than a person would notice.
pub fn pause() { scenarios.wait(50ms) }

pub fn start_following(options: Str = "") -> HostProcess {
  process = start_command("{options} device.map traces")
  pause()
  process
}

// Returns where each mismatch so far was, as in "a.trace:3".
pub fn mismatches(process: HostProcess) -> List<Text> {
  pause()
  wrong_reads_in(process.stderr()).map(read => "{read.file}:{read.line}")
}

// Stops the checker, and returns its last line.
pub fn stop(process: HostProcess, exit_code: Int) -> Text {
  process.signal(:term)
  expect process.wait_for_exit(1s) == exit_code
  process.stderr().lines().last() else panic("it logged nothing")
}

test "a mismatch is reported as it lands, and only once" with scenarios {
  with_device(() => {
    append("early.trace", "R 0 0\nW 0 1 f\n")
    process = start_following()
    expect mismatches(process) == ["early.trace:1"]

    append("late.trace", "R 0 a5\nR 0 1\n")
    expect mismatches(process) == ["early.trace:1", "late.trace:2"]

    append("early.trace", "R 0 1\nR 0 a5\n")
    expect mismatches(process) == ["early.trace:1", "late.trace:2", "early.trace:4"]
    expect stop(process, 1) == "error: failed tests=2 mismatches=3 unchecked=0"
  })
}

test "half a line isn't judged until the rest lands" with scenarios {
  with_device(() => {
    process = start_following()
    append("a.trace", "R 0 a")
    scenarios.wait(1m)
    append("a.trace", "5\n")
    expect stop(process, 0) == "info: passed tests=1 mismatches=0 unchecked=0"
  })
}

test "a trace in a new subfolder is followed" with scenarios {
  with_device(() => {
    process = start_following()
    write_file("traces/dma/seed1/a.trace", "R 0 0\n")
    expect mismatches(process) == ["dma/seed1/a.trace:1"]
    _ = stop(process, 1)
  })
}

const leads_out = `reason="it's a link that leads out of the folder"`

test "a link that leads out keeps the run from passing, whatever it leads to" with scenarios {
  name = each("run2", "run2.trace")
  target: Path = each(
    "../elsewhere",
    "../elsewhere/b.trace",
    "../device.map",
    "../nowhere",
    "../private/run2",
    "..",
    "/",
    "run1/../../elsewhere",
  )
  with_device(() => {
    write_file("traces/run1/a.trace", "R 0 a5\n")
    write_file("elsewhere/b.trace", "R 0 0\n")
    simulator(() => file_details.make_folder("private", 0))
    process = start_following()
    link(name, target)
    pause()
    warning = "warn: not checked file=\"{name}\" {leads_out}"
    expect process.stderr().contains(warning)
    expect stop(process, 3) == "warn: incomplete tests=1 mismatches=0 unchecked=1"

    result = check_once()
    expect result.exit_code == 3 and result.stderr.contains(warning)
  })
}

test "a link that comes to lead out by way of another is reported at the end" with scenarios {
  with_device(() => {
    append("a.trace", "R 0 a5\n")
    link("latest", "run2/dma")
    process = start_following()
    link("run2", "../elsewhere")
    expect stop(process, 3) == "warn: incomplete tests=1 mismatches=0 unchecked=2"
    expect process.stderr().contains(`file="latest" ` + leads_out)
  })
}

test "a subfolder or a link that can't be looked into keeps the run from passing" with scenarios {
  with_device(() => {
    append("a.trace", "R 0 a5\n")
    process = start_following()
    simulator(() => file_details.make_folder("traces/private", 0))
    link("run2", "private/run2")
    link("loop", "loop")
    pause()
    warnings = [
      `warn: not checked file="private" reason="access is denied"`,
      `warn: not checked file="run2" reason="access is denied"`,
      `warn: not checked file="loop" reason="the path or the operation is invalid"`,
    ]
    expect warnings.all(warning => process.stderr().contains(warning))
    expect stop(process, 3) == "warn: incomplete tests=1 mismatches=0 unchecked=3"

    result = check_once()
    expect result.exit_code == 3 and warnings.all(warning => result.stderr.contains(warning))
  })
}

test "a link that leads to somewhere in the folder is left alone" with scenarios {
  with_device(() => {
    write_file("traces/run1/a.trace", "R 0 a5\n")
    link("latest", "run1")
    link("top", ".")
    link("run1/log", "../sim.log")
    link("again", "../traces/latest/log")
    link("broken", "nowhere")
    link("below_a_file", "sim.log/nowhere")
    expect stop(start_following(), 0) == "info: passed tests=1 mismatches=0 unchecked=0"
  })
}

test "a line whose change was never reported is checked before it exits" with scenarios {
  with_device(() => {
    process = start_following()
    main_host().edit_disk((edit disk) => { disk.files["traces/a.trace"] = copy "R 0 0\n".bytes })
    expect mismatches(process).is_empty()
    process.signal(each(:int, :term, :hup))
    expect process.wait_for_exit(1s) == 1
    expect mismatches(process) == ["a.trace:1"]
  })
}

test "tests that write the same register at the same time don't disturb each other" with scenarios {
  with_device(() => {
    process = start_following()
    _ = tasks.map([1, 2, 3], number => {
      for round in 0..5 {
        append("{number}.trace", "W 0 {number}{round} f\nR 0 {number}")
        _ = tasks.sleep(1ms * number)
        append("{number}.trace", "{round}\n")
      }
    })

    expect stop(process, 0) == "info: passed tests=3 mismatches=0 unchecked=0"
  })
}

test "it stops, without passing, if the folder is removed" with scenarios {
  with_device(() => {
    append("a.trace", "R 0 a5\n")
    process = start_following()
    simulator(() => io.remove_tree("traces"))
    expect process.wait_for_exit(5s) == 3
    expect process.stderr().contains(`not checked file="." reason="no such file or folder"`)
  })
}

test "it doesn't pass by reading another folder that its link has been pointed at" with scenarios {
  with_device(() => {
    write_file("traces/run1/first.trace", "R 0 a5\n")
    write_file("traces/run2/a.trace", "R 0 a5\n")
    link("latest", "run1")
    process = start_command("device.map traces/latest")
    pause()
    remove("latest")
    link("latest", "run2")
    append("run1/a.trace", "R 0 0\n")
    pause()
    expect stop(process, 3).ends_with("mismatches=0 unchecked=1")
    expect process.stderr().contains(`not checked file="."`)
  })
}

type Departure = removed | moved | parent_moved | link_removed

test "however its path stops leading to the folder, it finishes the open traces and says so"
    with scenarios {
  (departure, is_replaced, is_stopped) = (each(Departure.all), each(false, true), each(false, true))
  with_device(() => {
    write_file("traces/all/run1/a.trace", "R 0 a5\n")
    link("latest", "all/run1")
    folder = if departure is :link_removed { "traces/latest" } else { "traces/all/run1" }
    process = start_command("device.map {folder}")
    pause()
    process.signal(:stop)
    append("all/run1/a.trace", "R 0 0\n")
    match departure {
      :removed => remove_folder("all/run1")
      :moved => rename("all/run1", "all/old")
      :parent_moved => rename("all", "old")
      :link_removed => remove("latest")
    }

    if is_replaced { write_file("{folder}/b.trace", "R 0 a5\n") }
    process.signal(:cont)
    if is_stopped { process.signal(:term) }
    expect process.wait_for_exit(2s) == 1
    expect process.stderr().contains(`not checked file="."`)
    expect process.stderr().ends_with("failed tests=1 mismatches=1 unchecked=1\n")
  })
}

test "a truncated trace starts over from reset, and no other test does" with scenarios {
  with_device(() => {
    append("a.trace", "W 0 1 f\nR 0 0\nR 0")
    append("b.trace", "W 0 2 f\n")
    process = start_following()
    rewrite("a.trace", "")
    pause()
    append("a.trace", "R 0 a5\nR 0 0\n")
    append("b.trace", "R 0 2\n")
    expect mismatches(process) == ["a.trace:2", "a.trace:2"]
    expect process.stderr().count(`info: test restarted file="a.trace"`) == 1
    expect stop(process, 1) == "error: failed tests=3 mismatches=2 unchecked=0"
  })
}

test "--resync follows two tests at once, and a restart forgets what it believed" with scenarios {
  with_device(() => {
    process = start_following("--resync")
    append("a.trace", "R 0 1\nR 0")
    append("b.trace", "R 0 2\n")
    expect mismatches(process) == ["a.trace:1", "b.trace:1"]

    append("a.trace", " 1\n")
    pause()
    rewrite("a.trace", "R 0 a5\nR 0 1\nR 0 1\n")
    append("b.trace", "R 0 2\n")
    expect mismatches(process) == ["a.trace:1", "b.trace:1", "a.trace:2"]
    expect stop(process, 1) == "error: failed tests=3 mismatches=3 unchecked=0"
  })
}

test "a restart makes every bit known again, and the run still doesn't pass" with scenarios {
  (read, exit_code) = each(("a5", 3), ("12", 1))
  with_device(() => {
    append("a.trace", "W 0 xx 1\nR 0 12\n")
    process = start_following()
    expect mismatches(process).is_empty()
    rewrite("a.trace", "R 0 {read}\n")
    expect stop(process, exit_code).ends_with("unchecked=1")
  })
}

test "a RESET in one test disturbs no other" with scenarios {
  with_device(() => {
    append("a.trace", "W 0 1 f\n")
    append("b.trace", "W 0 2 f\n")
    process = start_following()
    append("a.trace", "RES")
    pause()
    append("a.trace", "ET\nR 0 a5\n")
    pause()
    append("b.trace", "R 0 2\n")
    expect stop(process, 0) == "info: passed tests=2 mismatches=0 unchecked=0"
  })
}

test "an empty trace is reported once it's let go, and only for its last run" with scenarios {
  with_device(() => {
    append("late.trace", "# seed 7\n")
    append("crashed.trace", "R 0 a5\n")
    process = start_following()
    rewrite("late.trace", "")
    rewrite("crashed.trace", "")
    scenarios.wait(1m)
    append("late.trace", "R 0 a5\n")
    expect not process.stderr().contains("warn")

    warning = `warn: not checked file="crashed.trace" ` + no_access
    if each(false, true) {
      remove("crashed.trace")
      scenarios.wait(3s)
      expect process.stderr().contains(warning)
    }

    expect stop(process, 3) == "warn: incomplete tests=4 mismatches=0 unchecked=1"
    expect process.stderr().contains(warning)
  })
}

// This is more than the checker reads at once, and more than it compares whole at each write.
fn padding() -> Text { "# {".".repeat(997)}\n".repeat(300) }

test "a restart is seen even if the trace has grown back" with scenarios {
  start = each("", padding())
  with_device(() => {
    append("a.trace", "{start}W 0 1 f\n")
    process = start_following()
    rewrite("a.trace", "{start}W 4 1 f\n")
    pause()
    expect process.stderr().contains("test restarted")
    rewrite("a.trace", "{start}W 4 2 f\nR 0 a5\nR 4 82\n")
    expect stop(process, 0) == "info: passed tests=3 mismatches=0 unchecked=0"
  })
}

test "a trace that's truncated under a running simulator starts over after the hole"
    with scenarios {
  with_device(() => {
    append("a.trace", "W 0 1 f\n")
    process = start_following()
    rewrite("a.trace", "")
    simulator(() => io.open_to_write("traces/a.trace").write_at(8, "R 0 a5\nR 0 1\n"))
    expect mismatches(process) == ["a.trace:2"]
    expect stop(process, 1) == "error: failed tests=2 mismatches=1 unchecked=0"
  })
}

test "a trace that's replaced by a new file starts over, even with the same lines" with scenarios {
  with_device(() => {
    append("a.trace", "R 0 0\nW 0 1 f\n")
    process = start_following()
    if each(false, true) { remove("a.trace") }
    save("a.trace", "R 0 0\nW 0 1 f\n")
    expect mismatches(process) == ["a.trace:1", "a.trace:1"]
    expect stop(process, 1) == "error: failed tests=2 mismatches=2 unchecked=0"
  })
}

test "a renamed trace keeps its shadow, and nothing in it is reported again" with scenarios {
  with_device(() => {
    write_file("traces/running/a.trace", "W 0 1 f\nR 0 0\n")
    process = start_following()
    rename("running/a.trace", "running/b.trace")
    scenarios.wait(each(0s, 1m))
    rename("running", "done")
    scenarios.wait(1m)
    append("done/b.trace", "R 0 1\nR 0 a5\n")
    expect mismatches(process) == ["running/a.trace:2", "done/b.trace:4"]
    expect stop(process, 1) == "error: failed tests=1 mismatches=2 unchecked=0"
  })
}

test "two traces that swap names keep their shadows, and nothing is reported again" with scenarios {
  with_device(() => {
    append("a.trace", "W 0 1 f\nR 0 0\n")
    append("b.trace", "W 0 2 f\n")
    process = start_following()
    swap_names("a.trace", "b.trace")
    scenarios.wait(1m)
    append("a.trace", "R 0 2\n")
    append("b.trace", "R 0 1\n")
    expect mismatches(process) == ["a.trace:2"]
    expect stop(process, 1) == "error: failed tests=2 mismatches=1 unchecked=0"
  })
}

test "a trace with two names is one test, reported under the oldest that it still has"
    with scenarios {
  (removed, kept) = each(("latest.trace", "a.trace"), ("a.trace", "latest.trace"))
  with_device(() => {
    append("a.trace", "W 0 1 f\n")
    process = start_following()
    hard_link("latest.trace", to: "a.trace")
    append("latest.trace", "R 0 0\n")
    expect mismatches(process) == ["a.trace:2"]

    remove(removed)
    scenarios.wait(each(0s, 1m))
    append(kept, "R 0 1\nR 0 0\n")
    expect mismatches(process) == ["a.trace:2", "{kept}:4"]
    expect stop(process, 1) == "error: failed tests=1 mismatches=2 unchecked=0"
  })
}

test "a removed trace is checked to its end, and then closed" with scenarios {
  with_device(() => {
    process = start_following()
    open_before = main_host().edit_disk((edit disk) => disk.open_count())
    append("a.trace", "W 0 1 f\n")
    pause()
    main_host().edit_disk((edit disk) => disk.files["traces/a.trace"].extend("R 0 0\n"))
    remove("a.trace")
    scenarios.wait(3s)
    expect mismatches(process) == ["a.trace:2"]
    expect main_host().edit_disk((edit disk) => disk.open_count()) == open_before
    _ = stop(process, 1)
  })
}

type Loss = removed_and_recreated | moved_out_and_recreated | saved_over | moved_out_with_folder

test "a trace that's gone before it can be opened keeps the run from passing" with scenarios {
  with_device(() => {
    write_file("traces/run/first.trace", "R 0 a5\n")
    process = start_following()
    process.signal(:stop)
    append("run/a.trace", "R 0 0\n")
    loss = each(Loss.all)
    match loss {
      :removed_and_recreated => remove("run/a.trace")
      :moved_out_and_recreated => move_out("run/a.trace", "a.old")
      :saved_over => save("run/a.trace", "")
      :moved_out_with_folder => move_out("run", "archive")
    }

    if loss is not :moved_out_with_folder { append("run/a.trace", "R 0 a5\n") }
    process.signal(:cont)
    pause()
    expect stop(process, 3).ends_with("mismatches=0 unchecked=1")
    expect process.stderr().contains(`not checked file="run/a.trace"`)
  })
}

test "a trace that swaps names and is replaced, before it's opened, keeps the run from passing"
    with scenarios {
  with_device(() => {
    append("b.trace", "R 0 a5\n")
    process = start_following()
    process.signal(:stop)
    append("a.trace", "R 0 0\n")
    swap_names("a.trace", "b.trace")
    save("b.trace", "R 0 a5\n")
    if each(false, true) { rename("b.trace", "c.trace") }

    process.signal(:cont)
    expect stop(process, 3) == "warn: incomplete tests=2 mismatches=0 unchecked=1"
    expect process.stderr().contains(`not checked file="b.trace"`)
  })
}

test "a watch that's slow to answer at the signal isn't taken to have no changes" with scenarios {
  with_device(() => {
    append("a.trace", "R 0 a5\n")
    process = start_following()
    process.signal(:stop)
    scenarios.wait(each(0s, 900ms, 2s))
    process.signal(:cont)
    pause()
    process.signal(:stop)
    save("a.trace", "R 0 0\n")
    remove("a.trace")
    process.signal(:cont)
    expect stop(process, 3) == "warn: incomplete tests=1 mismatches=0 unchecked=1"
  })
}

test "a trace whose folder is renamed before it can be opened is checked there" with scenarios {
  with_device(() => {
    write_file("traces/running/first.trace", "R 0 a5\n")
    process = start_following()
    process.signal(:stop)
    append("running/a.trace", "R 0 0\n")
    rename("running", "done")
    process.signal(:cont)
    expect mismatches(process) == ["done/a.trace:1"]
    expect stop(process, 1) == "error: failed tests=2 mismatches=1 unchecked=0"
  })
}

test "a folder that's filed away, and whose name is used again, gives no trace that never existed"
    with scenarios {
  rounds = each(1, 20)
  with_device(() => {
    process = start_following()
    process.signal(:stop)
    for round in 0..=rounds {
      make_folder("cur")
      append("cur/{round}.trace", "R 0 a5\n")
      if round < rounds { rename("cur", "done{round}") }
    }

    process.signal(:cont)
    expect stop(process, 0) == "info: passed tests={rounds + 1} mismatches=0 unchecked=0"
  })
}

test "a trace that's renamed and then moved to a new folder is known there if it was open"
    with scenarios {
  was_open = each(false, true)
  with_device(() => {
    if was_open { append("a.trace", "R 0 a5\n") }
    process = start_following()
    process.signal(:stop)
    append("a.trace", "R 0 a5\n")
    rename("a.trace", "b.trace")
    make_folder("n")
    rename("b.trace", "n/b.trace")
    process.signal(:cont)
    if was_open {
      expect stop(process, 0) == "info: passed tests=1 mismatches=0 unchecked=0"
    } else {
      expect stop(process, 3) == "warn: incomplete tests=1 mismatches=0 unchecked=1"
    }
  })
}

test "an open trace that's renamed and then moved out is checked to its end" with scenarios {
  with_device(() => {
    append("a.trace", "R 0 a5\n")
    process = start_following()
    process.signal(:stop)
    rename("a.trace", "b.trace")
    make_folder("n")
    append("b.trace", "R 0 0\n")
    move_out("b.trace", "b.old")
    append("n/b.trace", "R 0 a5\n")
    process.signal(:cont)
    expect stop(process, 1) == "error: failed tests=2 mismatches=1 unchecked=0"
  })
}

// The watch gives the very same changes for both.
test "a new trace that's renamed just after its folder can't be told from one that's lost"
    with scenarios {
  with_device(() => {
    make_folder("p")
    process = start_following()
    process.signal(:stop)
    append("p/a.trace", "R 0 a5\n")
    rename("p", "q")
    if each(false, true) {
      remove("q/a.trace")
      append("q/b.trace", "R 0 a5\n")
    } else {
      rename("q/a.trace", "q/b.trace")
    }

    process.signal(:cont)
    expect stop(process, 3) == "warn: incomplete tests=1 mismatches=0 unchecked=1"
    expect process.stderr().contains(`not checked file="q/a.trace"`)
  })
}

test "a long trace that grew back with only its start changed is caught when it's closed"
    with scenarios {
  with_device(() => {
    append("a.trace", "R 0 a5\n{padding()}")
    process = start_following()
    scenarios.wait(2s)
    rewrite("a.trace", "R 0 a4\n{padding()}")
    scenarios.wait(2s)
    expect mismatches(process) == ["a.trace:1"]
    expect stop(process, 1) == "error: failed tests=2 mismatches=1 unchecked=0"
  })
}

test "a long trace that grew back with only its start changed isn't judged by the old shadow"
    with scenarios {
  with_device(() => {
    append("a.trace", "W 0 1 f\n{padding()}")
    process = start_following()
    scenarios.wait(3s)
    rewrite("a.trace", "W 0 2 f\n{padding()}R 0 2\n")
    expect mismatches(process).is_empty()
    expect stop(process, 0) == "info: passed tests=2 mismatches=0 unchecked=0"
  })
}

test "with --resync, what a long trace's old run read doesn't hide the new run's mismatch"
    with scenarios {
  with_device(() => {
    append("a.trace", "R 0 a4\n{padding()}")
    process = start_following("--resync")
    scenarios.wait(3s)
    rewrite("a.trace", "R 0 a5\n{padding()}R 0 a4\n")
    scenarios.wait(2s)
    expect mismatches(process) == ["a.trace:1", "a.trace:302"]
    expect stop(process, 1) == "error: failed tests=2 mismatches=2 unchecked=0"
  })
}

test "a long trace that's only added to is never restarted" with scenarios {
  with_device(() => {
    process = start_following()
    for _ in 0..3 {
      append("a.trace", "{padding()}R 0 0\n")
      scenarios.wait(2s)
    }

    expect mismatches(process) == ["a.trace:301", "a.trace:602", "a.trace:903"]
    expect stop(process, 1) == "error: failed tests=1 mismatches=3 unchecked=0"
  })
}

test "whatever the simulator does, just the wrong reads are reported" (
  steps: Steps,
  is_resynced: Bool,
) with scenarios {
  set_time_limit(120s)
  with_device(() => {
    var simulation = Simulation.new(is_resynced)
    process = start_following(if is_resynced { "--resync" } else { "" })
    for step in steps {
      simulation.run(step)

      // A restart that leads to no fault may be noticed only by the audit after the close.
      if step is :regrow(_, _) { scenarios.wait(2s) } else { pause() }
      expect wrong_reads_in(process.stderr()) == simulation.wrong
    }

    wrong = simulation.wrong.size
    unchecked = simulation.unfinished_lines() + simulation.empty_traces()
    exit_code = if wrong > 0 { 1 } else if unchecked > 0 { 3 } else { 0 }
    expect stop(process, exit_code)
      .ends_with("tests={simulation.runs} mismatches={wrong} unchecked={unchecked}")
    expect process.stderr().count(no_access) == simulation.empty_traces()
  })
}

// A checker that's behind may know a trace by an earlier or a later name.
fn WrongRead.is_like(self, other: WrongRead) -> Bool {
  WrongRead { ..self, file: other.file } == other
}

test "however far behind it falls, it reports no right read and hides no wrong one" (
  steps: Steps,
  is_resynced: Bool,
) with scenarios {
  set_time_limit(120s)
  with_device(() => {
    var simulation = Simulation.new(is_resynced)
    process = start_following(if is_resynced { "--resync" } else { "" })
    process.signal(:stop)
    for step in steps {
      simulation.run(step)

      // It also has to run after a folder is made or renamed. Until it does, the watch tells
      // nothing of a trace that comes and goes there.
      if step is :wait(_) | :move_to_new_folder(_) | :rename_folder(_) {
        process.signal(:cont)
        pause()
        process.signal(:stop)
      }
    }

    process.signal(:cont)
    process.signal(:term)
    exit_code = process.wait_for_exit(1s)
    logged = wrong_reads_in(process.stderr())
    for read in logged {
      expect logged.count(other => other.is_like(read))
        <= simulation.wrong.count(other => other.is_like(read))
    }

    is_complete = process.stderr().ends_with("unchecked=0\n")
    expect exit_code == if logged.size > 0 { 1 } else if is_complete { 0 } else { 3 }
    if exit_code == 0 { expect simulation.empty_traces() == 0 }

    // An empty trace is no excuse for missing a wrong read in another.
    if process.stderr().ends_with("unchecked={process.stderr().count(no_access)}\n") {
      lasting = simulation.lasting_wrong()
      for read in lasting {
        expect logged.count(other => other.is_like(read))
          >= lasting.count(other => other.is_like(read))
      }
    }
  })
}
