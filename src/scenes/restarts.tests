// Traces that are truncated, rewritten or replaced while they're followed.
import io
import server/scenarios
import ../log_lines { no_access }
import ../main { mismatches, pause, start_following, stop, with_device }
import ../trace_folder { append, remove, rewrite, save, simulator }

// This is more than the checker reads at once, and more than it compares whole at each write.
fn padding() -> Text { "# {".".repeat(997)}\n".repeat(300) }

test "a truncated trace starts over from reset, and no other test does" with scenarios {
  with_device(() => {
    append("a.trace", "W 0 1 f\nR 0 0\nR 0")
    append("b.trace", "W 0 2 f\n")
    process = start_following()
    rewrite("a.trace", "")
    pause()
    append("a.trace", "R 0 a5\nR 0 0\n")
    append("b.trace", "R 0 2\n")
    expect mismatches(process) == ["a.trace:2", "a.trace:2"]
    expect process.stderr().count(`info: test restarted file="a.trace"`) == 1
    expect stop(process, 1) == "error: failed tests=3 mismatches=2 unchecked=0"
  })
}

test "--resync follows two tests at once, and a restart forgets what it believed" with scenarios {
  with_device(() => {
    process = start_following("--resync")
    append("a.trace", "R 0 1\nR 0")
    append("b.trace", "R 0 2\n")
    expect mismatches(process) == ["a.trace:1", "b.trace:1"]

    append("a.trace", " 1\n")
    pause()
    rewrite("a.trace", "R 0 a5\nR 0 1\nR 0 1\n")
    append("b.trace", "R 0 2\n")
    expect mismatches(process) == ["a.trace:1", "b.trace:1", "a.trace:2"]
    expect stop(process, 1) == "error: failed tests=3 mismatches=3 unchecked=0"
  })
}

test "a restart makes every bit known again, and the run still doesn't pass" with scenarios {
  (read, exit_code) = each(("a5", 3), ("12", 1))
  with_device(() => {
    append("a.trace", "W 0 xx 1\nR 0 12\n")
    process = start_following()
    expect mismatches(process).is_empty()
    rewrite("a.trace", "R 0 {read}\n")
    expect stop(process, exit_code).ends_with("unchecked=1")
  })
}

test "an empty trace is reported once it's let go, and only for its last run" with scenarios {
  with_device(() => {
    append("late.trace", "# seed 7\n")
    append("crashed.trace", "R 0 a5\n")
    process = start_following()
    rewrite("late.trace", "")
    rewrite("crashed.trace", "")
    scenarios.wait(1m)
    append("late.trace", "R 0 a5\n")
    expect not process.stderr().contains("warn")

    warning = `warn: not checked file="crashed.trace" ` + no_access
    if each(false, true) {
      remove("crashed.trace")
      scenarios.wait(3s)
      expect process.stderr().contains(warning)
    }

    expect stop(process, 3) == "warn: incomplete tests=4 mismatches=0 unchecked=1"
    expect process.stderr().contains(warning)
  })
}

test "a restart is seen even if the trace has grown back" with scenarios {
  start = each("", padding())
  with_device(() => {
    append("a.trace", "{start}W 0 1 f\n")
    process = start_following()
    rewrite("a.trace", "{start}W 4 1 f\n")
    pause()
    expect process.stderr().contains("test restarted")
    rewrite("a.trace", "{start}W 4 2 f\nR 0 a5\nR 4 82\n")
    expect stop(process, 0) == "info: passed tests=3 mismatches=0 unchecked=0"
  })
}

test "a trace that's truncated under a running simulator starts over after the hole"
    with scenarios {
  with_device(() => {
    append("a.trace", "W 0 1 f\n")
    process = start_following()
    rewrite("a.trace", "")
    simulator(() => io.open_to_write("traces/a.trace").write_at(8, "R 0 a5\nR 0 1\n"))
    expect mismatches(process) == ["a.trace:2"]
    expect stop(process, 1) == "error: failed tests=2 mismatches=1 unchecked=0"
  })
}

test "a trace that's replaced by a new file starts over, even with the same lines" with scenarios {
  with_device(() => {
    append("a.trace", "R 0 0\nW 0 1 f\n")
    process = start_following()
    if each(false, true) { remove("a.trace") }
    save("a.trace", "R 0 0\nW 0 1 f\n")
    expect mismatches(process) == ["a.trace:1", "a.trace:1"]
    expect stop(process, 1) == "error: failed tests=2 mismatches=2 unchecked=0"
  })
}

test "a long trace that grew back with only its start changed is caught when it's closed"
    with scenarios {
  with_device(() => {
    append("a.trace", "R 0 a5\n{padding()}")
    process = start_following()
    scenarios.wait(2s)
    rewrite("a.trace", "R 0 a4\n{padding()}")
    scenarios.wait(2s)
    expect mismatches(process) == ["a.trace:1"]
    expect stop(process, 1) == "error: failed tests=2 mismatches=1 unchecked=0"
  })
}

test "a long trace that grew back with only its start changed isn't judged by the old shadow"
    with scenarios {
  with_device(() => {
    append("a.trace", "W 0 1 f\n{padding()}")
    process = start_following()
    scenarios.wait(3s)
    rewrite("a.trace", "W 0 2 f\n{padding()}R 0 2\n")
    expect mismatches(process).is_empty()
    expect stop(process, 0) == "info: passed tests=2 mismatches=0 unchecked=0"
  })
}

test "with --resync, what a long trace's old run read doesn't hide the new run's mismatch"
    with scenarios {
  with_device(() => {
    append("a.trace", "R 0 a4\n{padding()}")
    process = start_following("--resync")
    scenarios.wait(3s)
    rewrite("a.trace", "R 0 a5\n{padding()}R 0 a4\n")
    scenarios.wait(2s)
    expect mismatches(process) == ["a.trace:1", "a.trace:302"]
    expect stop(process, 1) == "error: failed tests=2 mismatches=2 unchecked=0"
  })
}

test "a long trace that's only added to is never restarted" with scenarios {
  with_device(() => {
    process = start_following()
    for _ in 0..3 {
      append("a.trace", "{padding()}R 0 0\n")
      scenarios.wait(2s)
    }

    expect mismatches(process) == ["a.trace:301", "a.trace:602", "a.trace:903"]
    expect stop(process, 1) == "error: failed tests=1 mismatches=3 unchecked=0"
  })
}
