// These tests run the real main on a simulated machine.
import file_details
import server/scenarios { CommandResult, main_host, run_command, write_file }

const device = "CTRL 0 32 a5 0\nSTATUS 4 8 80 f0\nKEY 10 128 0 0\n"

fn with_device(scene: fn()) {
  files: List<(Str, [u8])> = [("device.map", device), ("traces/sim.log", "not a trace\n")]
  scenarios.run(main, autostart: false, files: files, scene)
}

fn check_once() -> CommandResult { run_command("device.map traces") }

test "a mismatch has its file, line, register and both values" with scenarios {
  with_device(() => {
    write_file("traces/dma/key.trace", "W 10 {"f".repeat(32)} 8001\n# read it back\nR 10 ff\n")
    result = check_once()
    expect result.exit_code == 1
    expect result.stderr.lines() == [
      `info: test started file="dma/key.trace"`,
      `error: mismatch file="dma/key.trace" line=3 register="KEY"`
        + ` expected="0xff0000000000000000000000000000ff"`
        + ` actual="0x000000000000000000000000000000ff"`,
      "error: failed tests=1 mismatches=1 unchecked=0",
    ]
  })
}

test "each test has its own shadow" with scenarios {
  with_device(() => {
    write_file("traces/a.trace", "W 0 1 f\nR 0 1\n")
    write_file("traces/b.trace", "R 0 a5\n")
    result = check_once()
    expect result.exit_code == 0
    expect result.stderr.ends_with("info: passed tests=2 mismatches=0 unchecked=0\n")
  })
}

test "what can't be checked is reported, and keeps the run from passing" with scenarios {
  with_device(() => {
    write_file("traces/a.trace", "W 8 1 f\nR 0 xx\nR 0 a")
    write_file("traces/b.trace", "R 0 a5\n")
    main_host().run_function(() => file_details.chmod("traces/b.trace", 0) catch e { panic("{e}") })
    result = check_once()
    expect result.exit_code == 3
    expect result.stderr.lines().filter(line => line.starts_with("warn")) == [
      `warn: not checked file="a.trace" line=1 reason="no register is at 0x8"`,
      `warn: not checked file="a.trace" line=2 reason="the data isn't a hex number of up to 128 bits"`,
      `warn: not checked file="a.trace" line=3 reason="the line has no end"`,
      `warn: not checked file="b.trace" reason="access is denied"`,
      "warn: incomplete tests=1 mismatches=0 unchecked=4",
    ]
  })
}

test "a folder with no traces doesn't pass" with scenarios {
  with_device(() => {
    expect check_once() == CommandResult {
      exit_code: 3,
      stderr: "warn: incomplete tests=0 mismatches=0 unchecked=0\n",
    }
  })
}

test "a bad map or a missing folder stops it from starting" with scenarios {
  with_device(() => {
    expect run_command("device.map nowhere")
      == CommandResult { exit_code: 2, stderr: "regcheck: \"nowhere\": no such file or folder\n" }
    write_file("device.map", "A 0 8 0 0\nB 0 8 0 0\n")
    expect check_once() == CommandResult {
      exit_code: 2,
      stderr: "regcheck: device.map: line 2: an earlier register has this address\n",
    }
  })
}
