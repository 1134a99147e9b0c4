// Folders of finished traces, checked with --once.
import file_details
import server/scenarios { CommandResult, write_file }
import ../log_lines { mismatch }
import ../main { check_once, device, expect_folder, expect_run, with_device }
import ../trace_folder { simulator }

test "a mismatch has its file, line, register and both values" with scenarios {
  with_device(() => {
    write_file("traces/dma/key.trace", "W 10 {"f".repeat(32)} 8001\n# read it back\nR 10 ff\n")
    result = check_once()
    expect result.exit_code == 1
    expect result.stderr.lines() == [
      `info: test started file="dma/key.trace"`,
      mismatch(
        3,
        "KEY",
        "0xff0000000000000000000000000000ff",
        "0x000000000000000000000000000000ff",
        file: "dma/key.trace",
      ),
      "error: failed tests=1 mismatches=1 unchecked=0",
    ]
  })
}

test "a register of 10 bits takes 10 bits of a write, and is logged in three digits"
    with scenarios {
  expect_run("DIV 20 10 0 0\n", ["W 20 ffff ffff\nR 20 3ff\nR 20 7ff\n"], 1, [
    mismatch(3, "DIV", "0x3ff", "0x7ff"),
    "error: failed tests=1 mismatches=1 unchecked=0",
  ])
}

test "a write is merged across the middle of a register of 128 bits, at a 64-bit address"
    with scenarios {
  map = "KEY ffff_ffff_ffff_fff0 128 5_0000_0000_0000_0000 f_0000_0000_0000_0000\n"
  trace = "W fffffffffffffff0 ffffffffffffffffffffffffffffffff 0180\n"
    + "R fffffffffffffff0 f5_ff00_0000_0000_0000\nW fffffffffffffff0 0 0\nR fffffffffffffff0 0\n"
  expect_run(map, [trace], 1, [
    mismatch(4, "KEY", "0x00000000000000f5ff00000000000000", "0x00000000000000000000000000000000"),
    "error: failed tests=1 mismatches=1 unchecked=0",
  ])
}

test "each test has its own shadow" with scenarios {
  with_device(() => {
    write_file("traces/a.trace", "W 0 1 f\nR 0 1\n")
    write_file("traces/b.trace", "R 0 a5\n")
    result = check_once()
    expect result.exit_code == 0
    expect result.stderr.ends_with("info: passed tests=2 mismatches=0 unchecked=0\n")
  })
}

test "finished traces in several subfolders are each checked once" with scenarios {
  files: List<(Str, Str)> = [("done/a.trace", "R 0 a5\n"), ("cur/b.trace", "R 0 a5\n")]
  expect_folder(device, files, 0, "passed tests=2")
}

test "traces of the same name in different subfolders are different tests" with scenarios {
  files: List<(Str, Str)> = [
    ("run1/test.trace", "W 0 2 1\nR 0 2\n"),
    ("run2/test.trace", "R 0 2\n"),
    ("cur/test.trace", "R 0 a5\n"),
  ]
  expect_folder(device, files, 1, `file="run2/test.trace" line=1`)
}

test "each poll of a lost write is counted, in each test" with scenarios {
  polls = "W 0 1 f\n" + "R 0 a5\n".repeat(4)
  files: List<(Str, Str)> = [("1.trace", polls), ("2.trace", polls), ("3.trace", polls)]
  expect_folder(device, files, 1, "tests=3 mismatches=12 unchecked=0")
}

test "both kinds of file may have tabs, CR LF and comments, and only *.trace files are read"
    with scenarios {
  map = "# A timer\r\n\r\nCTRL\t0X10\t32\tA5\t0  # control"
  files: List<(Str, Str)> = [
    ("a.trace", "# seed 7\r\n\tW 0x10 0X12_00 2 # at 120 ns\r\nR 010 12A5\r\n# done"),
    ("sim.log", "R 10 0\n"),
    ("a.trace.1", "R 10 0\n"),
  ]
  expect_folder(map, files, 0, "tests=1 mismatches=0 unchecked=0")
}

test "what can't be checked is reported, and keeps the run from passing" with scenarios {
  with_device(() => {
    write_file("traces/a.trace", "W 8 1 f\nR 0 xx\nR 0 a")
    write_file("traces/b.trace", "R 0 a5\n")
    simulator(() => file_details.chmod("traces/b.trace", 0))
    result = check_once()
    expect result.exit_code == 3
    expect result.stderr.lines().filter(line => line.starts_with("warn")) == [
      `warn: not checked file="b.trace" reason="access is denied"`,
      `warn: not checked file="a.trace" line=1 reason="no register is at 0x8"`,
      `warn: not checked file="a.trace" line=2 reason="the data isn't a hex number of up to 128 bits"`,
      `warn: not checked file="a.trace" line=3 reason="the line has no end"`,
      "warn: incomplete tests=1 mismatches=0 unchecked=4",
    ]
  })
}

test "a write to no register, in lower case or without enables changes nothing" with scenarios {
  trace = "W 2 ff 1\nw 0 ff 1\nW 0 ff\nR 0 a5\n"
  expect_folder(device, [("a.trace", trace)], 3, "mismatches=0 unchecked=3")
}

test "a last line with no newline isn't checked, even if it's right" with scenarios {
  logged = `line=2 reason="the line has no end"`
  expect_folder(device, [("a.trace", "R 0 a5\nR 0 a5")], 3, logged)
}

test "a folder with no traces doesn't pass" with scenarios {
  with_device(() => {
    expect check_once() == CommandResult {
      exit_code: 3,
      stderr: "warn: incomplete tests=0 mismatches=0 unchecked=0\n",
    }
  })
}

test "a folder whose only file isn't a trace has no test" with scenarios {
  expect_folder(device, [("sim.log", "R 0 a5\n")], 3, "tests=0")
}
