// These tests run the real main on a simulated machine.
import file_details
import io
import tasks
import server/scenarios {
  CommandResult, HostProcess, main_host, run_command, start_command, write_file,
}
import ./log_lines { WrongRead, bad_data, mismatch, no_access, undriven_bit, wrong_reads_in }
import ./simulation { Simulation, Steps }
import ./trace_folder {
  append, hard_link, link, make_folder, move_out, remove, remove_folder, rename, rewrite, save,
  simulator, swap_names,
}

const device = "CTRL 0 32 a5 0\nSTATUS 4 8 80 f0\nKEY 10 128 0 0\n"

fn with_device(scene: fn()) {
  files: List<(Str, [u8])> = [("device.map", device), ("traces/sim.log", "not a trace\n")]
  scenarios.run(main, autostart: false, files: files, scene)
}

fn check_once(options: Str = "") -> CommandResult {
  run_command("--once {options} device.map traces")
}

test "a mismatch has its file, line, register and both values" with scenarios {
  with_device(() => {
    write_file("traces/dma/key.trace", "W 10 {"f".repeat(32)} 8001\n# read it back\nR 10 ff\n")
    result = check_once()
    expect result.exit_code == 1
    expect result.stderr.lines() == [
      `info: test started file="dma/key.trace"`,
      mismatch(
        3,
        "KEY",
        "0xff0000000000000000000000000000ff",
        "0x000000000000000000000000000000ff",
        file: "dma/key.trace",
      ),
      "error: failed tests=1 mismatches=1 unchecked=0",
    ]
  })
}

test "each test has its own shadow" with scenarios {
  with_device(() => {
    write_file("traces/a.trace", "W 0 1 f\nR 0 1\n")
    write_file("traces/b.trace", "R 0 a5\n")
    result = check_once()
    expect result.exit_code == 0
    expect result.stderr.ends_with("info: passed tests=2 mismatches=0 unchecked=0\n")
  })
}

test "what can't be checked is reported, and keeps the run from passing" with scenarios {
  with_device(() => {
    write_file("traces/a.trace", "W 8 1 f\nR 0 xx\nR 0 a")
    write_file("traces/b.trace", "R 0 a5\n")
    simulator(() => file_details.chmod("traces/b.trace", 0))
    result = check_once()
    expect result.exit_code == 3
    expect result.stderr.lines().filter(line => line.starts_with("warn")) == [
      `warn: not checked file="b.trace" reason="access is denied"`,
      `warn: not checked file="a.trace" line=1 reason="no register is at 0x8"`,
      `warn: not checked file="a.trace" line=2 reason="the data isn't a hex number of up to 128 bits"`,
      `warn: not checked file="a.trace" line=3 reason="the line has no end"`,
      "warn: incomplete tests=1 mismatches=0 unchecked=4",
    ]
  })
}

const bus_device = "CTRL 0 32 a5 ff000000\nDATA 4 32 0 0\nKEY 10 128 0 0\nDIV 20 10 0 0\n"

// Checks these traces as a.trace, b.trace and so on. The log leaves out the start of each test.
fn expect_run(map: Str, traces: [Str], exit_code: Int, log: [Str], options: Str = "") {
  with_device(() => {
    write_file("device.map", map)
    for at, text in traces { write_file("traces/{"abc"[at..at + 1]}.trace", text) }
    result = check_once(options)
    expect result.stderr.lines().filter(line => not line.starts_with("info: test started")) == log
    expect result.exit_code == exit_code
  })
}

test "a write is replayed if the register takes none of its x or z bits" with scenarios {
  trace = each(
    "W 0 xxxxxx12 1\nR 0 12\nW 4 3456_ZZzz c\nR 4 34560000\n",
    "W 0 xx112233 f\nR 0 00112233\nW 20 0xx155 3\nR 20 155\n"
      + "W 10 ab{"x".repeat(30)} 8000\nR 10 ab{"0".repeat(30)}\n",
  )
  expect_run(bus_device, [trace], 0, ["info: passed tests=1 mismatches=0 unchecked=0"])
}

test "a read is compared with a write that had x in its other bytes" with scenarios {
  expect_run(bus_device, ["W 0 xxxxxx12 1\nR 0 a5\n"], 1, [
    mismatch(2, "CTRL", "0x00000012", "0x000000a5"),
    "error: failed tests=1 mismatches=1 unchecked=0",
  ])
}

test "reads of what a skipped write may have changed are no mismatches" with scenarios {
  traces: List<Str> = [
    "W 4 0000xx00 2\nR 4 3400\nR 4 5600\n",
    "W 4 x 2\nR 4 ff00\n",
    "W 4 1{"0".repeat(61)}12 0000000f\nR 4 12\n",
  ]
  expect_run(bus_device, traces, 3, [
    `warn: not checked file="a.trace" line=1 ` + undriven_bit,
    `warn: not checked file="b.trace" line=1 ` + undriven_bit,
    `warn: not checked file="c.trace" line=1 ` + bad_data,
    "warn: incomplete tests=3 mismatches=0 unchecked=3",
  ])
}

test "a mismatch shows the unknown bits as they were read" with scenarios {
  expect_run(bus_device, ["W 4 11223344 f\nW 4 0000xx00 2\nR 4 11229945\n"], 1, [
    `warn: not checked file="a.trace" line=2 ` + undriven_bit,
    mismatch(3, "DATA", "0x11229944", "0x11229945"),
    "error: failed tests=1 mismatches=1 unchecked=1",
  ])
}

test "enables that can't be read leave that test's writable bits unknown until they're written"
    with scenarios {
  skipped = "W 0 1 xx\nR 0 00abcdef\nW 0 77 1\nR 0 00123477\nR 0 00123478\nR 0 01123477\n"
  expect_run(bus_device, [skipped, "R 0 00abcdef\n"], 1, [
    `warn: not checked file="a.trace" line=1`
      + ` reason="the byte enables aren't a hex number of up to 16 bits"`,
    mismatch(5, "CTRL", "0x00123477", "0x00123478"),
    mismatch(6, "CTRL", "0x00123477", "0x01123477"),
    mismatch(1, "CTRL", "0x000000a5", "0x00abcdef", file: "b.trace"),
    "error: failed tests=2 mismatches=3 unchecked=1",
  ])
}

test "a trace with no access is a test that doesn't pass" with scenarios {
  traces: List<Str> = [
    "R 0 a5\n",
    "",
    each("# seed 7\n\n", " \r\n# no end", "\0\0", "\0\0# seed 7\n"),
  ]
  expect_run(bus_device, traces, 3, [
    `warn: not checked file="b.trace" ` + no_access,
    `warn: not checked file="c.trace" ` + no_access,
    "warn: incomplete tests=3 mismatches=0 unchecked=2",
  ])
}

test "RESET logs nothing, is no access, and leaves what was reported" with scenarios {
  traces: List<Str> = ["W 4 1 f\nRESET\nR 4 0\nRESET\n", "R 4 1\nRESET\nR 4 0\n", "RESET\n"]
  expect_run(bus_device, traces, 1, [
    mismatch(1, "DATA", "0x00000000", "0x00000001", file: "b.trace"),
    `warn: not checked file="c.trace" ` + no_access,
    "error: failed tests=3 mismatches=1 unchecked=1",
  ])
}

test "SET is no access either" with scenarios {
  expect_run(bus_device, [each("SET 0 0\n", "\0# seed 7\nRESET\n\nSET 4 0\n# no end")], 3, [
    `warn: not checked file="a.trace" ` + no_access,
    "warn: incomplete tests=1 mismatches=0 unchecked=1",
  ])
}

test "a trace whose only line can't be checked isn't also called empty" with scenarios {
  (trace, reason) = each(
    ("R 8 0\n", "no register is at 0x8"),
    ("R 0 a", "the line has no end"),
    ("boom\n", "expected W ADDRESS DATA ENABLES, R ADDRESS DATA, SET ADDRESS BITS or RESET"),
    ("RESET", "the line has no end"),
    ("SET 0 1\n", "a bit that's set isn't w1c or rc"),
    ("SET 0 x\n", "the bits aren't a hex number of up to 128 bits"),
    ("SET 8 0\n", "no register is at 0x8"),
  )
  expect_run(bus_device, [trace], 3, [
    `warn: not checked file="a.trace" line=1 reason=` + "\"{reason}\"",
    "warn: incomplete tests=1 mismatches=0 unchecked=1",
  ])
}

const uart = """
  CTRL 0 32 0 ffffff00
  STATUS 4 32 1 fffffffc hw=3
  IRQ 8 32 0 ffff0000 w1c=ffff hw=ff00
  TX c 32 ff ffffff00 wo=0xff
  ERR 10 32 0 ffffff00 hw=f0 rc=ff
  """

test "a UART test that polls, clears its interrupts and pulses reset passes" with scenarios {
  trace = "R c 0\nW 0 83 1\nW c 41 1\nR c 0\nR 4 2\nR 4 1\n"
    + "R 8 0100\nSET 8 5\nR 8 0305\nW 8 0101 3\nR 8 0204\nSET 10 3\nR 10 13\nR 10 0\n"
    + "W c xx 1\nW 4 zz 1\nW 10 xx 1\nRESET  # warm\nR 0 0\nR 8 0\n"
  expect_run(uart, [trace], 0, ["info: passed tests=1 mismatches=0 unchecked=0"])
}

test "an interrupt that doesn't clear is the only wrong bit of its mismatch" with scenarios {
  expect_run(uart, ["SET 8 5\nW 8 1 1\nR 8 8005\n"], 1, [
    mismatch(3, "IRQ", "0x00008004", "0x00008005"),
    "error: failed tests=1 mismatches=1 unchecked=0",
  ])
}

test "an interrupt that was seen stays set in that test until its own byte is written"
    with scenarios {
  expect_run(uart, ["R 8 0100\nW 8 0100 1\nR 8 0200\nR 8 0100\n", "R 8 0\n"], 1, [
    mismatch(3, "IRQ", "0x00000300", "0x00000200"),
    "error: failed tests=2 mismatches=1 unchecked=0",
  ])
}

test "a lost error flag, a write-only bit and a read-only bit are each caught" with scenarios {
  trace = "SET 10 3\nW 10 0 f\nR 10 1\nR 10 0\nSET 10 4\nR 10 xx\nR 10 0\nW c 41 1\nR c 41\nR 4 7\n"
  expect_run(uart, [trace], 1, [
    mismatch(3, "ERR", "0x00000003", "0x00000001"),
    `warn: not checked file="a.trace" line=6 ` + bad_data,
    mismatch(9, "TX", "0x00000000", "0x00000041"),
    mismatch(10, "STATUS", "0x00000003", "0x00000007"),
    "error: failed tests=1 mismatches=3 unchecked=1",
  ])
}

test "after a skipped write, an interrupt is unknown only until it's cleared or set"
    with scenarios {
  traces: List<Str> = ["SET 8 3\nW 8 xx 1\nW 8 1 1\nR 8 2\nR 8 0\nR 8 1\nR 8 4\nSET 8 2\nR 8 0\n"]
  expect_run(uart, traces, 1, [
    `warn: not checked file="a.trace" line=2 ` + undriven_bit,
    mismatch(6, "IRQ", "0x00000000", "0x00000001"),
    mismatch(7, "IRQ", "0x00000000", "0x00000004"),
    mismatch(9, "IRQ", "0x00000002", "0x00000000"),
    "error: failed tests=1 mismatches=3 unchecked=1",
  ])
}

test "what a skipped write left unknown is checked again after RESET" with scenarios {
  expect_run(uart, ["W 0 xx 1\nR 0 83\nRESET\nR 0 83\n"], 1, [
    `warn: not checked file="a.trace" line=1 ` + undriven_bit,
    mismatch(4, "CTRL", "0x00000000", "0x00000083"),
    "error: failed tests=1 mismatches=1 unchecked=1",
  ])
}

test "neither a trace of just RESET and SET nor one with a bad SET passes" with scenarios {
  expect_run(uart, ["RESET\nSET 8 1\n", "SET 8 10001\nR 8 0\n"], 3, [
    `warn: not checked file="a.trace" ` + no_access,
    `warn: not checked file="b.trace" line=1 reason="a bit that's set isn't w1c or rc"`,
    "warn: incomplete tests=2 mismatches=0 unchecked=2",
  ])
}

const lossy_device = """
  CTRL 0 32 a5 ff000000
  DATA 4 32 0 0
  IRQ 8 32 0 ffff0000 w1c=ffff hw=ff00
  ERR c 32 0 ffffff00 rc=ff
  KEY 10 128 0 0
  """

fn expect_resynced(map: Str, traces: [Str], exit_code: Int, log: [Str]) {
  expect_run(map, traces, exit_code, log, "--resync")
}

const lost_byte =
  "W 4 11223344 f\nR 4 11220044\nR 4 11220044\n" + "W 4 55 1\nR 4 11220055\nR 4 11223355\n"

test "with --resync a lost write is reported once, and later writes build on what was read"
    with scenarios {
  expect_resynced(lossy_device, [lost_byte], 1, [
    mismatch(2, "DATA", "0x11223344", "0x11220044"),
    mismatch(6, "DATA", "0x11220055", "0x11223355"),
    "error: failed tests=1 mismatches=2 unchecked=0",
  ])
}

test "without --resync a lost write is reported at every read" with scenarios {
  expect_run(lossy_device, [lost_byte], 1, [
    mismatch(2, "DATA", "0x11223344", "0x11220044"),
    mismatch(3, "DATA", "0x11223344", "0x11220044"),
    mismatch(5, "DATA", "0x11223355", "0x11220055"),
    "error: failed tests=1 mismatches=3 unchecked=0",
  ])
}

test "--resync believes all 128 bits of a register" with scenarios {
  zeros = "0".repeat(26)
  traces: List<Str> = ["W 10 ab{zeros}00cd ffff\nR 10 cd\nW 10 1200 2\nR 10 ab{zeros}12cd\n"]
  expect_resynced(lossy_device, traces, 1, [
    mismatch(2, "KEY", "0xab{zeros}00cd", "0x00{zeros}00cd"),
    mismatch(4, "KEY", "0x00{zeros}12cd", "0xab{zeros}12cd"),
    "error: failed tests=1 mismatches=2 unchecked=0",
  ])
}

test "with --resync an interrupt that stuck or was lost is reported once" with scenarios {
  trace = "SET 8 5\nW 8 1 1\nR 8 5\nR 8 5\nW 8 1 1\nR 8 4\nR 8 0104\nR 8 0\nR 8 0\nR 8 0\n"
  expect_resynced(lossy_device, [trace], 1, [
    mismatch(3, "IRQ", "0x00000004", "0x00000005"),
    mismatch(8, "IRQ", "0x00000104", "0x00000000"),
    "error: failed tests=1 mismatches=2 unchecked=0",
  ])
}

test "with --resync a wrong read still clears the error flags" with scenarios {
  expect_resynced(lossy_device, ["SET c 3\nR c 7\nR c 0\nR c 0\n"], 1, [
    mismatch(2, "ERR", "0x00000003", "0x00000007"),
    "error: failed tests=1 mismatches=1 unchecked=0",
  ])
}

test "--resync changes nothing of unknown bits, or of lines that aren't checked" with scenarios {
  trace = "W 4 11223344 f\nW 4 0000xx00 2\nR 4 11229945\nR 4 11227745\nR 4 xx\nR 4 11226645\n"
  expect_resynced(lossy_device, [trace], 1, [
    `warn: not checked file="a.trace" line=2 ` + undriven_bit,
    mismatch(3, "DATA", "0x11229944", "0x11229945"),
    `warn: not checked file="a.trace" line=5 ` + bad_data,
    "error: failed tests=1 mismatches=1 unchecked=2",
  ])
}

test "what --resync believes reaches no other register or test, and ends at RESET" with scenarios {
  traces: List<Str> = ["R 0 a4\nR 0 a4\nR 4 0\nRESET\nR 0 a5\nR 0 a4\n", "R 0 a5\nR 0 a5\n"]
  expect_resynced(lossy_device, traces, 1, [
    mismatch(1, "CTRL", "0x000000a5", "0x000000a4"),
    mismatch(6, "CTRL", "0x000000a5", "0x000000a4"),
    "error: failed tests=2 mismatches=2 unchecked=0",
  ])
}

test "a device that works passes with --resync" with scenarios {
  trace = "W 0 11223344 e\nR 0 002233a5\nSET 8 1\nR 8 0201\nW 8 0201 3\nR 8 0\n"
  expect_resynced(lossy_device, [trace], 0, ["info: passed tests=1 mismatches=0 unchecked=0"])
}

test "even with --resync, a read-only bit that's stuck is reported at every read" with scenarios {
  expect_resynced(lossy_device, ["R 0 010000a4\nR 0 010000a4\nR 0 a4\n"], 1, [
    mismatch(1, "CTRL", "0x000000a5", "0x010000a4"),
    mismatch(2, "CTRL", "0x000000a4", "0x010000a4"),
    "error: failed tests=1 mismatches=2 unchecked=0",
  ])
}

test "a leading 0x is always the prefix, though bare hex may have meant a 0 and an x"
    with scenarios {
  expect_run(device, ["W 0 00123456 f\nR 0 0x123456\n"], 0, [
    "info: passed tests=1 mismatches=0 unchecked=0",
  ])
}

test "an x after the prefix and a 0 is an undriven digit" with scenarios {
  (trace, warning) = each(
    ("W 0 0x00123456 f\nR 0 0x0x123456\n", "line=2 {bad_data}"),
    (
      "W 0 0x0x123456 7\nR 0 0x00123456\nW 0 0x0x123456 f\nR 0 0x0f123456\n",
      "line=3 {undriven_bit}",
    ),
  )
  expect_run(device, [trace], 3, [
    `warn: not checked file="a.trace" ` + warning,
    "warn: incomplete tests=1 mismatches=0 unchecked=1",
  ])
}

test "--resync believes a read's plain bits, but not the read-only ones beside them"
    with scenarios {
  expect_resynced("CTRL 0 32 a5 ff\n", ["R 0 1a4\nR 0 1a4\nR 0 1a5\n"], 1, [
    mismatch(1, "CTRL", "0x000000a5", "0x000001a4"),
    mismatch(2, "CTRL", "0x000001a5", "0x000001a4"),
    "error: failed tests=1 mismatches=2 unchecked=0",
  ])
}

// Checks a folder that has these files, and expects this text somewhere in the log.
fn expect_folder(map: Str, files: [(Str, Str)], exit_code: Int, logged: Str, options: Str = "") {
  with_device(() => {
    write_file("device.map", map)
    for (name, text) in files { write_file("traces/{name}", text) }
    result = check_once(options)
    expect result.exit_code == exit_code and result.stdout == "" and result.stderr.contains(logged)
  })
}

test "finished traces in several subfolders are each checked once" with scenarios {
  files: List<(Str, Str)> = [("done/a.trace", "R 0 a5\n"), ("cur/b.trace", "R 0 a5\n")]
  expect_folder(device, files, 0, "passed tests=2")
}

test "traces of the same name in different subfolders are different tests" with scenarios {
  files: List<(Str, Str)> = [
    ("run1/test.trace", "W 0 2 1\nR 0 2\n"),
    ("run2/test.trace", "R 0 2\n"),
    ("cur/test.trace", "R 0 a5\n"),
  ]
  expect_folder(device, files, 1, `file="run2/test.trace" line=1`)
}

test "each poll of a lost write is counted, in each test" with scenarios {
  polls = "W 0 1 f\n" + "R 0 a5\n".repeat(4)
  files: List<(Str, Str)> = [("1.trace", polls), ("2.trace", polls), ("3.trace", polls)]
  expect_folder(device, files, 1, "tests=3 mismatches=12 unchecked=0")
}

test "a last line with no newline isn't checked, even if it's right" with scenarios {
  logged = `line=2 reason="the line has no end"`
  expect_folder(device, [("a.trace", "R 0 a5\nR 0 a5")], 3, logged)
}

test "both kinds of file may have tabs, CR LF and comments, and only *.trace files are read"
    with scenarios {
  map = "# A timer\r\n\r\nCTRL\t0X10\t32\tA5\t0  # control"
  files: List<(Str, Str)> = [
    ("a.trace", "# seed 7\r\n\tW 0x10 0X12_00 2 # at 120 ns\r\nR 010 12A5\r\n# done"),
    ("sim.log", "R 10 0\n"),
    ("a.trace.1", "R 10 0\n"),
  ]
  expect_folder(map, files, 0, "tests=1 mismatches=0 unchecked=0")
}

test "a folder whose only file isn't a trace has no test" with scenarios {
  expect_folder(device, [("sim.log", "R 0 a5\n")], 3, "tests=0")
}

test "a write to no register, in lower case or without enables changes nothing" with scenarios {
  trace = "W 2 ff 1\nw 0 ff 1\nW 0 ff\nR 0 a5\n"
  expect_folder(device, [("a.trace", trace)], 3, "mismatches=0 unchecked=3")
}

test "a register of 10 bits takes 10 bits of a write, and is logged in three digits"
    with scenarios {
  expect_run("DIV 20 10 0 0\n", ["W 20 ffff ffff\nR 20 3ff\nR 20 7ff\n"], 1, [
    mismatch(3, "DIV", "0x3ff", "0x7ff"),
    "error: failed tests=1 mismatches=1 unchecked=0",
  ])
}

test "a write is merged across the middle of a register of 128 bits, at a 64-bit address"
    with scenarios {
  map = "KEY ffff_ffff_ffff_fff0 128 5_0000_0000_0000_0000 f_0000_0000_0000_0000\n"
  trace = "W fffffffffffffff0 ffffffffffffffffffffffffffffffff 0180\n"
    + "R fffffffffffffff0 f5_ff00_0000_0000_0000\nW fffffffffffffff0 0 0\nR fffffffffffffff0 0\n"
  expect_run(map, [trace], 1, [
    mismatch(4, "KEY", "0x00000000000000f5ff00000000000000", "0x00000000000000000000000000000000"),
    "error: failed tests=1 mismatches=1 unchecked=0",
  ])
}

test "--resync believes a read's plain bits, but not the write-only ones beside them"
    with scenarios {
  trace = "W 0 1241 3\nR 0 3441\nR 0 3441\nR 0 3400\n"
  expect_resynced("TX 0 16 0 0 wo=ff\n", [trace], 1, [
    mismatch(2, "TX", "0x1200", "0x3441"),
    mismatch(3, "TX", "0x3400", "0x3441"),
    "error: failed tests=1 mismatches=2 unchecked=0",
  ])
}

test "a repeated address is refused however it's spelled, and comments count as lines"
    with scenarios {
  map = "CTRL 4 32 0 0\n# the same address\nDATA 0x04 32 0 0\n"
  expect_folder(map, [("a.trace", "R 4 0\n")], 2, "line 3: an earlier register has this address")
}

test "a missing folder stops --once too" with scenarios {
  with_device(() => {
    simulator(() => io.remove_tree("traces"))
    expect check_once()
      == CommandResult { exit_code: 2, stderr: "regcheck: \"traces\": no such file or folder\n" }
  })
}

test "--help describes --resync" with scenarios {
  with_device(() => {
    expect run_command("--help").stdout.contains("--resync  report a mismatch, and then go on")
  })
}

test "a folder with no traces doesn't pass" with scenarios {
  with_device(() => {
    expect check_once() == CommandResult {
      exit_code: 3,
      stderr: "warn: incomplete tests=0 mismatches=0 unchecked=0\n",
    }
  })
}

test "a bad map or a missing folder stops it from starting" with scenarios {
  with_device(() => {
    expect run_command("device.map nowhere")
      == CommandResult { exit_code: 2, stderr: "regcheck: \"nowhere\": no such file or folder\n" }
    write_file("device.map", "A 0 8 0 0\nB 0 8 0 0\n")
    expect check_once() == CommandResult {
      exit_code: 2,
      stderr: "regcheck: device.map: line 2: an earlier register has this address\n",
    }
  })
}

test "a line with wrong masks says what to change" with scenarios {
  (masks, reason) = each(
    ("ffffffff hw=3", "no bit may be in both READ_ONLY and hw, so take 0x3 out of one"),
    ("0 wo=f0 rc=3c", "no bit may be in both rc and wo, so take 0x30 out of one"),
    ("0 rc=1 rc=2", "rc is given twice, so put all its bits in one mask"),
    ("0 w1c=1_0000_0000", "the w1c mask has to be a hex number that fits the width"),
    ("0 sticky", "remove sticky, or change it to w1c=MASK, rc=MASK, wo=MASK or hw=MASK"),
  )
  with_device(() => {
    write_file("device.map", "CTRL 0 32 0 ffffff00 wo=1\nSTATUS 4 32 1 {masks}\n")
    write_file("traces/a.trace", "R 0 0\n")
    expect check_once()
      == CommandResult { exit_code: 2, stderr: "regcheck: device.map: line 2: {reason}\n" }
  })
}

// Gives the checker time to react, though far less than a person would notice.
fn pause() { scenarios.wait(50ms) }

fn start_following(options: Str = "") -> HostProcess {
  process = start_command("{options} device.map traces")
  pause()
  process
}

// Returns where each mismatch so far was, as in "a.trace:3".
fn mismatches(process: HostProcess) -> List<Text> {
  pause()
  wrong_reads_in(process.stderr()).map(read => "{read.file}:{read.line}")
}

// Stops the checker, and returns its last line.
fn stop(process: HostProcess, exit_code: Int) -> Text {
  process.signal(:term)
  expect process.wait_for_exit(1s) == exit_code
  process.stderr().lines().last() else panic("it logged nothing")
}

test "a mismatch is reported as it lands, and only once" with scenarios {
  with_device(() => {
    append("early.trace", "R 0 0\nW 0 1 f\n")
    process = start_following()
    expect mismatches(process) == ["early.trace:1"]

    append("late.trace", "R 0 a5\nR 0 1\n")
    expect mismatches(process) == ["early.trace:1", "late.trace:2"]

    append("early.trace", "R 0 1\nR 0 a5\n")
    expect mismatches(process) == ["early.trace:1", "late.trace:2", "early.trace:4"]
    expect stop(process, 1) == "error: failed tests=2 mismatches=3 unchecked=0"
  })
}

test "half a line isn't judged until the rest lands" with scenarios {
  with_device(() => {
    process = start_following()
    append("a.trace", "R 0 a")
    scenarios.wait(1m)
    append("a.trace", "5\n")
    expect stop(process, 0) == "info: passed tests=1 mismatches=0 unchecked=0"
  })
}

test "a trace in a new subfolder is followed" with scenarios {
  with_device(() => {
    process = start_following()
    write_file("traces/dma/seed1/a.trace", "R 0 0\n")
    expect mismatches(process) == ["dma/seed1/a.trace:1"]
    _ = stop(process, 1)
  })
}

const leads_out = `reason="it's a link that leads out of the folder"`

test "a link that leads out keeps the run from passing, whatever it leads to" with scenarios {
  name = each("run2", "run2.trace")
  target: Path = each(
    "../elsewhere",
    "../elsewhere/b.trace",
    "../device.map",
    "../nowhere",
    "../private/run2",
    "..",
    "/",
    "run1/../../elsewhere",
  )
  with_device(() => {
    write_file("traces/run1/a.trace", "R 0 a5\n")
    write_file("elsewhere/b.trace", "R 0 0\n")
    simulator(() => file_details.make_folder("private", 0))
    process = start_following()
    link(name, target)
    pause()
    warning = "warn: not checked file=\"{name}\" {leads_out}"
    expect process.stderr().contains(warning)
    expect stop(process, 3) == "warn: incomplete tests=1 mismatches=0 unchecked=1"

    result = check_once()
    expect result.exit_code == 3 and result.stderr.contains(warning)
  })
}

test "a link that comes to lead out by way of another is reported at the end" with scenarios {
  with_device(() => {
    append("a.trace", "R 0 a5\n")
    link("latest", "run2/dma")
    process = start_following()
    link("run2", "../elsewhere")
    expect stop(process, 3) == "warn: incomplete tests=1 mismatches=0 unchecked=2"
    expect process.stderr().contains(`file="latest" ` + leads_out)
  })
}

test "a subfolder or a link that can't be looked into keeps the run from passing" with scenarios {
  with_device(() => {
    append("a.trace", "R 0 a5\n")
    process = start_following()
    simulator(() => file_details.make_folder("traces/private", 0))
    link("run2", "private/run2")
    link("loop", "loop")
    pause()
    warnings = [
      `warn: not checked file="private" reason="access is denied"`,
      `warn: not checked file="run2" reason="access is denied"`,
      `warn: not checked file="loop" reason="the path or the operation is invalid"`,
    ]
    expect warnings.all(warning => process.stderr().contains(warning))
    expect stop(process, 3) == "warn: incomplete tests=1 mismatches=0 unchecked=3"

    result = check_once()
    expect result.exit_code == 3 and warnings.all(warning => result.stderr.contains(warning))
  })
}

test "a link that leads to somewhere in the folder is left alone" with scenarios {
  with_device(() => {
    write_file("traces/run1/a.trace", "R 0 a5\n")
    link("latest", "run1")
    link("top", ".")
    link("run1/log", "../sim.log")
    link("again", "../traces/latest/log")
    link("broken", "nowhere")
    link("below_a_file", "sim.log/nowhere")
    expect stop(start_following(), 0) == "info: passed tests=1 mismatches=0 unchecked=0"
  })
}

test "a line whose change was never reported is checked before it exits" with scenarios {
  with_device(() => {
    process = start_following()
    main_host().edit_disk((edit disk) => { disk.files["traces/a.trace"] = copy "R 0 0\n".bytes })
    expect mismatches(process).is_empty()
    process.signal(each(:int, :term, :hup))
    expect process.wait_for_exit(1s) == 1
    expect mismatches(process) == ["a.trace:1"]
  })
}

test "tests that write the same register at the same time don't disturb each other" with scenarios {
  with_device(() => {
    process = start_following()
    _ = tasks.map([1, 2, 3], number => {
      for round in 0..5 {
        append("{number}.trace", "W 0 {number}{round} f\nR 0 {number}")
        _ = tasks.sleep(1ms * number)
        append("{number}.trace", "{round}\n")
      }
    })

    expect stop(process, 0) == "info: passed tests=3 mismatches=0 unchecked=0"
  })
}

test "it stops, without passing, if the folder is removed" with scenarios {
  with_device(() => {
    append("a.trace", "R 0 a5\n")
    process = start_following()
    simulator(() => io.remove_tree("traces"))
    expect process.wait_for_exit(5s) == 3
    expect process.stderr().contains(`not checked file="." reason="no such file or folder"`)
  })
}

test "it doesn't pass by reading another folder that its link has been pointed at" with scenarios {
  with_device(() => {
    write_file("traces/run1/first.trace", "R 0 a5\n")
    write_file("traces/run2/a.trace", "R 0 a5\n")
    link("latest", "run1")
    process = start_command("device.map traces/latest")
    pause()
    remove("latest")
    link("latest", "run2")
    append("run1/a.trace", "R 0 0\n")
    pause()
    expect stop(process, 3).ends_with("mismatches=0 unchecked=1")
    expect process.stderr().contains(`not checked file="."`)
  })
}

type Departure = removed | moved | parent_moved | link_removed

test "however its path stops leading to the folder, it finishes the open traces and says so"
    with scenarios {
  (departure, is_replaced, is_stopped) = (each(Departure.all), each(false, true), each(false, true))
  with_device(() => {
    write_file("traces/all/run1/a.trace", "R 0 a5\n")
    link("latest", "all/run1")
    folder = if departure is :link_removed { "traces/latest" } else { "traces/all/run1" }
    process = start_command("device.map {folder}")
    pause()
    process.signal(:stop)
    append("all/run1/a.trace", "R 0 0\n")
    match departure {
      :removed => remove_folder("all/run1")
      :moved => rename("all/run1", "all/old")
      :parent_moved => rename("all", "old")
      :link_removed => remove("latest")
    }

    if is_replaced { write_file("{folder}/b.trace", "R 0 a5\n") }
    process.signal(:cont)
    if is_stopped { process.signal(:term) }
    expect process.wait_for_exit(2s) == 1
    expect process.stderr().contains(`not checked file="."`)
    expect process.stderr().ends_with("failed tests=1 mismatches=1 unchecked=1\n")
  })
}

test "a truncated trace starts over from reset, and no other test does" with scenarios {
  with_device(() => {
    append("a.trace", "W 0 1 f\nR 0 0\nR 0")
    append("b.trace", "W 0 2 f\n")
    process = start_following()
    rewrite("a.trace", "")
    pause()
    append("a.trace", "R 0 a5\nR 0 0\n")
    append("b.trace", "R 0 2\n")
    expect mismatches(process) == ["a.trace:2", "a.trace:2"]
    expect process.stderr().count(`info: test restarted file="a.trace"`) == 1
    expect stop(process, 1) == "error: failed tests=3 mismatches=2 unchecked=0"
  })
}

test "--resync follows two tests at once, and a restart forgets what it believed" with scenarios {
  with_device(() => {
    process = start_following("--resync")
    append("a.trace", "R 0 1\nR 0")
    append("b.trace", "R 0 2\n")
    expect mismatches(process) == ["a.trace:1", "b.trace:1"]

    append("a.trace", " 1\n")
    pause()
    rewrite("a.trace", "R 0 a5\nR 0 1\nR 0 1\n")
    append("b.trace", "R 0 2\n")
    expect mismatches(process) == ["a.trace:1", "b.trace:1", "a.trace:2"]
    expect stop(process, 1) == "error: failed tests=3 mismatches=3 unchecked=0"
  })
}

test "a restart makes every bit known again, and the run still doesn't pass" with scenarios {
  (read, exit_code) = each(("a5", 3), ("12", 1))
  with_device(() => {
    append("a.trace", "W 0 xx 1\nR 0 12\n")
    process = start_following()
    expect mismatches(process).is_empty()
    rewrite("a.trace", "R 0 {read}\n")
    expect stop(process, exit_code).ends_with("unchecked=1")
  })
}

test "a RESET in one test disturbs no other" with scenarios {
  with_device(() => {
    append("a.trace", "W 0 1 f\n")
    append("b.trace", "W 0 2 f\n")
    process = start_following()
    append("a.trace", "RES")
    pause()
    append("a.trace", "ET\nR 0 a5\n")
    pause()
    append("b.trace", "R 0 2\n")
    expect stop(process, 0) == "info: passed tests=2 mismatches=0 unchecked=0"
  })
}

test "an empty trace is reported once it's let go, and only for its last run" with scenarios {
  with_device(() => {
    append("late.trace", "# seed 7\n")
    append("crashed.trace", "R 0 a5\n")
    process = start_following()
    rewrite("late.trace", "")
    rewrite("crashed.trace", "")
    scenarios.wait(1m)
    append("late.trace", "R 0 a5\n")
    expect not process.stderr().contains("warn")

    warning = `warn: not checked file="crashed.trace" ` + no_access
    if each(false, true) {
      remove("crashed.trace")
      scenarios.wait(3s)
      expect process.stderr().contains(warning)
    }

    expect stop(process, 3) == "warn: incomplete tests=4 mismatches=0 unchecked=1"
    expect process.stderr().contains(warning)
  })
}

// This is more than the checker reads at once, and more than it compares whole at each write.
fn padding() -> Text { "# {".".repeat(997)}\n".repeat(300) }

test "a restart is seen even if the trace has grown back" with scenarios {
  start = each("", padding())
  with_device(() => {
    append("a.trace", "{start}W 0 1 f\n")
    process = start_following()
    rewrite("a.trace", "{start}W 4 1 f\n")
    pause()
    expect process.stderr().contains("test restarted")
    rewrite("a.trace", "{start}W 4 2 f\nR 0 a5\nR 4 82\n")
    expect stop(process, 0) == "info: passed tests=3 mismatches=0 unchecked=0"
  })
}

test "a trace that's truncated under a running simulator starts over after the hole"
    with scenarios {
  with_device(() => {
    append("a.trace", "W 0 1 f\n")
    process = start_following()
    rewrite("a.trace", "")
    simulator(() => io.open_to_write("traces/a.trace").write_at(8, "R 0 a5\nR 0 1\n"))
    expect mismatches(process) == ["a.trace:2"]
    expect stop(process, 1) == "error: failed tests=2 mismatches=1 unchecked=0"
  })
}

test "a trace that's replaced by a new file starts over, even with the same lines" with scenarios {
  with_device(() => {
    append("a.trace", "R 0 0\nW 0 1 f\n")
    process = start_following()
    if each(false, true) { remove("a.trace") }
    save("a.trace", "R 0 0\nW 0 1 f\n")
    expect mismatches(process) == ["a.trace:1", "a.trace:1"]
    expect stop(process, 1) == "error: failed tests=2 mismatches=2 unchecked=0"
  })
}

test "a renamed trace keeps its shadow, and nothing in it is reported again" with scenarios {
  with_device(() => {
    write_file("traces/running/a.trace", "W 0 1 f\nR 0 0\n")
    process = start_following()
    rename("running/a.trace", "running/b.trace")
    scenarios.wait(each(0s, 1m))
    rename("running", "done")
    scenarios.wait(1m)
    append("done/b.trace", "R 0 1\nR 0 a5\n")
    expect mismatches(process) == ["running/a.trace:2", "done/b.trace:4"]
    expect stop(process, 1) == "error: failed tests=1 mismatches=2 unchecked=0"
  })
}

test "two traces that swap names keep their shadows, and nothing is reported again" with scenarios {
  with_device(() => {
    append("a.trace", "W 0 1 f\nR 0 0\n")
    append("b.trace", "W 0 2 f\n")
    process = start_following()
    swap_names("a.trace", "b.trace")
    scenarios.wait(1m)
    append("a.trace", "R 0 2\n")
    append("b.trace", "R 0 1\n")
    expect mismatches(process) == ["a.trace:2"]
    expect stop(process, 1) == "error: failed tests=2 mismatches=1 unchecked=0"
  })
}

test "a trace with two names is one test, reported under the oldest that it still has"
    with scenarios {
  (removed, kept) = each(("latest.trace", "a.trace"), ("a.trace", "latest.trace"))
  with_device(() => {
    append("a.trace", "W 0 1 f\n")
    process = start_following()
    hard_link("latest.trace", to: "a.trace")
    append("latest.trace", "R 0 0\n")
    expect mismatches(process) == ["a.trace:2"]

    remove(removed)
    scenarios.wait(each(0s, 1m))
    append(kept, "R 0 1\nR 0 0\n")
    expect mismatches(process) == ["a.trace:2", "{kept}:4"]
    expect stop(process, 1) == "error: failed tests=1 mismatches=2 unchecked=0"
  })
}

test "a removed trace is checked to its end, and then closed" with scenarios {
  with_device(() => {
    process = start_following()
    open_before = main_host().edit_disk((edit disk) => disk.open_count())
    append("a.trace", "W 0 1 f\n")
    pause()
    main_host().edit_disk((edit disk) => disk.files["traces/a.trace"].extend("R 0 0\n"))
    remove("a.trace")
    scenarios.wait(3s)
    expect mismatches(process) == ["a.trace:2"]
    expect main_host().edit_disk((edit disk) => disk.open_count()) == open_before
    _ = stop(process, 1)
  })
}

type Loss = removed_and_recreated | moved_out_and_recreated | saved_over | moved_out_with_folder

test "a trace that's gone before it can be opened keeps the run from passing" with scenarios {
  with_device(() => {
    write_file("traces/run/first.trace", "R 0 a5\n")
    process = start_following()
    process.signal(:stop)
    append("run/a.trace", "R 0 0\n")
    loss = each(Loss.all)
    match loss {
      :removed_and_recreated => remove("run/a.trace")
      :moved_out_and_recreated => move_out("run/a.trace", "a.old")
      :saved_over => save("run/a.trace", "")
      :moved_out_with_folder => move_out("run", "archive")
    }

    if loss is not :moved_out_with_folder { append("run/a.trace", "R 0 a5\n") }
    process.signal(:cont)
    pause()
    expect stop(process, 3).ends_with("mismatches=0 unchecked=1")
    expect process.stderr().contains(`not checked file="run/a.trace"`)
  })
}

test "a trace that swaps names and is replaced, before it's opened, keeps the run from passing"
    with scenarios {
  with_device(() => {
    append("b.trace", "R 0 a5\n")
    process = start_following()
    process.signal(:stop)
    append("a.trace", "R 0 0\n")
    swap_names("a.trace", "b.trace")
    save("b.trace", "R 0 a5\n")
    if each(false, true) { rename("b.trace", "c.trace") }

    process.signal(:cont)
    expect stop(process, 3) == "warn: incomplete tests=2 mismatches=0 unchecked=1"
    expect process.stderr().contains(`not checked file="b.trace"`)
  })
}

test "a watch that's slow to answer at the signal isn't taken to have no changes" with scenarios {
  with_device(() => {
    append("a.trace", "R 0 a5\n")
    process = start_following()
    process.signal(:stop)
    scenarios.wait(each(0s, 900ms, 2s))
    process.signal(:cont)
    pause()
    process.signal(:stop)
    save("a.trace", "R 0 0\n")
    remove("a.trace")
    process.signal(:cont)
    expect stop(process, 3) == "warn: incomplete tests=1 mismatches=0 unchecked=1"
  })
}

test "a trace whose folder is renamed before it can be opened is checked there" with scenarios {
  with_device(() => {
    write_file("traces/running/first.trace", "R 0 a5\n")
    process = start_following()
    process.signal(:stop)
    append("running/a.trace", "R 0 0\n")
    rename("running", "done")
    process.signal(:cont)
    expect mismatches(process) == ["done/a.trace:1"]
    expect stop(process, 1) == "error: failed tests=2 mismatches=1 unchecked=0"
  })
}

test "a folder that's filed away, and whose name is used again, gives no trace that never existed"
    with scenarios {
  rounds = each(1, 20)
  with_device(() => {
    process = start_following()
    process.signal(:stop)
    for round in 0..=rounds {
      make_folder("cur")
      append("cur/{round}.trace", "R 0 a5\n")
      if round < rounds { rename("cur", "done{round}") }
    }

    process.signal(:cont)
    expect stop(process, 0) == "info: passed tests={rounds + 1} mismatches=0 unchecked=0"
  })
}

test "a trace that's renamed and then moved to a new folder is known there if it was open"
    with scenarios {
  was_open = each(false, true)
  with_device(() => {
    if was_open { append("a.trace", "R 0 a5\n") }
    process = start_following()
    process.signal(:stop)
    append("a.trace", "R 0 a5\n")
    rename("a.trace", "b.trace")
    make_folder("n")
    rename("b.trace", "n/b.trace")
    process.signal(:cont)
    if was_open {
      expect stop(process, 0) == "info: passed tests=1 mismatches=0 unchecked=0"
    } else {
      expect stop(process, 3) == "warn: incomplete tests=1 mismatches=0 unchecked=1"
    }
  })
}

test "an open trace that's renamed and then moved out is checked to its end" with scenarios {
  with_device(() => {
    append("a.trace", "R 0 a5\n")
    process = start_following()
    process.signal(:stop)
    rename("a.trace", "b.trace")
    make_folder("n")
    append("b.trace", "R 0 0\n")
    move_out("b.trace", "b.old")
    append("n/b.trace", "R 0 a5\n")
    process.signal(:cont)
    expect stop(process, 1) == "error: failed tests=2 mismatches=1 unchecked=0"
  })
}

// The watch gives the very same changes for both.
test "a new trace that's renamed just after its folder can't be told from one that's lost"
    with scenarios {
  with_device(() => {
    make_folder("p")
    process = start_following()
    process.signal(:stop)
    append("p/a.trace", "R 0 a5\n")
    rename("p", "q")
    if each(false, true) {
      remove("q/a.trace")
      append("q/b.trace", "R 0 a5\n")
    } else {
      rename("q/a.trace", "q/b.trace")
    }

    process.signal(:cont)
    expect stop(process, 3) == "warn: incomplete tests=1 mismatches=0 unchecked=1"
    expect process.stderr().contains(`not checked file="q/a.trace"`)
  })
}

test "a long trace that grew back with only its start changed is caught when it's closed"
    with scenarios {
  with_device(() => {
    append("a.trace", "R 0 a5\n{padding()}")
    process = start_following()
    scenarios.wait(2s)
    rewrite("a.trace", "R 0 a4\n{padding()}")
    scenarios.wait(2s)
    expect mismatches(process) == ["a.trace:1"]
    expect stop(process, 1) == "error: failed tests=2 mismatches=1 unchecked=0"
  })
}

test "a long trace that grew back with only its start changed isn't judged by the old shadow"
    with scenarios {
  with_device(() => {
    append("a.trace", "W 0 1 f\n{padding()}")
    process = start_following()
    scenarios.wait(3s)
    rewrite("a.trace", "W 0 2 f\n{padding()}R 0 2\n")
    expect mismatches(process).is_empty()
    expect stop(process, 0) == "info: passed tests=2 mismatches=0 unchecked=0"
  })
}

test "with --resync, what a long trace's old run read doesn't hide the new run's mismatch"
    with scenarios {
  with_device(() => {
    append("a.trace", "R 0 a4\n{padding()}")
    process = start_following("--resync")
    scenarios.wait(3s)
    rewrite("a.trace", "R 0 a5\n{padding()}R 0 a4\n")
    scenarios.wait(2s)
    expect mismatches(process) == ["a.trace:1", "a.trace:302"]
    expect stop(process, 1) == "error: failed tests=2 mismatches=2 unchecked=0"
  })
}

test "a long trace that's only added to is never restarted" with scenarios {
  with_device(() => {
    process = start_following()
    for _ in 0..3 {
      append("a.trace", "{padding()}R 0 0\n")
      scenarios.wait(2s)
    }

    expect mismatches(process) == ["a.trace:301", "a.trace:602", "a.trace:903"]
    expect stop(process, 1) == "error: failed tests=1 mismatches=3 unchecked=0"
  })
}

test "whatever the simulator does, just the wrong reads are reported" (
  steps: Steps,
  is_resynced: Bool,
) with scenarios {
  set_time_limit(120s)
  with_device(() => {
    var simulation = Simulation.new(is_resynced)
    process = start_following(if is_resynced { "--resync" } else { "" })
    for step in steps {
      simulation.run(step)

      // A restart that leads to no fault may be noticed only by the audit after the close.
      if step is :regrow(_, _) { scenarios.wait(2s) } else { pause() }
      expect wrong_reads_in(process.stderr()) == simulation.wrong
    }

    wrong = simulation.wrong.size
    unchecked = simulation.unfinished_lines() + simulation.empty_traces()
    exit_code = if wrong > 0 { 1 } else if unchecked > 0 { 3 } else { 0 }
    expect stop(process, exit_code)
      .ends_with("tests={simulation.runs} mismatches={wrong} unchecked={unchecked}")
    expect process.stderr().count(no_access) == simulation.empty_traces()
  })
}

// A checker that's behind may know a trace by an earlier or a later name.
fn WrongRead.is_like(self, other: WrongRead) -> Bool {
  WrongRead { ..self, file: other.file } == other
}

test "however far behind it falls, it reports no right read and hides no wrong one" (
  steps: Steps,
  is_resynced: Bool,
) with scenarios {
  set_time_limit(120s)
  with_device(() => {
    var simulation = Simulation.new(is_resynced)
    process = start_following(if is_resynced { "--resync" } else { "" })
    process.signal(:stop)
    for step in steps {
      simulation.run(step)

      // It also has to run after a folder is made or renamed. Until it does, the watch tells
      // nothing of a trace that comes and goes there.
      if step is :wait(_) | :move_to_new_folder(_) | :rename_folder(_) {
        process.signal(:cont)
        pause()
        process.signal(:stop)
      }
    }

    process.signal(:cont)
    process.signal(:term)
    exit_code = process.wait_for_exit(1s)
    logged = wrong_reads_in(process.stderr())
    for read in logged {
      expect logged.count(other => other.is_like(read))
        <= simulation.wrong.count(other => other.is_like(read))
    }

    is_complete = process.stderr().ends_with("unchecked=0\n")
    expect exit_code == if logged.size > 0 { 1 } else if is_complete { 0 } else { 3 }
    if exit_code == 0 { expect simulation.empty_traces() == 0 }

    // An empty trace is no excuse for missing a wrong read in another.
    if process.stderr().ends_with("unchecked={process.stderr().count(no_access)}\n") {
      lasting = simulation.lasting_wrong()
      for read in lasting {
        expect logged.count(other => other.is_like(read))
          >= lasting.count(other => other.is_like(read))
      }
    }
  })
}
