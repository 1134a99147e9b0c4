// Finished traces that are checked with --resync.
import server/scenarios
import ../log_lines { bad_data, mismatch, undriven_bit }
import ../main { expect_run }

const lossy_device = """
  CTRL 0 32 a5 ff000000
  DATA 4 32 0 0
  IRQ 8 32 0 ffff0000 w1c=ffff hw=ff00
  ERR c 32 0 ffffff00 rc=ff
  KEY 10 128 0 0
  """

fn expect_resynced(map: Str, traces: [Str], exit_code: Int, log: [Str]) {
  expect_run(map, traces, exit_code, log, "--resync")
}

const lost_byte =
  "W 4 11223344 f\nR 4 11220044\nR 4 11220044\n" + "W 4 55 1\nR 4 11220055\nR 4 11223355\n"

test "with --resync a lost write is reported once, and later writes build on what was read"
    with scenarios {
  expect_resynced(lossy_device, [lost_byte], 1, [
    mismatch(2, "DATA", "0x11223344", "0x11220044"),
    mismatch(6, "DATA", "0x11220055", "0x11223355"),
    "error: failed tests=1 mismatches=2 unchecked=0",
  ])
}

test "without --resync a lost write is reported at every read" with scenarios {
  expect_run(lossy_device, [lost_byte], 1, [
    mismatch(2, "DATA", "0x11223344", "0x11220044"),
    mismatch(3, "DATA", "0x11223344", "0x11220044"),
    mismatch(5, "DATA", "0x11223355", "0x11220055"),
    "error: failed tests=1 mismatches=3 unchecked=0",
  ])
}

test "--resync believes all 128 bits of a register" with scenarios {
  zeros = "0".repeat(26)
  traces: List<Str> = ["W 10 ab{zeros}00cd ffff\nR 10 cd\nW 10 1200 2\nR 10 ab{zeros}12cd\n"]
  expect_resynced(lossy_device, traces, 1, [
    mismatch(2, "KEY", "0xab{zeros}00cd", "0x00{zeros}00cd"),
    mismatch(4, "KEY", "0x00{zeros}12cd", "0xab{zeros}12cd"),
    "error: failed tests=1 mismatches=2 unchecked=0",
  ])
}

test "with --resync an interrupt that stuck or was lost is reported once" with scenarios {
  trace = "SET 8 5\nW 8 1 1\nR 8 5\nR 8 5\nW 8 1 1\nR 8 4\nR 8 0104\nR 8 0\nR 8 0\nR 8 0\n"
  expect_resynced(lossy_device, [trace], 1, [
    mismatch(3, "IRQ", "0x00000004", "0x00000005"),
    mismatch(8, "IRQ", "0x00000104", "0x00000000"),
    "error: failed tests=1 mismatches=2 unchecked=0",
  ])
}

test "with --resync a wrong read still clears the error flags" with scenarios {
  expect_resynced(lossy_device, ["SET c 3\nR c 7\nR c 0\nR c 0\n"], 1, [
    mismatch(2, "ERR", "0x00000003", "0x00000007"),
    "error: failed tests=1 mismatches=1 unchecked=0",
  ])
}

test "--resync changes nothing of unknown bits, or of lines that aren't checked" with scenarios {
  trace = "W 4 11223344 f\nW 4 0000xx00 2\nR 4 11229945\nR 4 11227745\nR 4 xx\nR 4 11226645\n"
  expect_resynced(lossy_device, [trace], 1, [
    `warn: not checked file="a.trace" line=2 ` + undriven_bit,
    mismatch(3, "DATA", "0x11229944", "0x11229945"),
    `warn: not checked file="a.trace" line=5 ` + bad_data,
    "error: failed tests=1 mismatches=1 unchecked=2",
  ])
}

test "what --resync believes reaches no other register or test, and ends at RESET" with scenarios {
  traces: List<Str> = ["R 0 a4\nR 0 a4\nR 4 0\nRESET\nR 0 a5\nR 0 a4\n", "R 0 a5\nR 0 a5\n"]
  expect_resynced(lossy_device, traces, 1, [
    mismatch(1, "CTRL", "0x000000a5", "0x000000a4"),
    mismatch(6, "CTRL", "0x000000a5", "0x000000a4"),
    "error: failed tests=2 mismatches=2 unchecked=0",
  ])
}

test "a device that works passes with --resync" with scenarios {
  trace = "W 0 11223344 e\nR 0 002233a5\nSET 8 1\nR 8 0201\nW 8 0201 3\nR 8 0\n"
  expect_resynced(lossy_device, [trace], 0, ["info: passed tests=1 mismatches=0 unchecked=0"])
}

test "even with --resync, a read-only bit that's stuck is reported at every read" with scenarios {
  expect_resynced(lossy_device, ["R 0 010000a4\nR 0 010000a4\nR 0 a4\n"], 1, [
    mismatch(1, "CTRL", "0x000000a5", "0x010000a4"),
    mismatch(2, "CTRL", "0x000000a4", "0x010000a4"),
    "error: failed tests=1 mismatches=2 unchecked=0",
  ])
}

test "--resync believes a read's plain bits, but not the read-only ones beside them"
    with scenarios {
  expect_resynced("CTRL 0 32 a5 ff\n", ["R 0 1a4\nR 0 1a4\nR 0 1a5\n"], 1, [
    mismatch(1, "CTRL", "0x000000a5", "0x000001a4"),
    mismatch(2, "CTRL", "0x000001a5", "0x000001a4"),
    "error: failed tests=1 mismatches=2 unchecked=0",
  ])
}

test "--resync believes a read's plain bits, but not the write-only ones beside them"
    with scenarios {
  trace = "W 0 1241 3\nR 0 3441\nR 0 3441\nR 0 3400\n"
  expect_resynced("TX 0 16 0 0 wo=ff\n", [trace], 1, [
    mismatch(2, "TX", "0x1200", "0x3441"),
    mismatch(3, "TX", "0x3400", "0x3441"),
    "error: failed tests=1 mismatches=2 unchecked=0",
  ])
}
