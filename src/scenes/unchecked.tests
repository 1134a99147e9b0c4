// Undriven digits, skipped writes and traces with no access.
import server/scenarios
import ../log_lines { bad_data, mismatch, no_access, undriven_bit }
import ../main { device, expect_run }

const bus_device = "CTRL 0 32 a5 ff000000\nDATA 4 32 0 0\nKEY 10 128 0 0\nDIV 20 10 0 0\n"

test "a write is replayed if the register takes none of its x or z bits" with scenarios {
  trace = each(
    "W 0 xxxxxx12 1\nR 0 12\nW 4 3456_ZZzz c\nR 4 34560000\n",
    "W 0 xx112233 f\nR 0 00112233\nW 20 0xx155 3\nR 20 155\n"
      + "W 10 ab{"x".repeat(30)} 8000\nR 10 ab{"0".repeat(30)}\n",
  )
  expect_run(bus_device, [trace], 0, ["info: passed tests=1 mismatches=0 unchecked=0"])
}

test "a read is compared with a write that had x in its other bytes" with scenarios {
  expect_run(bus_device, ["W 0 xxxxxx12 1\nR 0 a5\n"], 1, [
    mismatch(2, "CTRL", "0x00000012", "0x000000a5"),
    "error: failed tests=1 mismatches=1 unchecked=0",
  ])
}

test "reads of what a skipped write may have changed are no mismatches" with scenarios {
  traces: List<Str> = [
    "W 4 0000xx00 2\nR 4 3400\nR 4 5600\n",
    "W 4 x 2\nR 4 ff00\n",
    "W 4 1{"0".repeat(61)}12 0000000f\nR 4 12\n",
  ]
  expect_run(bus_device, traces, 3, [
    `warn: not checked file="a.trace" line=1 ` + undriven_bit,
    `warn: not checked file="b.trace" line=1 ` + undriven_bit,
    `warn: not checked file="c.trace" line=1 ` + bad_data,
    "warn: incomplete tests=3 mismatches=0 unchecked=3",
  ])
}

test "a mismatch shows the unknown bits as they were read" with scenarios {
  expect_run(bus_device, ["W 4 11223344 f\nW 4 0000xx00 2\nR 4 11229945\n"], 1, [
    `warn: not checked file="a.trace" line=2 ` + undriven_bit,
    mismatch(3, "DATA", "0x11229944", "0x11229945"),
    "error: failed tests=1 mismatches=1 unchecked=1",
  ])
}

test "enables that can't be read leave that test's writable bits unknown until they're written"
    with scenarios {
  skipped = "W 0 1 xx\nR 0 00abcdef\nW 0 77 1\nR 0 00123477\nR 0 00123478\nR 0 01123477\n"
  expect_run(bus_device, [skipped, "R 0 00abcdef\n"], 1, [
    `warn: not checked file="a.trace" line=1`
      + ` reason="the byte enables aren't a hex number of up to 16 bits"`,
    mismatch(5, "CTRL", "0x00123477", "0x00123478"),
    mismatch(6, "CTRL", "0x00123477", "0x01123477"),
    mismatch(1, "CTRL", "0x000000a5", "0x00abcdef", file: "b.trace"),
    "error: failed tests=2 mismatches=3 unchecked=1",
  ])
}

test "a leading 0x is always the prefix, though bare hex may have meant a 0 and an x"
    with scenarios {
  expect_run(device, ["W 0 00123456 f\nR 0 0x123456\n"], 0, [
    "info: passed tests=1 mismatches=0 unchecked=0",
  ])
}

test "an x after the prefix and a 0 is an undriven digit" with scenarios {
  (trace, warning) = each(
    ("W 0 0x00123456 f\nR 0 0x0x123456\n", "line=2 {bad_data}"),
    (
      "W 0 0x0x123456 7\nR 0 0x00123456\nW 0 0x0x123456 f\nR 0 0x0f123456\n",
      "line=3 {undriven_bit}",
    ),
  )
  expect_run(device, [trace], 3, [
    `warn: not checked file="a.trace" ` + warning,
    "warn: incomplete tests=1 mismatches=0 unchecked=1",
  ])
}

test "a trace with no access is a test that doesn't pass" with scenarios {
  traces: List<Str> = [
    "R 0 a5\n",
    "",
    each("# seed 7\n\n", " \r\n# no end", "\0\0", "\0\0# seed 7\n"),
  ]
  expect_run(bus_device, traces, 3, [
    `warn: not checked file="b.trace" ` + no_access,
    `warn: not checked file="c.trace" ` + no_access,
    "warn: incomplete tests=3 mismatches=0 unchecked=2",
  ])
}

test "RESET logs nothing, is no access, and leaves what was reported" with scenarios {
  traces: List<Str> = ["W 4 1 f\nRESET\nR 4 0\nRESET\n", "R 4 1\nRESET\nR 4 0\n", "RESET\n"]
  expect_run(bus_device, traces, 1, [
    mismatch(1, "DATA", "0x00000000", "0x00000001", file: "b.trace"),
    `warn: not checked file="c.trace" ` + no_access,
    "error: failed tests=3 mismatches=1 unchecked=1",
  ])
}

test "SET is no access either" with scenarios {
  expect_run(bus_device, [each("SET 0 0\n", "\0# seed 7\nRESET\n\nSET 4 0\n# no end")], 3, [
    `warn: not checked file="a.trace" ` + no_access,
    "warn: incomplete tests=1 mismatches=0 unchecked=1",
  ])
}

test "a trace whose only line can't be checked isn't also called empty" with scenarios {
  (trace, reason) = each(
    ("R 8 0\n", "no register is at 0x8"),
    ("R 0 a", "the line has no end"),
    ("boom\n", "expected W ADDRESS DATA ENABLES, R ADDRESS DATA, SET ADDRESS BITS or RESET"),
    ("RESET", "the line has no end"),
    ("SET 0 1\n", "a bit that's set isn't w1c or rc"),
    ("SET 0 x\n", "the bits aren't a hex number of up to 128 bits"),
    ("SET 8 0\n", "no register is at 0x8"),
  )
  expect_run(bus_device, [trace], 3, [
    `warn: not checked file="a.trace" line=1 reason=` + "\"{reason}\"",
    "warn: incomplete tests=1 mismatches=0 unchecked=1",
  ])
}
