// A UART, which has flags, write-only bits and bits that the hardware changes.
import server/scenarios
import ../log_lines { bad_data, mismatch, no_access, undriven_bit }
import ../main { expect_run }

const uart = """
  CTRL 0 32 0 ffffff00
  STATUS 4 32 1 fffffffc hw=3
  IRQ 8 32 0 ffff0000 w1c=ffff hw=ff00
  TX c 32 ff ffffff00 wo=0xff
  ERR 10 32 0 ffffff00 hw=f0 rc=ff
  """

test "a UART test that polls, clears its interrupts and pulses reset passes" with scenarios {
  trace = "R c 0\nW 0 83 1\nW c 41 1\nR c 0\nR 4 2\nR 4 1\n"
    + "R 8 0100\nSET 8 5\nR 8 0305\nW 8 0101 3\nR 8 0204\nSET 10 3\nR 10 13\nR 10 0\n"
    + "W c xx 1\nW 4 zz 1\nW 10 xx 1\nRESET  # warm\nR 0 0\nR 8 0\n"
  expect_run(uart, [trace], 0, ["info: passed tests=1 mismatches=0 unchecked=0"])
}

test "an interrupt that doesn't clear is the only wrong bit of its mismatch" with scenarios {
  expect_run(uart, ["SET 8 5\nW 8 1 1\nR 8 8005\n"], 1, [
    mismatch(3, "IRQ", "0x00008004", "0x00008005"),
    "error: failed tests=1 mismatches=1 unchecked=0",
  ])
}

test "an interrupt that was seen stays set in that test until its own byte is written"
    with scenarios {
  expect_run(uart, ["R 8 0100\nW 8 0100 1\nR 8 0200\nR 8 0100\n", "R 8 0\n"], 1, [
    mismatch(3, "IRQ", "0x00000300", "0x00000200"),
    "error: failed tests=2 mismatches=1 unchecked=0",
  ])
}

test "a lost error flag, a write-only bit and a read-only bit are each caught" with scenarios {
  trace = "SET 10 3\nW 10 0 f\nR 10 1\nR 10 0\nSET 10 4\nR 10 xx\nR 10 0\nW c 41 1\nR c 41\nR 4 7\n"
  expect_run(uart, [trace], 1, [
    mismatch(3, "ERR", "0x00000003", "0x00000001"),
    `warn: not checked file="a.trace" line=6 ` + bad_data,
    mismatch(9, "TX", "0x00000000", "0x00000041"),
    mismatch(10, "STATUS", "0x00000003", "0x00000007"),
    "error: failed tests=1 mismatches=3 unchecked=1",
  ])
}

test "after a skipped write, an interrupt is unknown only until it's cleared or set"
    with scenarios {
  traces: List<Str> = ["SET 8 3\nW 8 xx 1\nW 8 1 1\nR 8 2\nR 8 0\nR 8 1\nR 8 4\nSET 8 2\nR 8 0\n"]
  expect_run(uart, traces, 1, [
    `warn: not checked file="a.trace" line=2 ` + undriven_bit,
    mismatch(6, "IRQ", "0x00000000", "0x00000001"),
    mismatch(7, "IRQ", "0x00000000", "0x00000004"),
    mismatch(9, "IRQ", "0x00000002", "0x00000000"),
    "error: failed tests=1 mismatches=3 unchecked=1",
  ])
}

test "what a skipped write left unknown is checked again after RESET" with scenarios {
  expect_run(uart, ["W 0 xx 1\nR 0 83\nRESET\nR 0 83\n"], 1, [
    `warn: not checked file="a.trace" line=1 ` + undriven_bit,
    mismatch(4, "CTRL", "0x00000000", "0x00000083"),
    "error: failed tests=1 mismatches=1 unchecked=1",
  ])
}

test "neither a trace of just RESET and SET nor one with a bad SET passes" with scenarios {
  expect_run(uart, ["RESET\nSET 8 1\n", "SET 8 10001\nR 8 0\n"], 3, [
    `warn: not checked file="a.trace" ` + no_access,
    `warn: not checked file="b.trace" line=1 reason="a bit that's set isn't w1c or rc"`,
    "warn: incomplete tests=2 mismatches=0 unchecked=2",
  ])
}
