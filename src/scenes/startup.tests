// The command line, and what stops the checker from starting.
import io
import server/scenarios { CommandResult, run_command, write_file }
import ../main { check_once, expect_folder, with_device }
import ../trace_folder { simulator }

test "--help describes --resync" with scenarios {
  with_device(() => {
    expect run_command("--help").stdout.contains("--resync  report a mismatch, and then go on")
  })
}

test "a bad map or a missing folder stops it from starting" with scenarios {
  with_device(() => {
    expect run_command("device.map nowhere")
      == CommandResult { exit_code: 2, stderr: "regcheck: \"nowhere\": no such file or folder\n" }
    write_file("device.map", "A 0 8 0 0\nB 0 8 0 0\n")
    expect check_once() == CommandResult {
      exit_code: 2,
      stderr: "regcheck: device.map: line 2: an earlier register has this address\n",
    }
  })
}

test "a missing folder stops --once too" with scenarios {
  with_device(() => {
    simulator(() => io.remove_tree("traces"))
    expect check_once()
      == CommandResult { exit_code: 2, stderr: "regcheck: \"traces\": no such file or folder\n" }
  })
}

test "a repeated address is refused however it's spelled, and comments count as lines"
    with scenarios {
  map = "CTRL 4 32 0 0\n# the same address\nDATA 0x04 32 0 0\n"
  expect_folder(map, [("a.trace", "R 4 0\n")], 2, "line 3: an earlier register has this address")
}

test "a line with wrong masks says what to change" with scenarios {
  (masks, reason) = each(
    ("ffffffff hw=3", "no bit may be in both READ_ONLY and hw, so take 0x3 out of one"),
    ("0 wo=f0 rc=3c", "no bit may be in both rc and wo, so take 0x30 out of one"),
    ("0 rc=1 rc=2", "rc is given twice, so put all its bits in one mask"),
    ("0 w1c=1_0000_0000", "the w1c mask has to be a hex number that fits the width"),
    ("0 sticky", "remove sticky, or change it to w1c=MASK, rc=MASK, wo=MASK or hw=MASK"),
  )
  with_device(() => {
    write_file("device.map", "CTRL 0 32 0 ffffff00 wo=1\nSTATUS 4 32 1 {masks}\n")
    write_file("traces/a.trace", "R 0 0\n")
    expect check_once()
      == CommandResult { exit_code: 2, stderr: "regcheck: device.map: line 2: {reason}\n" }
  })
}
