// Runs the real main on a simulated machine, for the tests in scenes/.
import server/scenarios { CommandResult, HostProcess, run_command, start_command, write_file }
import ./log_lines { wrong_reads_in }

pub const device = "CTRL 0 32 a5 0\nSTATUS 4 8 80 f0\nKEY 10 128 0 0\n"

pub fn with_device(scene: fn()) {
  files: List<(Str, [u8])> = [("device.map", device), ("traces/sim.log", "not a trace\n")]
  scenarios.run(main, autostart: false, files: files, scene)
}

pub fn check_once(options: Str = "") -> CommandResult {
  run_command("--once {options} device.map traces")
}

// Checks these traces as a.trace, b.trace and so on. The log leaves out the start of each test.
pub fn expect_run(map: Str, traces: [Str], exit_code: Int, log: [Str], options: Str = "") {
  with_device(() => {
    write_file("device.map", map)
    for at, text in traces { write_file("traces/{"abc"[at..at + 1]}.trace", text) }
    result = check_once(options)
    expect result.stderr.lines().filter(line => not line.starts_with("info: test started")) == log
    expect result.exit_code == exit_code
  })
}

// Checks a folder that has these files, and expects this text somewhere in the log.
pub fn expect_folder(map: Str, files: [(Str, Str)], exit_code: Int, logged: Str) {
  with_device(() => {
    write_file("device.map", map)
    for (name, text) in files { write_file("traces/{name}", text) }
    result = check_once()
    expect result.exit_code == exit_code and result.stdout == "" and result.stderr.contains(logged)
  })
}

// Gives the checker time to react, though far less than a person would notice.
pub fn pause() { scenarios.wait(50ms) }

pub fn start_following(options: Str = "") -> HostProcess {
  process = start_command("{options} device.map traces")
  pause()
  process
}

// Returns where each mismatch so far was, as in "a.trace:3".
pub fn mismatches(process: HostProcess) -> List<Text> {
  pause()
  wrong_reads_in(process.stderr()).map(read => "{read.file}:{read.line}")
}

// Stops the checker, and returns its last line.
pub fn stop(process: HostProcess, exit_code: Int) -> Text {
  process.signal(:term)
  expect process.wait_for_exit(1s) == exit_code
  process.stderr().lines().last() else panic("it logged nothing")
}
