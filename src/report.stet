// What the checker tells the engineer: a log line for each fault, and a verdict at the end.
import logging
import system
import u128 { U128 }
import ./faults { Finding }
import ./register { Width }

pub table Verdict | exit_code: u8 | level: logging.Level {
  passed          | 0             | :info
  failed          | 1             | :error
  incomplete      | 3             | :warn
}

pub type Report {
  pub readonly tests: Size = 0,
  pub readonly mismatches: Size = 0,
  pub readonly unchecked: Size = 0,  // lines and files that couldn't be checked
  pub readonly added: ProofOnly<List<Finding>> = proof_only([]),
  skipped_names: Set<Text> = Set(),
}
  claim @mismatches == @added.count(finding => finding.fault is :mismatch(_))

  // Nothing clears a mismatch, or something that went unchecked.
  claim every method {
    @mismatches >= old @mismatches and @unchecked >= old @unchecked
  }

pub fn Report.new() -> Report { Report {} }

pub fn Report.test_started(edit self, file: Str) {
  @tests += 1
  logging.info("test started", [("file", "{file}")])
}

// Each run of a test counts as a test.
pub fn Report.test_restarted(edit self, file: Str) {
  @tests += 1
  logging.info("test restarted", [("file", "{file}")])
}

fn hex(value: U128, width: Width) -> Text { "0x{value.hex(width.ceil_div(4))}" }

pub fn Report.add(edit self, file: Str, finding: Finding) {
  claim @added == old @added + [finding]
  claim @mismatches == old @mismatches + Int(finding.fault is :mismatch(_))
  claim @unchecked == old @unchecked + Int(finding.fault is not :mismatch(_))

  // A mismatch is logged once, and nothing else is logged as one.
  claim logging.error.calls.size == Int(finding.fault is :mismatch(_))

  match finding.fault {
    :mismatch(found) => {
      @mismatches += 1
      logging.error("mismatch", [
        ("file", "{file}"),
        ("line", "{finding.line_number}"),
        ("register", "{found.register.name}"),
        ("expected", "{hex(found.expected, found.register.width)}"),
        ("actual", "{hex(found.actual, found.register.width)}"),
      ])
    }
    :unknown_address(address) =>
      @unchecked_line(file, finding.line_number, "no register is at 0x{address.hex(1)}")
    :malformed(problem) => @unchecked_line(file, finding.line_number, problem.message)
    :undriven_bit => @unchecked_line(file, finding.line_number, "a bit that's written is x or z")
    :not_a_flag => @unchecked_line(file, finding.line_number, "a bit that's set isn't w1c or rc")
  }

  @added = proof_only(@added + [finding])
}

pub fn Report.unchecked_line(edit self, file: Str, line_number: Int, reason: Str) {
  claim @unchecked == old @unchecked + 1

  @unchecked += 1
  logging.warn("not checked", [
    ("file", "{file}"),
    ("line", "{line_number}"),
    ("reason", "{reason}"),
  ])
}

pub fn Report.unchecked_file(edit self, file: Str, reason: Str) {
  claim @unchecked == old @unchecked + 1

  @unchecked += 1
  logging.warn("not checked", [("file", "{file}"), ("reason", "{reason}")])
}

// A name is looked at again at each change and each listing, but is logged only the first time.
pub fn Report.skipped_name(edit self, name: Str, reason: Str) {
  if @skipped_names.add(name) { @unchecked_file(name, reason) }
}

pub fn Report.unreadable(edit self, name: Str, reason: system.FsError) {
  @skipped_name(name, "{reason}")
}

// Logs the totals. A run that saw no trace was probably given the wrong folder, so it doesn't pass.
pub fn Report.conclude(self) -> Verdict {
  claim (result is :failed) == (@mismatches > 0)
  claim (result is :passed) == (@tests > 0 and @mismatches == 0 and @unchecked == 0)

  verdict: Verdict = if @mismatches > 0 {
    :failed
  } else if @unchecked > 0 or @tests == 0 {
    :incomplete
  } else {
    :passed
  }

  totals: List<(LogLine, Int)> = [
    ("tests", @tests),
    ("mismatches", @mismatches),
    ("unchecked", @unchecked),
  ]
  logging.log(verdict.level, "{verdict}", numbers: totals)
  verdict
}
