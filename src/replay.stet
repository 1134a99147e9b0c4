// Replays one test's trace against its shadow, in whatever pieces the trace arrives.
import u128 { U128 }
import ./access
import ./register { Register }
import ./register_map { RegisterMap }
import ./shadow { Shadow }

pub data Mismatch { register: Register, expected: U128, actual: U128 }
pub type Fault = mismatch(Mismatch) | unknown_address(u64) | malformed(access.Problem)
pub data Finding { line_number: Int, fault: Fault }

pub type Replay {
  shadow: Shadow,
  pub readonly lines_done: Int,
  // The start of a line whose newline hasn't arrived. It can't be judged yet, since `R 0 12` may
  // become `R 0 1234`.
  partial_line: List<u8>,
}

pub fn Replay.at_reset() -> Replay {
  claim every target: Register { result.shadow.value(target) == target.reset }
  claim result.lines_done == 0 and result.partial_line.is_empty()

  Replay { shadow: Shadow.at_reset(), lines_done: 0, partial_line: [] }
}

// Applies one line to the shadow, and returns what's wrong with the line, if anything.
fn step(edit current: Shadow, map: RegisterMap, line: access.Line) -> Fault? {
  // A read is a fault just when it differs from the shadow, and the fault has both values.
  claim if line is :access(seen)
      and seen.kind is :read
      and map.by_address.get(seen.address) is some(target) {
    if seen.value == (old current).value(target) {
      result is none
    } else {
      result is some(:mismatch(found))
        and found.register == target
        and found.expected == (old current).value(target)
        and found.actual == seen.value
    }
  }

  // A write is merged into its own register. No other line changes the shadow.
  claim if line is :access(seen)
      and seen.kind is :write(enables)
      and map.by_address.get(seen.address) is some(target) {
    result is none
      and register.is_merge(
        target,
        (old current).value(target),
        seen.value,
        enables,
        current.value(target),
      )
      and every other: Register {
        if other.address != seen.address { current.value(other) == (old current).value(other) }
      }
  } else {
    identical(current, old current)
  }

  // No line passes without being checked, unless it's blank.
  claim if result is none {
    line is :blank or (line is :access(seen) and map.by_address.has(seen.address))
  }

  event = match line {
    :blank => return none
    :malformed(problem) => return :malformed(problem)
    :access(parsed) => parsed
  }

  entry = map.by_address.get(event.address) else return :unknown_address(event.address)
  match event.kind {
    :write(mask) => current.write(entry, event.value, mask)
    :read => {
      expected = current.value(entry)
      if event.value != expected {
        return :mismatch(Mismatch { register: entry, expected, actual: event.value })
      }
    }
  }

  none
}

// Replays each line that `piece` completes, and returns the faults in them.
pub fn Replay.feed(edit self, map: RegisterMap, piece: [u8]) -> List<Finding> {
  // Each newline ends one line, so the line numbers are the file's.
  claim @lines_done == old @lines_done + piece.count(byte => byte == '\n')

  // No line is found at fault twice, in this call or in a later one.
  claim every finding in result { old @lines_done < finding.line_number <= @lines_done }
  claim every at in 1..result.size { result[at - 1].line_number < result[at].line_number }

  // If a file is truncated under a simulator that keeps its offset, the next write leaves a hole of
  // zero bytes at the start.
  is_at_start = @lines_done == 0 and @partial_line.is_empty()
  var start = if is_at_start { piece.find_where(byte => byte != 0) else piece.size } else { 0 }
  var findings = List<Finding>()
  while piece[start..].find('\n') is some(length) {
    @partial_line.extend(piece[start..start + length])
    @lines_done += 1
    if step(edit @shadow, map, access.parse(@partial_line)) is some(fault) {
      findings.push(Finding { line_number: @lines_done, fault })
    }

    @partial_line.clear()
    start += length + 1
  }

  @partial_line.extend(piece[start..])
  findings
}

// Whether the trace so far ends in part of an access.
pub fn Replay.is_mid_line(self) -> Bool { access.parse(@partial_line) is not :blank }
