// What a whole trace means, and what's wrong in it. Only claims use this, and Replay is proved to
// agree with it.
import u128 { U128 }
import ./access { Line }
import ./register { Register }
import ./register_map { RegisterMap }
import ./replay { Fault, Mismatch }

// A trace begins at its first byte that isn't zero.
pub spec fn after_hole(trace: [u8]) -> [u8] {
  trace[(trace.find_where(byte => byte != 0) else trace.size)..]
}

// The lines that have their newline.
pub spec fn whole_lines(trace: [u8]) -> [List<u8>] {
  parts = after_hole(trace).parts('\n')
  parts[..parts.size - 1]
}

// What follows the last newline.
pub spec fn half_line(trace: [u8]) -> [u8] {
  parts = after_hole(trace).parts('\n')
  parts[parts.size - 1]
}

// What a register holds after these lines: its reset value, with each write to it merged in turn.
// A write is skipped if the register would take an x or z from it.
pub spec fn value_after(lines: [List<u8>], target: Register) -> U128 {
  last = lines.last() else return target.reset
  before = value_after(lines[..lines.size - 1], target)
  if access.meaning(last) is :access(seen)
      and seen.kind is :write(enables, undriven)
      and seen.address == target.address
      and not target.takes_any(undriven, enables) {
    target.after_write(before, seen.value, enables)
  } else {
    before
  }
}

// What's wrong with a line that follows the `earlier` ones.
pub spec fn fault_in(map: RegisterMap, earlier: [List<u8>], line: Line) -> Fault? {
  match line {
    :blank => none
    :malformed(problem) => :malformed(problem)
    :access(seen) => {
      target = map.by_address.get(seen.address) else return :unknown_address(seen.address)
      expected = value_after(earlier, target)
      if seen.kind is :read and seen.value != expected {
        :mismatch(Mismatch { register: target, expected, actual: seen.value })
      } else if seen.kind is :write(enables, undriven) and target.takes_any(undriven, enables) {
        :undriven_bit
      } else {
        none
      }
    }
  }
}

pub spec data LineFault { line_number: Int, fault: Fault }

// Each line's fault, in order.
pub spec fn faults_in(map: RegisterMap, lines: [List<u8>]) -> [LineFault] {
  last = lines.last() else return []
  earlier = lines[..lines.size - 1]
  fault = fault_in(map, earlier, access.meaning(last)) else return faults_in(map, earlier)
  faults_in(map, earlier) + [LineFault { line_number: lines.size, fault }]
}

// What an engineer would check first, without looking at the rule for a merge.
pub proof fn fixed_bits_never_change(lines: [List<u8>], target: Register) {
  require register.fits(target.reset, target.width)
  claim value_after(lines, target).bit_and(target.read_only)
    == target.reset.bit_and(target.read_only)
  claim register.fits(value_after(lines, target), target.width)
}
