// What --resync may change in a trace's faults, and what it mustn't. Only claims use this.
import u128 { U128 }
import ./access { Access, Line }
import ./contents { Contents, is_wrong }
import ./faults { Mode }
import ./register { Register, bit }
import ./register_map { RegisterMap }
import ./rules { LineFault }

spec fn mismatches(map: RegisterMap, mode: Mode, lines: [List<u8>]) -> [LineFault] {
  rules.faults_in(map, mode, lines).filter(found => found.fault is :mismatch(_))
}

spec fn unchecked(map: RegisterMap, mode: Mode, lines: [List<u8>]) -> [LineFault] {
  rules.faults_in(map, mode, lines).filter(found => found.fault is not :mismatch(_))
}

// Both modes find the same first mismatch, or neither finds one.
pub proof fn first_mismatch_is_the_same(map: RegisterMap, lines: [List<u8>]) {
  decreases lines.size
  claim mismatches(map, :resync, lines).first() == mismatches(map, :strict, lines).first()
  claim if mismatches(map, :strict, lines).is_empty() {
    every _, target in map.by_address {
      rules.contents_after(:resync, lines, target) == rules.contents_after(:strict, lines, target)
    }
  }

  if lines.size > 0 { first_mismatch_is_the_same(map, lines[..lines.size - 1]) }
}

// They leave the same lines unchecked too, so a trace counts the same way toward the verdict.
pub proof fn unchecked_lines_are_the_same(map: RegisterMap, lines: [List<u8>]) {
  decreases lines.size
  claim unchecked(map, :resync, lines) == unchecked(map, :strict, lines)

  if lines.size > 0 { unchecked_lines_are_the_same(map, lines[..lines.size - 1]) }
}

spec fn after_read(target: Register, before: Contents, value: U128) -> Contents {
  line = Line.access(Access { address: target.address, value, kind: :read })
  rules.after_line(:resync, target, before, line)
}

// A register that's polled doesn't flood the log. A bit that reads the same twice is right the
// second time, unless the first read should have cleared it, or the map fixes what it reads as.
pub proof fn a_bit_is_reported_once(
  target: Register,
  before: Contents,
  first: U128,
  second: U128,
  position: Int,
) {
  require 0 <= position < target.width and bit(second, position) == bit(first, position)
  require not bit(target.read_only.bit_or(target.wo).bit_or(target.rc), position)
  claim not is_wrong(target, after_read(target, before, first), second, position)
}

// Nor does it hide the next bug. A known bit that changes by itself between two reads is wrong in
// the second, even if it has gone back to what was written.
pub proof fn a_new_change_is_reported(
  target: Register,
  before: Contents,
  first: U128,
  second: U128,
  position: Int,
) {
  require 0 <= position < target.width and bit(second, position) != bit(first, position)
  require not bit(target.read_only.bit_or(target.wo).bit_or(target.rc), position)
  require not bit(target.hw, position) and not bit(before.unknown, position)
  claim is_wrong(target, after_read(target, before, first), second, position)
}
