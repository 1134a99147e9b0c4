// What a whole trace means, and what's wrong in it. Only claims use this, and Replay is proved to
// agree with it.
import u128 { U128 }
import ./access { Access, Line }
import ./contents { Contents }
import ./faults { Fault, Mismatch, Mode }
import ./register { Register }
import ./register_map { RegisterMap }

// A trace begins at its first byte that isn't zero.
pub spec fn after_hole(trace: [u8]) -> [u8] {
  trace[(trace.find_where(byte => byte != 0) else trace.size)..]
}

// The lines that have their newline.
pub spec fn whole_lines(trace: [u8]) -> [List<u8>] {
  parts = after_hole(trace).parts('\n')
  parts[..parts.size - 1]
}

// What follows the last newline.
pub spec fn half_line(trace: [u8]) -> [u8] {
  parts = after_hole(trace).parts('\n')
  parts[parts.size - 1]
}

// Whether the line is a good one that isn't an access.
pub spec fn is_idle(map: RegisterMap, line: Line) -> Bool {
  line is :blank | :reset
    or (line is :set(address, bits)
      and map.by_address.get(address) is some(target)
      and target.are_flags(bits))
}

pub spec fn all_idle(map: RegisterMap, lines: [List<u8>]) -> Bool {
  every line in lines { is_idle(map, access.meaning(line)) }
}

// What one line does to a register. A write is skipped if the register would take an x or z from
// it.
pub spec fn after_line(mode: Mode, target: Register, before: Contents, line: Line) -> Contents {
  match line {
    :reset => Contents.at_reset(target)
    :set(address, bits) if address == target.address and target.are_flags(bits) =>
      before.after_set(bits)
    :bad_write(bad) if bad.address == target.address =>
      before.after_skipped_write(target, bad.enables)
    :bad_read(address) if address == target.address => before.after_read(target, none)
    :access(seen) if seen.address == target.address => match seen.kind {
      :write(enables, undriven) if target.takes_any(undriven, enables) =>
        before.after_skipped_write(target, enables)
      :write(enables, _) => before.after_write(target, seen.value, enables)
      :read if seen.value == before.expected(target, seen.value) =>
        before.after_read(target, seen.value)
      :read if mode is :resync => before.resynced(target, seen.value).after_read(target, none)
      :read => before.after_read(target, none)
    }
    else => before
  }
}

// What a register holds after these lines: its reset value, with each line applied in turn.
pub spec fn contents_after(mode: Mode, lines: [List<u8>], target: Register) -> Contents {
  last = lines.last() else return Contents.at_reset(target)
  after_line(
    mode,
    target,
    contents_after(mode, lines[..lines.size - 1], target),
    access.meaning(last),
  )
}

// What's wrong with a line, given what each register holds just before it.
pub spec fn fault_given(map: RegisterMap, line: Line, held: fn(Register) -> Contents) -> Fault? {
  match line {
    :blank | :reset => none
    :set(address, bits) => {
      target = map.by_address.get(address) else return :unknown_address(address)
      if target.are_flags(bits) { none } else { :not_a_flag }
    }
    :malformed(problem) => :malformed(problem)
    :bad_write(bad) => :malformed(bad.problem)
    :bad_read(_) => :malformed(:bad_data)
    :access(seen) => {
      target = map.by_address.get(seen.address) else return :unknown_address(seen.address)
      expected = held(target).expected(target, seen.value)
      if seen.kind is :read and seen.value != expected {
        :mismatch(Mismatch { register: target, expected, actual: seen.value })
      } else if seen.kind is :write(enables, undriven) and target.takes_any(undriven, enables) {
        :undriven_bit
      } else {
        none
      }
    }
  }
}

// What's wrong with a line that follows the `earlier` ones.
pub spec fn fault_in(map: RegisterMap, mode: Mode, earlier: [List<u8>], line: Line) -> Fault? {
  fault_given(map, line, target => contents_after(mode, earlier, target))
}

pub spec data LineFault { line_number: Int, fault: Fault }

// Each line's fault, in order.
pub spec fn faults_in(map: RegisterMap, mode: Mode, lines: [List<u8>]) -> [LineFault] {
  last = lines.last() else return []
  earlier = lines[..lines.size - 1]
  fault =
    fault_in(map, mode, earlier, access.meaning(last)) else return faults_in(map, mode, earlier)
  faults_in(map, mode, earlier) + [LineFault { line_number: lines.size, fault }]
}

// A write is merged into its register, unless that would take an x or z from it.
pub proof fn a_write_is_merged(mode: Mode, target: Register, before: Contents, seen: Access) {
  require seen.address == target.address

  spec after = after_line(mode, target, before, :access(seen))
  claim if seen.kind is :write(enables, undriven) and not target.takes_any(undriven, enables) {
    register.is_merge(target, before.value, seen.value, enables, after.value)
  }
}

// Whether the line is a reset, a write that the register takes, or a wrong read that's believed.
spec fn gives_new_value(mode: Mode, target: Register, before: Contents, line: Line) -> Bool {
  match line {
    :reset => true
    :access(seen) if seen.address == target.address => match seen.kind {
      :write(enables, undriven) => not target.takes_any(undriven, enables)
      :read => mode is :resync and seen.value != before.expected(target, seen.value)
    }
    else => false
  }
}

pub proof fn other_lines_change_only_flags(
  mode: Mode,
  target: Register,
  before: Contents,
  line: Line,
) {
  require not gives_new_value(mode, target, before, line)
  claim register.without(after_line(mode, target, before, line).value, target.flags())
    == register.without(before.value, target.flags())
}

// No line passes without being checked, unless it's blank, a reset or a good SET.
pub proof fn no_line_passes_unchecked(
  map: RegisterMap,
  line: Line,
  held: fn(Register) -> Contents,
) {
  claim if fault_given(map, line, held) is none {
    is_idle(map, line) or (line is :access(seen) and map.by_address.has(seen.address))
  }
}

// What an engineer would check first, without looking at the rule for a merge.
pub proof fn fixed_bits_never_change(mode: Mode, lines: [List<u8>], target: Register) {
  require register.is_valid(target)
  claim contents_after(mode, lines, target).value.bit_and(target.read_only)
    == target.reset.bit_and(target.read_only)
  claim register.fits(contents_after(mode, lines, target).value, target.width)

  if lines.last() is some(last) {
    fixed_bits_never_change(mode, lines[..lines.size - 1], target)
    line_keeps_fixed_bits(
      mode,
      target,
      contents_after(mode, lines[..lines.size - 1], target),
      access.meaning(last),
    )
  }
}

proof fn line_keeps_fixed_bits(mode: Mode, target: Register, before: Contents, line: Line) {
  require register.is_valid(target), register.fits(before.value, target.width)
  require before.value.bit_and(target.read_only) == target.reset.bit_and(target.read_only)

  spec after = after_line(mode, target, before, line)
  claim after.value.bit_and(target.read_only) == target.reset.bit_and(target.read_only)
  claim register.fits(after.value, target.width)
}

// However many writes are skipped, a read-only bit is still checked, and so is one beyond the
// width.
pub proof fn fixed_bits_stay_known(mode: Mode, lines: [List<u8>], target: Register) {
  claim contents_after(mode, lines, target).unknown.bit_and(target.read_only) == u128.zero
  claim register.fits(contents_after(mode, lines, target).unknown, target.width)
}

// No unknown bit raises a false alarm, and none hides a difference in another.
pub proof fn just_known_bits_are_compared(
  map: RegisterMap,
  mode: Mode,
  earlier: [List<u8>],
  target: Register,
  actual: U128,
) {
  require map.by_address.get(target.address) == target

  spec line = Line.access(Access { address: target.address, value: actual, kind: :read })
  claim (fault_in(map, mode, earlier, line) is some(:mismatch(_))) == any position in 0..128 {
    contents.is_wrong(target, contents_after(mode, earlier, target), actual, position)
  }

  register.differs_in_a_bit(contents_after(mode, earlier, target).expected(target, actual), actual)
}

// If a bit was unknown at any point, a line counts as not checked, even if the bit is known again.
pub proof fn unknown_bits_never_pass(
  map: RegisterMap,
  mode: Mode,
  lines: [List<u8>],
  count: Int,
  target: Register,
) {
  require map.by_address.get(target.address) == target, 0 <= count <= lines.size
  decreases lines.size
  claim if contents_after(mode, lines[..count], target).unknown != u128.zero {
    any found in faults_in(map, mode, lines) { found.fault is not :mismatch(_) }
  }

  if lines.size > 0 {
    unknown_bits_never_pass(map, mode, lines[..lines.size - 1], min(count, lines.size - 1), target)
  }
}

// A trace with no access is either idle, which is reported at its end, or has a line that counts
// as not checked.
pub proof fn no_access_never_passes(map: RegisterMap, mode: Mode, lines: [List<u8>]) {
  require every line in lines { access.meaning(line) is not :access(_) }
  decreases lines.size
  claim all_idle(map, lines)
    or any found in faults_in(map, mode, lines) { found.fault is not :mismatch(_) }

  if lines.size > 0 { no_access_never_passes(map, mode, lines[..lines.size - 1]) }
}
