// A device that does just what its map says, and the proof that it never gets a mismatch. Only
// claims use this. It's written from the device's side, and knows nothing of the shadow's rules.
import u128 { U128 }
import ./access { Line }
import ./contents { Contents }
import ./faults { Mode }
import ./register { Register, bit }
import ./register_map { RegisterMap }
import ./rules

// What a line leaves in a bit that held `was`.
spec fn bit_after(target: Register, position: Int, was: Bool, line: Line) -> Bool {
  match line {
    :reset => bit(target.reset, position)
    :set(address, bits) if address == target.address => was or bit(bits, position)
    :access(seen) if seen.address == target.address => match seen.kind {
      :read => was and not bit(target.rc, position)
      :write(enables, _) => {
        is_enabled = 0 <= position < target.width and ((enables >> (position / 8)) & 1) == 1
        if not is_enabled or bit(target.read_only, position) or bit(target.rc, position) {
          was
        } else if bit(target.w1c, position) {
          was and not bit(seen.value, position)
        } else {
          bit(seen.value, position)
        }
      }
    }
    else => was
  }
}

// What may happen to a bit between two lines. A write-only bit may hold anything.
spec fn may_become(target: Register, position: Int, was: Bool, now: Bool) -> Bool {
  is_flag = bit(target.w1c, position) or bit(target.rc, position)
  now == was or bit(target.wo, position) or (bit(target.hw, position) and (now or not is_flag))
}

// Whether a register that holds `held` could give this line, and hold `next` at the one after it.
spec fn is_step(target: Register, held: U128, line: Line, next: U128) -> Bool {
  every position in 0..128 {
    may_become(
      target,
      position,
      bit_after(target, position, bit(held, position), line),
      bit(next, position),
    )
      and if line is :access(seen) and seen.address == target.address and seen.kind is :read {
        bit(seen.value, position) == (bit(held, position) and not bit(target.wo, position))
      }
  }
}

// `states` has what the register holds just before each line, and then at the end.
pub spec fn is_working(target: Register, lines: [List<u8>], states: [U128]) -> Bool {
  states.size == lines.size + 1
    and is_step(target, target.reset, :blank, states[0])
    and every at in 0..lines.size {
      is_step(target, states[at], access.meaning(lines[at]), states[at + 1])
    }
}

// Whether the device could hold `held` while the shadow has `shadow`.
spec fn is_tracked_at(target: Register, shadow: Contents, held: U128, position: Int) -> Bool {
  not bit(shadow.unknown, position)
    and may_become(target, position, bit(shadow.value, position), bit(held, position))
    and if position >= target.width or bit(target.read_only, position) {
      bit(held, position) == bit(target.reset, position)
    }
}

spec fn is_tracked(target: Register, shadow: Contents, held: U128) -> Bool {
  every position in 0..128 { is_tracked_at(target, shadow, held, position) }
}

spec fn is_skipped(target: Register, line: Line) -> Bool {
  match line {
    :bad_write(_) | :bad_read(_) => true
    :set(address, bits) => address == target.address and not target.are_flags(bits)
    :access(seen) => seen.address == target.address
      and seen.kind is :write(enables, undriven)
      and target.takes_any(undriven, enables)
    else => false
  }
}

proof fn bit_is_tracked(
  mode: Mode,
  target: Register,
  shadow: Contents,
  held: U128,
  line: Line,
  next: U128,
  position: Int,
) {
  require register.is_valid(target), not is_skipped(target, line), 0 <= position < 128
  require is_tracked_at(target, shadow, held, position), is_step(target, held, line, next)
  claim is_tracked_at(target, rules.after_line(mode, target, shadow, line), next, position)
}

proof fn step_is_tracked(
  mode: Mode,
  target: Register,
  shadow: Contents,
  held: U128,
  line: Line,
  next: U128,
) {
  require register.is_valid(target), not is_skipped(target, line)
  require is_tracked(target, shadow, held), is_step(target, held, line, next)
  claim is_tracked(target, rules.after_line(mode, target, shadow, line), next)
  claim if line is :access(seen) and seen.address == target.address and seen.kind is :read {
    shadow.expected(target, seen.value) == seen.value
  }

  prove every position in 0..128 {
    is_tracked_at(target, rules.after_line(mode, target, shadow, line), next, position)
  } by {
    bit_is_tracked(mode, target, shadow, held, line, next, position)
  }

  if line is :access(seen) {
    register.differs_in_a_bit(shadow.expected(target, seen.value), seen.value)
  }
}

// If no line is skipped, a register that works gets no mismatch, whenever its hw bits change and
// whatever the other registers do.
pub proof fn working_register_gets_no_mismatch(
  map: RegisterMap,
  mode: Mode,
  target: Register,
  lines: [List<u8>],
  states: [U128],
) {
  require map.by_address.get(target.address) == target, is_working(target, lines, states)
  require every found in rules.faults_in(map, mode, lines) { found.fault is :mismatch(_) }
  decreases lines.size
  claim every found in rules.faults_in(map, mode, lines) {
    not (found.fault is :mismatch(wrong) and wrong.register == target)
  }

  claim is_tracked(target, rules.contents_after(mode, lines, target), states[lines.size])

  if lines.last() is some(last) {
    earlier = lines[..lines.size - 1]
    working_register_gets_no_mismatch(map, mode, target, earlier, states[..lines.size])
    step_is_tracked(
      mode,
      target,
      rules.contents_after(mode, earlier, target),
      states[earlier.size],
      access.meaning(last),
      states[lines.size],
    )
  }
}
