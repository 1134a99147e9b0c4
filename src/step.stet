// What one line of a trace does to a test's shadow.
import u128 { U128 }
import ./access { Access, Line }
import ./contents { Contents }
import ./faults { Fault, Mismatch, Mode }
import ./register { ByteEnables, Register }
import ./register_map { RegisterMap }
import ./rules
import ./shadow { Shadow }

spec fn has_flags(map: RegisterMap, address: u64) -> Bool {
  map.by_address.get(address) is some(target) and target.flags() != u128.zero
}

// Whether a line that had this fault, or none, gives the shadow nothing to remember.
spec fn is_inert(map: RegisterMap, mode: Mode, line: Line, fault: Fault?) -> Bool {
  is_believed = mode is :resync and fault is some(:mismatch(_))
  match line {
    :blank | :malformed(_) => true
    :set(_, _) => fault is not none
    :bad_read(address) => not has_flags(map, address)
    :access(seen) => seen.kind is :read and not has_flags(map, seen.address) and not is_believed
    :reset | :bad_write(_) => false
  }
}

// Applies one line to the shadow, and returns what's wrong with the line, if anything.
pub fn step(edit current: Shadow, map: RegisterMap, mode: Mode, line: Line) -> Fault? {
  // The map's registers and the fault are just as the rules say.
  claim every _, target in map.by_address {
    current.contents(target) == rules.after_line(mode, target, (old current).contents(target), line)
  }

  claim result == rules.fault_given(map, line, target => (old current).contents(target))

  // The rest is about the shadow itself, of which the rules say nothing. A reset leaves nothing in
  // it, an access reaches only its own address, and an inert line doesn't even add an entry.
  claim every target: Register {
    if line is :reset {
      current.contents(target) == Contents { value: target.reset, unknown: u128.zero }
    } else if line is :access(seen) and seen.address != target.address {
      current.contents(target) == (old current).contents(target)
    }
  }

  claim if is_inert(map, mode, line, result) { identical(current, old current) }

  match line {
    :blank => none
    :malformed(problem) => :malformed(problem)
    :reset => {
      current = Shadow.at_reset()
      none
    }
    :set(address, flags) => replay_set(edit current, map, address, flags)
    :access(Access { address, value, kind: :write(enables, undriven) }) =>
      replay_write(edit current, map, address, value, enables, undriven)
    :access(Access { address, value, kind: :read }) =>
      replay_read(edit current, map, mode, address, value)
    :bad_write(bad) => {
      if map.by_address.get(bad.address) is some(target) { current.skip_write(target, bad.enables) }
      :malformed(bad.problem)
    }
    :bad_read(address) => {
      if map.by_address.get(address) is some(target) { current.read(target, none) }
      :malformed(:bad_data)
    }
  }
}

inline fn replay_set(edit current: Shadow, map: RegisterMap, address: u64, flags: U128) -> Fault? {
  target = map.by_address.get(address) else return :unknown_address(address)
  if not target.are_flags(flags) { return :not_a_flag }
  current.set(target, flags)
  none
}

inline fn replay_write(
  edit current: Shadow,
  map: RegisterMap,
  address: u64,
  value: U128,
  enables: ByteEnables,
  undriven: U128,
) -> Fault? {
  target = map.by_address.get(address) else return :unknown_address(address)
  if target.takes_any(undriven, enables) {
    current.skip_write(target, enables)
    return :undriven_bit
  }

  current.write(target, value, enables)
  none
}

inline fn replay_read(
  edit current: Shadow,
  map: RegisterMap,
  mode: Mode,
  address: u64,
  actual: U128,
) -> Fault? {
  target = map.by_address.get(address) else return :unknown_address(address)
  expected = current.contents(target).expected(target, actual)
  if actual == expected {
    current.read(target, actual)
    return none
  }

  if mode is :resync { current.resync(target, actual) }
  current.read(target, none)
  :mismatch(Mismatch { register: target, expected, actual })
}
