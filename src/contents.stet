// What the shadow holds for one register, and what each line of a trace does to that.
import u128 { U128 }
import ./register { ByteEnables, Register, bit, is_flag, is_taken, without }

// `unknown` has the bits that a skipped write may have changed. `value` says nothing of those,
// or of the bits that are write-only or only `hw`.
pub data Contents { value: U128, unknown: U128 }

pub fn Contents.at_reset(target: Register) -> Contents {
  claim result.value == target.reset and result.unknown == u128.zero

  Contents { value: target.reset, unknown: u128.zero }
}

pub spec fn holds_one(held: Contents, position: Int) -> Bool {
  bit(held.value, position) and not bit(held.unknown, position)
}

pub spec fn is_same_at(one: Contents, other: Contents, position: Int) -> Bool {
  bit(one.value, position) == bit(other.value, position)
    and bit(one.unknown, position) == bit(other.unknown, position)
}

// Whether this bit of a read is wrong.
pub spec fn is_wrong(target: Register, held: Contents, actual: U128, position: Int) -> Bool {
  if bit(target.wo, position) {
    bit(actual, position)
  } else if bit(target.hw, position) {
    is_flag(target, position) and holds_one(held, position) and not bit(actual, position)
  } else {
    not bit(held.unknown, position) and bit(actual, position) != bit(held.value, position)
  }
}

// Returns what a read has to return, which is `actual` with its wrong bits put right.
pub fn Contents.expected(self, target: Register, actual: U128) -> U128 {
  claim every position in 0..128 {
    (bit(result, position) != bit(actual, position)) == is_wrong(target, self, actual, position)
  }

  as_read = @unknown.bit_or(target.status_bits()).bit_or(target.hw.bit_and(actual))
  without(register.select(as_read, actual, @value), target.wo)
}

pub fn Contents.after_write(
  self,
  target: Register,
  written: U128,
  enables: ByteEnables,
) -> Contents {
  claim register.is_merge(target, @value, written, enables, result.value)

  // A bit that's written is known, but writing 0 to a w1c bit leaves it as it was.
  claim every position in 0..128 {
    bit(result.unknown, position)
      == if not is_taken(target, enables, position) {
        bit(@unknown, position)
      } else {
        bit(target.w1c, position) and not bit(written, position) and bit(@unknown, position)
      }
  }

  var unknown = @unknown
  if unknown != u128.zero {
    unknown = without(unknown, without(target.taken_bits(enables), without(target.w1c, written)))
  }

  Contents { value: target.after_write(@value, written, enables), unknown }
}

// Makes unknown the bits that a write with these enables may have changed. It can't have set a
// flag.
pub fn Contents.after_skipped_write(self, target: Register, enables: ByteEnables) -> Contents {
  claim result.value == @value
  claim every position in 0..128 {
    bit(result.unknown, position)
      == if not is_taken(target, enables, position) {
        bit(@unknown, position)
      } else {
        not bit(target.w1c, position) or bit(@value, position) or bit(@unknown, position)
      }
  }

  doubtful = without(target.taken_bits(enables), without(target.w1c, @value))
  Contents { value: @value, unknown: @unknown.bit_or(doubtful) }
}

// Puts a known 1 in these flags.
pub fn Contents.after_set(self, flags: U128) -> Contents {
  claim every position in 0..128 {
    if bit(flags, position) {
      holds_one(result, position)
    } else {
      is_same_at(self, result, position)
    }
  }

  Contents { value: @value.bit_or(flags), unknown: without(@unknown, flags) }
}

// `passed` is the read's data, or none if it was a mismatch or couldn't be used.
pub fn Contents.after_read(self, target: Register, passed: U128?) -> Contents {
  claim every position in 0..128 {
    if bit(target.rc, position) {
      not bit(result.value, position)
    } else if bit(target.w1c, position)
        and bit(target.hw, position)
        and passed is some(actual)
        and bit(actual, position) {
      holds_one(result, position)
    } else {
      is_same_at(self, result, position)
    }
  }

  // A read makes no bit unknown, and changes only flags.
  claim without(result.unknown, @unknown) == u128.zero
  claim without(result.value, target.flags()) == without(@value, target.flags())
  claim if target.flags() == u128.zero { result == self }

  shown = if passed is some(data) {
    @after_set(data.bit_and(target.hw).bit_and(target.w1c))
  } else {
    self
  }

  Contents { ..shown, value: without(shown.value, target.rc) }
}

// Believes a read in the bits that it got wrong, unless the map fixes what they read as.
pub fn Contents.resynced(self, target: Register, actual: U128) -> Contents {
  claim result.unknown == @unknown
  claim every position in 0..128 {
    bit(result.value, position)
      == if is_wrong(target, self, actual, position)
          and position < target.width
          and not bit(target.read_only, position)
          and not bit(target.wo, position) {
            bit(actual, position)
          } else {
            bit(@value, position)
          }
  }

  believed = @expected(target, actual).bit_xor(actual).bit_and(target.believable_bits())
  Contents { ..self, value: register.select(believed, actual, @value) }
}
