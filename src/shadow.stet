// One test's copy of the device's registers.
import u128 { U128 }
import ./register { ByteEnables, Register }

// `unknown` has the bits that a skipped write may have changed. `value` says nothing of those.
pub data Contents { value: U128, unknown: U128 }

// It holds only the registers that were written, so a large map costs nothing for each test.
pub type Shadow { written: Map<u64, Contents> }

pub fn Shadow.at_reset() -> Shadow {
  claim every target: Register {
    result.contents(target) == Contents { value: target.reset, unknown: u128.zero }
  }

  Shadow { written: Map() }
}

pub fn Shadow.contents(self, target: Register) -> Contents {
  @written.get(target.address) else Contents { value: target.reset, unknown: u128.zero }
}

// Returns what a read of the register has to return. Its unknown bits are taken as they were read.
pub fn Shadow.expected(self, target: Register, actual: U128) -> U128 {
  held = @contents(target)
  register.select(held.unknown, actual, held.value)
}

pub fn Shadow.write(edit self, target: Register, value: U128, enables: ByteEnables) {
  claim register.is_merge(
    target,
    (old self).contents(target).value,
    value,
    enables,
    @contents(target).value,
  )
  claim every other: Register {
    if other.address != target.address { @contents(other) == (old self).contents(other) }
  }

  before = @contents(target)
  var unknown = before.unknown
  if unknown != u128.zero {
    unknown = unknown.bit_and(target.taken_bits(enables).bit_not())
  }

  @written[target.address] = Contents {
    value: target.after_write(before.value, value, enables),
    unknown,
  }
}

// Makes unknown the bits that a write with these enables may have changed.
pub fn Shadow.skip_write(edit self, target: Register, enables: ByteEnables) {
  before = @contents(target)
  @written[target.address] = Contents {
    ..before,
    unknown: before.unknown.bit_or(target.taken_bits(enables)),
  }
}
