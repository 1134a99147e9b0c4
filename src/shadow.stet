// One test's copy of the device's registers.
import u128 { U128 }
import ./register { ByteEnables, Register }

// It holds only the registers that were written, so a large map costs nothing for each test.
pub type Shadow { written: Map<u64, U128> }

pub fn Shadow.at_reset() -> Shadow {
  claim every target: Register { result.value(target) == target.reset }

  Shadow { written: Map() }
}

// Returns what a read of the register has to return.
pub fn Shadow.value(self, target: Register) -> U128 {
  @written.get(target.address) else target.reset
}

pub fn Shadow.write(edit self, target: Register, value: U128, enables: ByteEnables) {
  claim register.is_merge(target, (old self).value(target), value, enables, @value(target))
  claim every other: Register {
    if other.address != target.address { @value(other) == (old self).value(other) }
  }

  @written[target.address] = target.after_write(@value(target), value, enables)
}
