// One test's copy of the device's registers.
import u128 { U128 }
import ./contents { Contents }
import ./register { ByteEnables, Register }

// It holds only the registers that may have changed, so a large map costs nothing for each test.
pub type Shadow { changed: Map<u64, Contents> }

pub fn Shadow.at_reset() -> Shadow {
  claim every target: Register {
    result.contents(target) == Contents { value: target.reset, unknown: u128.zero }
  }

  Shadow { changed: Map() }
}

pub fn Shadow.contents(self, target: Register) -> Contents {
  @changed.get(target.address) else Contents.at_reset(target)
}

pub fn Shadow.write(edit self, target: Register, value: U128, enables: ByteEnables) {
  claim register.is_merge(
    target,
    (old self).contents(target).value,
    value,
    enables,
    @contents(target).value,
  )
  claim every other: Register {
    if other.address != target.address { @contents(other) == (old self).contents(other) }
  }

  @changed[target.address] = @contents(target).after_write(target, value, enables)
}

pub fn Shadow.skip_write(edit self, target: Register, enables: ByteEnables) {
  @changed[target.address] = @contents(target).after_skipped_write(target, enables)
}

pub fn Shadow.read(edit self, target: Register, passed: U128?) {
  if target.flags() == u128.zero { return }
  @changed[target.address] = @contents(target).after_read(target, passed)
}

pub fn Shadow.resync(edit self, target: Register, actual: U128) {
  @changed[target.address] = @contents(target).resynced(target, actual)
}

pub fn Shadow.set(edit self, target: Register, flags: U128) {
  proved require target.are_flags(flags)
  claim register.without(@contents(target).value, target.flags())
    == register.without((old self).contents(target).value, target.flags())

  @changed[target.address] = @contents(target).after_set(flags)
}
