// One register of the device, and what a write does to it.
import u128 { U128 }

pub type Width = Int where 1 <= it <= 128

// Bit n enables byte n, and byte 0 is the least significant.
pub type ByteEnables = u16

pub data Register {
  name: Text,
  address: u64,
  width: Width,
  reset: U128,
  read_only: U128,        // the bits that keep their reset value
  w1c: U128 = u128.zero,  // the flags that writing 1 clears
  rc: U128 = u128.zero,   // the flags that a read clears
  wo: U128 = u128.zero,   // the bits that always read as 0
  // the bits that the hardware may change at any time, or only set if they're flags
  hw: U128 = u128.zero,
}

// Returns the number whose lowest `width` bits are set.
pub fn width_mask(width: Width) -> U128 { u128.max_value.shr(128 - width) }

// Widens each of eight enable bits to a whole byte. The shifts move them to the bytes' lowest bits:
// first in fours, then in pairs, and then singly.
fn half_mask(enables: u8) -> u64 {
  var spread = u64(enables)
  spread = (spread | (spread << 28)) & 0x0000_000f_0000_000f
  spread = (spread | (spread << 14)) & 0x0003_0003_0003_0003
  spread = (spread | (spread << 7)) & 0x0101_0101_0101_0101
  spread * 0xff
}

fn enabled_bits(enables: ByteEnables) -> U128 {
  U128 { high: half_mask(u8(enables >> 8)), low: half_mask(u8(enables & 0xff)) }
}

pub fn without(bits: U128, removed: U128) -> U128 { bits.bit_and(removed.bit_not()) }

// Takes the bits that `mask` has from `chosen`, and the rest from `other`.
pub fn select(mask: U128, chosen: U128, other: U128) -> U128 {
  claim every position in 0..128 {
    bit(result, position) == bit(if bit(mask, position) { chosen } else { other }, position)
  }

  chosen.bit_and(mask).bit_or(other.bit_and(mask.bit_not()))
}

pub proof fn differs_in_a_bit(one: U128, other: U128) {
  claim (one != other) == any position in 0..128 { bit(one, position) != bit(other, position) }
}

pub spec fn bit(value: U128, position: Int) -> Bool {
  if 0 <= position < 64 {
    ((value.low >> position) & 1) == 1
  } else if 64 <= position < 128 {
    ((value.high >> (position - 64)) & 1) == 1
  } else {
    false
  }
}

pub spec fn fits(value: U128, width: Int) -> Bool {
  every position in 0..128 { position < width or not bit(value, position) }
}

pub fn is_within_width(value: U128, width: Width) -> Bool {
  claim result == fits(value, width)

  value.bit_and(width_mask(width)) == value
}

spec fn are_apart(one: U128, other: U128) -> Bool { one.bit_and(other) == u128.zero }

// No bit is in two of read_only, w1c, rc and wo, and no hw bit is read-only or write-only.
pub spec fn has_no_clash(register: Register) -> Bool {
  Register { read_only, w1c, rc, wo, hw, .. } = register
  are_apart(read_only, w1c.bit_or(rc).bit_or(wo))
    and are_apart(w1c, rc.bit_or(wo))
    and are_apart(rc, wo)
    and are_apart(hw, read_only.bit_or(wo))
}

pub spec fn is_valid(register: Register) -> Bool {
  Register { width, reset, read_only, w1c, rc, wo, hw, .. } = register
  fits(reset, width)
    and fits(read_only, width)
    and fits(w1c, width)
    and fits(rc, width)
    and fits(wo, width)
    and fits(hw, width)
    and has_no_clash(register)
}

// What `has_no_clash` means for one bit.
pub proof fn masks_agree_at(register: Register, at: Int) {
  require has_no_clash(register)
  claim Int(bit(register.read_only, at))
      + Int(bit(register.w1c, at))
      + Int(bit(register.rc, at))
      + Int(bit(register.wo, at))
    <= 1
  claim not (bit(register.hw, at) and (bit(register.read_only, at) or bit(register.wo, at)))
}

pub spec fn is_flag(register: Register, position: Int) -> Bool {
  bit(register.w1c, position) or bit(register.rc, position)
}

// Whether a write with these enables can change the bit at this position, as far as a read can
// tell.
pub spec fn is_taken(register: Register, enables: ByteEnables, position: Int) -> Bool {
  0 <= position < register.width
    and not bit(register.read_only, position)
    and not bit(register.rc, position)
    and not bit(register.wo, position)
    and (bit(register.w1c, position) or not bit(register.hw, position))
    and ((enables >> (position / 8)) & 1) == 1
}

pub fn Register.flags(self) -> U128 { @w1c.bit_or(@rc) }

pub fn Register.are_flags(self, bits: U128) -> Bool {
  claim result == every position in 0..128 { is_flag(self, position) or not bit(bits, position) }
  claim result == (without(bits, @flags()) == u128.zero)

  not overlap(bits, @flags().bit_not())
}

// The bits that the hardware changes at will.
pub fn Register.status_bits(self) -> U128 { without(@hw, @flags()) }

fn Register.changeable_bits(self) -> U128 { without(width_mask(@width), @read_only) }

// The bits that a wrong read is believed in. The map alone says what the others have to read as.
pub fn Register.believable_bits(self) -> U128 { without(@changeable_bits(), @wo) }

fn Register.writable_bits(self) -> U128 {
  without(@changeable_bits(), @rc.bit_or(@wo).bit_or(without(@hw, @w1c)))
}

// Returns the bits that a write with these enables can change.
pub fn Register.taken_bits(self, enables: ByteEnables) -> U128 {
  claim every position in 0..128 { bit(result, position) == is_taken(self, enables, position) }

  @writable_bits().bit_and(enabled_bits(enables))
}

fn overlap(one: U128, other: U128) -> Bool {
  claim result == any position in 0..128 { bit(one, position) and bit(other, position) }

  one.bit_and(other) != u128.zero
}

// Whether a write with these enables can change any of these bits.
pub fn Register.takes_any(self, bits: U128, enables: ByteEnables) -> Bool {
  claim result
    == any position in 0..128 { bit(bits, position) and is_taken(self, enables, position) }

  bits != u128.zero and overlap(bits, @taken_bits(enables))
}

// The spec's rule for a write, a bit at a time.
pub spec fn is_merge(
  register: Register,
  before: U128,
  written: U128,
  enables: ByteEnables,
  after: U128,
) -> Bool {
  every position in 0..128 {
    bit(after, position)
      == if position >= register.width or bit(register.read_only, position) {
        bit(register.reset, position)
      } else if not is_taken(register, enables, position) {
        bit(before, position)
      } else if bit(register.w1c, position) {
        bit(before, position) and not bit(written, position)
      } else {
        bit(written, position)
      }
  }
}

// Returns what the register holds after a write. The bus may be wider than the register, so data
// and enables beyond its width are ignored.
pub fn Register.after_write(self, before: U128, written: U128, enables: ByteEnables) -> U128 {
  claim is_merge(self, before, written, enables, result)

  // No write disturbs a read-only bit.
  claim result.bit_and(@read_only) == @reset.bit_and(@read_only)

  // No write sets a flag.
  claim every position in 0..128 {
    if is_valid(self) and is_flag(self, position) and bit(result, position) {
      bit(before, position)
    }
  }

  // No write makes a value that the register couldn't return.
  claim if fits(@reset, @width) { fits(result, @width) }

  // A write of every byte to an ordinary register reads back as it was written.
  claim if enables == 0xffff
      and @read_only.bit_or(@flags()).bit_or(@wo).bit_or(@hw) == u128.zero
      and fits(@reset, @width)
      and fits(written, @width) {
    result == written
  }

  prove if enables == 0xffff { enabled_bits(enables) == u128.max_value }
  prove if fits(@reset, @width) { is_within_width(@reset, @width) }
  prove if fits(written, @width) { is_within_width(written, @width) }
  changed = select(@w1c, without(before, written), written)
  select(@changeable_bits(), select(@taken_bits(enables), changed, before), @reset)
}
