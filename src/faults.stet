// What can be wrong with a line, and what follows a mismatch. The replay and its rules share these.
import u128 { U128 }
import ./access
import ./register { Register }

pub data Mismatch { register: Register, expected: U128, actual: U128 }

pub type Fault =
  | mismatch(Mismatch)
  | unknown_address(u64)
  | malformed(access.Problem)
  | undriven_bit
  | not_a_flag

pub data Finding { line_number: Int, fault: Fault }

// What the shadow does after a mismatch: keep to what was written, or believe the device.
pub type Mode = strict | resync
