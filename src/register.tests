fn plain(width: Width) -> Register {
  Register { name: "DATA", address: 0, width, reset: u128.zero, read_only: u128.zero }
}

fn small(low: u64) -> U128 { U128 { low } }

test "only the enabled bytes are written" {
  before = small(0x1122_3344)
  written = small(0xaabb_ccdd)
  expect plain(32).after_write(before, written, 0b0101) == small(0x11bb_33dd)
  expect plain(32).after_write(before, written, 0b1111) == written
  expect plain(32).after_write(before, written, 0) == before
}

test "enables reach both halves of a 128-bit register" {
  expect plain(128).after_write(u128.zero, u128.max_value, 0x8180)
    == U128 { high: 0xff00_0000_0000_00ff, low: 0xff00_0000_0000_0000 }
}

test "read-only bits keep their reset value, whether that's 0 or 1" {
  status = Register { ..plain(16), reset: small(0xa005), read_only: small(0xf00f) }
  expect status.after_write(status.reset, small(0xffff), 0b11) == small(0xaff5)
  expect status.after_write(status.reset, small(0x0000), 0b11) == small(0xa005)
}

test "a write from a wider bus sets only the register's own bits" {
  expect plain(1).after_write(u128.zero, u128.max_value, 0xffff) == small(1)
  expect plain(12).after_write(u128.zero, u128.max_value, 0xffff) == small(0xfff)
  expect plain(65).after_write(u128.zero, u128.max_value, 0xffff).high == 1
}
