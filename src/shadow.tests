fn small(low: u64) -> U128 { U128 { low } }

fn register_at(address: u64) -> Register {
  Register { name: "R{address}", address, width: 16, reset: small(0x1234), read_only: u128.zero }
}

test "writes build on the reset value, and leave other registers alone" {
  var shadow = Shadow.at_reset()
  shadow.write(register_at(0), small(0xaaaa), 0b01)
  expect shadow.contents(register_at(0)).value == small(0x12aa)
  shadow.write(register_at(0), small(0xbbbb), 0b10)
  expect shadow.contents(register_at(0)).value == small(0xbbaa)
  expect shadow.contents(register_at(2)).value == small(0x1234)
}
