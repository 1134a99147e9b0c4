test "a number reads back as it was printed" (value: U128, padding: u8) {
  digits = value.hex(padding)
  expect parse_hex(digits) == value
  expect parse_hex("0x{digits.upper_ascii()}") == value
}

test "underscores may group the digits" {
  expect parse_hex("0X1_0000_0000_dead_BEEF") == U128 { high: 1, low: 0xdead_beef }
}

test "a number that's too wide is refused, and not cut short" {
  expect parse_hex("f".repeat(32)) == u128.max_value
  expect parse_hex("1" + "0".repeat(32)) is none
  expect parse_hex_u64("f".repeat(16)) == u64.max_value()
  expect parse_hex_u64("1" + "0".repeat(16)) is none
}

test "anything else is refused" {
  expect parse_hex(each("", "0x", "_", "-1", "+1", "12g", "xxxx", "0x0x1", "8'hff")) is none
}
