test "a number reads back as it was printed" (value: U128, padding: u8) {
  digits = value.hex(padding)
  expect parse_hex(digits) == value
  expect parse_hex("0x{digits.upper_ascii()}") == value
}

test "underscores may group the digits" {
  expect parse_hex("0X1_0000_0000_dead_BEEF") == U128 { high: 1, low: 0xdead_beef }
}

test "a number that's too wide is refused, and not cut short" {
  expect parse_hex("f".repeat(32)) == u128.max_value
  expect parse_hex("1" + "0".repeat(32)) is none
  expect parse_hex_u64("f".repeat(16)) == u64.max_value()
  expect parse_hex_u64("1" + "0".repeat(16)) is none
}

test "anything else is refused" {
  expect parse_hex(each("", "0x", "_", "-1", "+1", "12g", "xxxx", "0x0x1", "8'hff")) is none
}

test "an x or z is four undriven bits, and a leading 0x is still the prefix" {
  expect parse_data(each("1xZ2", "0x1_zX_2"))
    == Data { value: U128 { low: 0x1002 }, undriven: U128 { low: 0x0ff0 } }
  expect parse_data("0x12") == Data { value: U128 { low: 0x12 }, undriven: u128.zero }
  expect parse_data(each("00x1", "0_x1", "0z1", "0x0x1"))
    == Data { value: U128 { low: 1 }, undriven: U128 { low: 0xf0 } }
}

test "an x or z that's the first digit fills every place to its left" {
  expect parse_data(each("x012", "Z012", "_x012", "0xx012", "0Xzx012"))
    == Data { value: U128 { low: 0x12 }, undriven: U128 { low: 0xfff }.bit_not() }
}

test "data has 128 bits at most, whether they're driven or not" {
  expect parse_data("0".repeat(each(0, 32)) + "z".repeat(32))
    == Data { value: u128.zero, undriven: u128.max_value }
  expect parse_data(each("x", "1") + each("0", "z").repeat(32)) is none
  expect parse_data(each("", "0x", "_", "xg", "?")) is none
}
