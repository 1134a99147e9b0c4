test "an access reads back as it was printed" (address: u64, value: U128, enables: ByteEnables?) {
  operands = "{U128 { low: address }.hex(1)} {value.hex(1)}"
  (line, kind) = match enables {
    none => ("R {operands}", Kind.read)
    some(bytes) => ("W {operands} {bytes.hex(1)}", Kind.write(bytes, u128.zero))
  }

  access = Access { address, value, kind }
  expect parse(line) == :access(access)
  expect parse("  {line}\t# at 120 ns\r") == :access(access)
}

test "a comment or an empty line is no access" {
  expect parse(each("", " \t\r", "# R 0 0")) == :blank
}

test "SET has an address, and bits in plain hex" {
  expect parse(each("SET 8 105", "SET 0x08 0x1_05 # rx\r")) == :set(8, U128 { low: 0x105 })
  expect parse(each("SET", "SET 8", "SET 8 1 f", "set 8 1")) == :malformed(:wrong_fields)
  expect parse("SET x 1") == :malformed(:bad_address)
  expect parse("SET 8 {each("x", "1z", "1" + "0".repeat(32))}") == :malformed(:bad_bits)
}

test "RESET has no other field" {
  expect parse(each("RESET", " RESET  # warm\r", "RESET#")) == :reset
  expect parse(each("RESET 0", "RESET 0 0", "RESET 0 0 f", "reset", "RESETS"))
    == :malformed(:wrong_fields)
}

test "a malformed line says what's wrong with it" {
  expect parse(each("R", "R 0", "R 0 0 f", "W 0 0", "W 0 0 f 0", "X 0 0", "RR 0 0"))
    == :malformed(:wrong_fields)
  expect parse("R 1_0000_0000_0000_0000 0") == :malformed(:bad_address)
  expect parse("R x Z") == :malformed(:bad_address)
  expect parse("W x yy f") == :malformed(:bad_address)
  expect parse("W x 0 x") == :malformed(:bad_enables)
}

test "a write whose data or enables can't be read says which bytes it may have changed" {
  expect parse("W 4 yy 6") == :bad_write(BadWrite { address: 4, enables: 6, problem: :bad_data })
  expect parse(each("W 4 0 1_0000", "W 4 0 x", "W 4 yy x"))
    == :bad_write(BadWrite { address: 4, enables: 0xffff, problem: :bad_enables })
}

test "a read whose data can't be used says which register was read" {
  expect parse(each("R 4 12xx", "R 4 Z", "R 4 ?", "R 4 1{"0".repeat(32)}")) == :bad_read(4)
}
