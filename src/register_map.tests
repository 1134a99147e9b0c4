test "a map may have comments, blank lines, tabs and CR LF" {
  map = parse("# A timer\r\n\r\nCTRL\t0x10 32 a5 ff00_0000  # control\r\nKEY 20 128 0 0")
  expect map.by_address.keys() == [0x10, 0x20]
  expect map.by_address[0x10] == Register {
    name: "CTRL",
    address: 0x10,
    width: 32,
    reset: U128 { low: 0xa5 },
    read_only: U128 { low: 0xff00_0000 },
  }

  expect map.by_address[0x20].width == 128
}

fn problem_in(line: [u8]) -> Problem? {
  _ = parse(concat(["ID 0 8 0 0\n\n", line])) catch :bad_line(3, problem) { return problem }
  none
}

test "a mistake is refused with its line" {
  expect problem_in(each("A 4 8 0", "A 4 8 0 0 0")) == :wrong_fields
  expect problem_in(concat([[0xff], " 4 8 0 0"])) == :bad_name
  expect problem_in(each("A four 8 0 0", "A 1_0000_0000_0000_0000 8 0 0")) == :bad_address
  expect problem_in("A 4 {each("0", "129", "-8", "0x8")} 0 0") == :bad_width
  expect problem_in("A 4 9 200 0") == :bad_reset
  expect problem_in("A 4 9 0 200") == :bad_read_only
  expect problem_in("A 4 9 1ff 1ff") is none
  expect problem_in("ID 4 8 0 0") == :same_name
  expect problem_in("A 0x00 8 0 0") == :same_address
}

test "a map needs a register" {
  expect parse(each("", "# nothing yet\n")) fails InvalidMap.no_registers
}
