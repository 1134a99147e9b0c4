test "a map may have comments, blank lines, tabs and CR LF" {
  map = parse("# A timer\r\n\r\nCTRL\t0x10 32 a5 ff00_0000  # control\r\nKEY 20 128 0 0")
  expect map.by_address.keys() == [0x10, 0x20]
  expect map.by_address[0x10] == Register {
    name: "CTRL",
    address: 0x10,
    width: 32,
    reset: U128 { low: 0xa5 },
    read_only: U128 { low: 0xff00_0000 },
  }

  expect map.by_address[0x20].width == 128
}

fn problem_in(line: [u8]) -> Problem? {
  _ = parse(concat(["ID 0 8 0 0\n\n", line])) catch :bad_line(3, problem) { return problem }
  none
}

test "a mistake is refused with its line" {
  expect problem_in("A 4 8 0") == :wrong_fields
  expect problem_in("A 4 8 0 0 0") == :unknown_field("0")
  expect problem_in(concat([[0xff], " 4 8 0 0"])) == :bad_name
  expect problem_in(each("A four 8 0 0", "A 1_0000_0000_0000_0000 8 0 0")) == :bad_address
  expect problem_in("A 4 {each("0", "129", "-8", "0x8")} 0 0") == :bad_width
  expect problem_in("A 4 9 200 0") == :bad_reset
  expect problem_in("A 4 9 0 200") == :bad_read_only
  expect problem_in("A 4 9 1ff 1ff") is none
  expect problem_in("ID 4 8 0 0") == :same_name
  expect problem_in("A 0x00 8 0 0") == :same_address
}

test "the other masks may follow in any order, and are written like READ_ONLY" {
  masks = each("w1c=f rc=0xf0 wo=f_00 hw=3c", "hw=0X3C\two=f00 w1c=000f rc=f0 # wo=1")
  expect parse("IRQ 8 16 0 f000 {masks}").by_address[8] == Register {
    name: "IRQ",
    address: 8,
    width: 16,
    reset: u128.zero,
    read_only: U128 { low: 0xf000 },
    w1c: U128 { low: 0xf },
    rc: U128 { low: 0xf0 },
    wo: U128 { low: 0xf00 },
    hw: U128 { low: 0x3c },
  }
}

test "a mask is given once, and fits the width" {
  key = each(Key.all)
  expect problem_in("A 4 9 0 0 {key}={each("0", "1ff")}") is none
  expect problem_in("A 4 9 0 0 {key}={each("200", "", "x", "=1")}") == :bad_mask(key)
  expect problem_in("A 4 9 0 0 {key}=0 {key}={each(0, 1)}") == :same_key(key)
}

test "any other field is refused" {
  word = each("w1s=1", "W1C=1", "w1c", "=1", "hw:1", "src=1")
  expect problem_in("A 4 8 0 0 rc=2 {word}") == :unknown_field(word)
}

test "only hw and a flag's mask may share a bit" {
  (one, other) = (each(Key.all), each(Key.all))
  top = U128 { high: 1 << 63 }
  expect problem_in("A 4 128 0 {top.hex(1)} {one}={"f".repeat(32)}") == :also_read_only(top, one)
  if Int(one) >= Int(other) { return }

  expect problem_in("A 4 8 0 8 {one}=3 {other}=4") is none
  shared = problem_in("A 4 8 0 8 {one}=3 {other}=6")
  if (one, other) is (:w1c | :rc, :hw) {
    expect shared is none
  } else {
    expect shared == :in_two_masks(U128 { low: 2 }, one, other)
  }
}

test "a map needs a register" {
  expect parse(each("", "# nothing yet\n")) fails InvalidMap.no_registers
}
