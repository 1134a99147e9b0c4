// The map file, which has a line `NAME ADDRESS WIDTH RESET READ_ONLY` for each register.
import u128 { U128 }
import ./fields
import ./register { Register, Width }

pub type RegisterMap { pub readonly by_address: Map<u64, Register> }
  claim every address, entry in @by_address { entry.address == address }

pub table Problem | message: LogLine {
  wrong_fields    | "expected NAME ADDRESS WIDTH RESET READ_ONLY"
  bad_name        | "the name isn't UTF-8"
  bad_address     | "the address isn't a hex number of up to 64 bits"
  bad_width       | "the width isn't a decimal number from 1 to 128"
  bad_reset       | "the reset value isn't a hex number that fits the width"
  bad_read_only   | "the read-only mask isn't a hex number that fits the width"
  same_name       | "an earlier register has this name"
  same_address    | "an earlier register has this address"
}

pub type InvalidMap = bad_line(line_number: Int, Problem) | no_registers

InvalidMap is Shown {
  fn text(self) -> LogLine {
    match self {
      :bad_line(line_number, problem) => "line {line_number}: {problem.message}"
      :no_registers => "it has no registers"
    }
  }
}

fn parse_value(word: [u8], width: Width) -> U128? {
  value = try fields.parse_hex(word)
  if value.bit_width() <= width { value } else { none }
}

fn parse_register(line: [u8]) -> Register {
  [name, address, bits, reset, read_only] = line.words().list() else fail Problem.wrong_fields
  width = Width.of(bits.parse_digits(10) else fail Problem.bad_width) else fail Problem.bad_width
  Register {
    name: name.utf8() else fail Problem.bad_name,
    address: fields.parse_hex_u64(address) else fail Problem.bad_address,
    width,
    reset: parse_value(reset, width) else fail Problem.bad_reset,
    read_only: parse_value(read_only, width) else fail Problem.bad_read_only,
  }
}

pub fn parse(contents: [u8]) -> RegisterMap {
  var by_address = Map<u64, Register>(), names = Set<Text>(), line_number = 0
  for whole_line in contents.split('\n') {
    line_number += 1
    line = fields.without_comment(whole_line).trim()
    if line.is_empty() { continue }

    entry = parse_register(line) catch problem { fail InvalidMap.bad_line(line_number, problem) }
    if not names.add(entry.name) { fail InvalidMap.bad_line(line_number, :same_name) }
    if by_address.has(entry.address) { fail InvalidMap.bad_line(line_number, :same_address) }
    by_address[entry.address] = entry
  }

  if by_address.is_empty() { fail InvalidMap.no_registers }
  RegisterMap { by_address }
}
