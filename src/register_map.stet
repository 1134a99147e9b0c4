// The map file, which has a line `NAME ADDRESS WIDTH RESET READ_ONLY` for each register.
import u128 { U128 }
import ./fields
import ./register { Register, Width }

pub type RegisterMap { pub readonly by_address: Map<u64, Register> }
  claim every address, entry in @by_address { entry.address == address }
  claim every _, entry in @by_address {
    register.fits(entry.reset, entry.width) and register.fits(entry.read_only, entry.width)
  }

pub table Problem | message: LogLine {
  wrong_fields    | "expected NAME ADDRESS WIDTH RESET READ_ONLY"
  bad_name        | "the name isn't UTF-8"
  bad_address     | "the address isn't a hex number of up to 64 bits"
  bad_width       | "the width isn't a decimal number from 1 to 128"
  bad_reset       | "the reset value isn't a hex number that fits the width"
  bad_read_only   | "the read-only mask isn't a hex number that fits the width"
  same_name       | "an earlier register has this name"
  same_address    | "an earlier register has this address"
}

pub type InvalidMap = bad_line(line_number: Int, Problem) | no_registers

InvalidMap is Shown {
  fn text(self) -> LogLine {
    match self {
      :bad_line(line_number, problem) => "line {line_number}: {problem.message}"
      :no_registers => "it has no registers"
    }
  }
}

pub spec fn words_of(line: [u8]) -> List<List<u8>> { fields.before_comment(line).word_list() }

// Whether the words of a line give this register.
pub spec fn describes(words: [List<u8>], entry: Register) -> Bool {
  words.size == 5
    and words[0] == entry.name.bytes
    and fields.hex_u64(words[1]) == entry.address
    and words[2].parse_digits(10) == entry.width
    and fields.hex_u128(words[3]) == entry.reset
    and fields.hex_u128(words[4]) == entry.read_only
}

fn parse_value(word: [u8], width: Width) -> U128? {
  value = try fields.parse_hex(word)
  if register.is_within_width(value, width) { value } else { none }
}

// Returns none for a blank line.
fn parse_register(line: [u8]) -> Register? {
  claim if succeeds { (result is none) == words_of(line).is_empty() }
  claim if succeeds and result is some(entry) {
    describes(words_of(line), entry)
      and register.fits(entry.reset, entry.width)
      and register.fits(entry.read_only, entry.width)
  }

  // No valid line is refused.
  claim every entry: Register {
    if describes(words_of(line), entry)
        and register.fits(entry.reset, entry.width)
        and register.fits(entry.read_only, entry.width) {
      succeeds
    }
  }

  words = fields.without_comment(line).words().list()
  if words.is_empty() { return none }
  [name, address, bits, reset, read_only] = words else fail Problem.wrong_fields
  width = Width.of(bits.parse_digits(10) else fail Problem.bad_width) else fail Problem.bad_width
  Register {
    name: name.utf8() else fail Problem.bad_name,
    address: fields.parse_hex_u64(address) else fail Problem.bad_address,
    width,
    reset: parse_value(reset, width) else fail Problem.bad_reset,
    read_only: parse_value(read_only, width) else fail Problem.bad_read_only,
  }
}

// Whether the line is blank, or its register is in the map as the line gives it.
pub spec fn is_entered(line: [u8], by_address: Map<u64, Register>) -> Bool {
  words = words_of(line)
  words.is_empty()
    or (words.size == 5
      and fields.hex_u64(words[1]) is some(address)
      and by_address.get(address) is some(entry)
      and describes(words, entry))
}

pub fn parse(contents: [u8]) -> RegisterMap {
  // The map has the register of each line that isn't blank, and no others.
  claim if succeeds {
    every line in contents.parts('\n') { is_entered(line, result.by_address) }
  }

  claim if succeeds {
    result.by_address.size == contents.parts('\n').count(line => not words_of(line).is_empty())
  }

  lines = contents.split('\n').list()
  var by_address = Map<u64, Register>(), names = Set<Text>()
  for index, line in lines {
    invariant every at in 0..index { is_entered(lines[at], by_address) }
    invariant by_address.size == lines[..index].count(done => not words_of(done).is_empty())

    line_number = index + 1
    parsed = parse_register(line) catch problem { fail InvalidMap.bad_line(line_number, problem) }
    entry = parsed else continue
    if not names.add(entry.name) { fail InvalidMap.bad_line(line_number, :same_name) }
    if by_address.has(entry.address) { fail InvalidMap.bad_line(line_number, :same_address) }
    by_address[entry.address] = entry
  }

  if by_address.is_empty() { fail InvalidMap.no_registers }
  RegisterMap { by_address }
}
