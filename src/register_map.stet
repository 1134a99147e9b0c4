// The map file, which has a line `NAME ADDRESS WIDTH RESET READ_ONLY` for each register. Any of
// `w1c=MASK`, `rc=MASK`, `wo=MASK` and `hw=MASK` may follow.
import u128 { U128 }
import ./fields
import ./register { Register, Width }

pub type RegisterMap { pub readonly by_address: Map<u64, Register> }
  claim every address, entry in @by_address { entry.address == address }
  claim every _, entry in @by_address { register.is_valid(entry) }

pub table Key | prefix: Str {
  w1c         | "w1c="
  rc          | "rc="
  wo          | "wo="
  hw          | "hw="
}

pub type Problem =
  | wrong_fields
  | bad_name
  | bad_address
  | bad_width
  | bad_reset
  | bad_read_only
  | unknown_field(Text)
  | same_key(Key)
  | bad_mask(Key)
  | also_read_only(U128, Key)
  | in_two_masks(U128, Key, Key)
  | same_name
  | same_address

fn Problem.message(self) -> LogLine {
  match self {
    :wrong_fields => "expected NAME ADDRESS WIDTH RESET READ_ONLY"
    :bad_name => "the name isn't UTF-8"
    :bad_address => "the address isn't a hex number of up to 64 bits"
    :bad_width => "the width isn't a decimal number from 1 to 128"
    :bad_reset => "the reset value isn't a hex number that fits the width"
    :bad_read_only => "the read-only mask isn't a hex number that fits the width"
    :unknown_field(word) => "remove {word}, or change it to w1c=MASK, rc=MASK, wo=MASK or hw=MASK"
    :same_key(key) => "{key} is given twice, so put all its bits in one mask"
    :bad_mask(key) => "the {key} mask has to be a hex number that fits the width"
    :also_read_only(bits, key) =>
      "no bit may be in both READ_ONLY and {key}, so take 0x{bits.hex(1)} out of one"
    :in_two_masks(bits, one, other) =>
      "no bit may be in both {one} and {other}, so take 0x{bits.hex(1)} out of one"
    :same_name => "an earlier register has this name"
    :same_address => "an earlier register has this address"
  }
}

pub type InvalidMap = bad_line(line_number: Int, Problem) | no_registers

InvalidMap is Shown {
  fn text(self) -> LogLine {
    match self {
      :bad_line(line_number, problem) => "line {line_number}: {problem.message()}"
      :no_registers => "it has no registers"
    }
  }
}

pub spec fn words_of(line: [u8]) -> List<List<u8>> { fields.before_comment(line).word_list() }

// The mask that the words after READ_ONLY give for a key such as "rc=", unless they repeat it.
spec fn mask_in(options: [List<u8>], key: [u8]) -> U128? {
  given = options.filter(option => option.starts_with(key))
  if given.size == 0 { return u128.zero }
  if given.size == 1 and given[0].strip_prefix(key) is some(digits) {
    fields.hex_u128(digits)
  } else {
    none
  }
}

spec fn is_option(word: [u8]) -> Bool {
  word.starts_with("w1c=")
    or word.starts_with("rc=")
    or word.starts_with("wo=")
    or word.starts_with("hw=")
}

// Whether the words of a line give this register.
pub spec fn describes(words: [List<u8>], entry: Register) -> Bool {
  words.size >= 5
    and words[0] == entry.name.bytes
    and fields.hex_u64(words[1]) == entry.address
    and words[2].parse_digits(10) == entry.width
    and fields.hex_u128(words[3]) == entry.reset
    and fields.hex_u128(words[4]) == entry.read_only
    and every word in words[5..] { is_option(word) }
    and mask_in(words[5..], "w1c=") == entry.w1c
    and mask_in(words[5..], "rc=") == entry.rc
    and mask_in(words[5..], "wo=") == entry.wo
    and mask_in(words[5..], "hw=") == entry.hw
}

fn parse_value(word: [u8], width: Width) -> U128? {
  claim result
    == if fields.hex_u128(word) is some(number) and register.fits(number, width) {
      number
    } else {
      none
    }

  value = try fields.parse_hex(word)
  if register.is_within_width(value, width) { value } else { none }
}

fn parse_mask(options: [[u8]], key: Key, width: Width) -> U128 {
  spec mask = mask_in(options, key.prefix)
  claim succeeds == (mask is some(bits) and register.fits(bits, width))
  claim if succeeds { mask == result }

  given = options.filter(option => option.starts_with(key.prefix))
  if given.size > 1 { fail Problem.same_key(key) }
  word = given.first() else return u128.zero
  parse_value(word[key.prefix.size..], width) else fail Problem.bad_mask(key)
}

fn mask_of(entry: Register, key: Key) -> U128 {
  match key {
    :w1c => entry.w1c
    :rc => entry.rc
    :wo => entry.wo
    :hw => entry.hw
  }
}

// Of all the masks, only `hw` and a flag's may share a bit.
fn check_overlaps(entry: Register) {
  claim succeeds == register.has_no_clash(entry)

  for key in Key.all {
    bits = entry.read_only.bit_and(mask_of(entry, key))
    if bits != u128.zero { fail Problem.also_read_only(bits, key) }
  }

  for (one, other) in [(Key.w1c, Key.rc), (Key.w1c, Key.wo), (Key.rc, Key.wo), (Key.wo, Key.hw)] {
    bits = mask_of(entry, one).bit_and(mask_of(entry, other))
    if bits != u128.zero { fail Problem.in_two_masks(bits, one, other) }
  }
}

// Returns none for a blank line.
fn parse_register(line: [u8]) -> Register? {
  claim if succeeds { (result is none) == words_of(line).is_empty() }
  claim if succeeds and result is some(entry) {
    describes(words_of(line), entry) and register.is_valid(entry)
  }

  // No valid line is refused.
  claim every entry: Register {
    if describes(words_of(line), entry) and register.is_valid(entry) { succeeds }
  }

  words = fields.without_comment(line).words().list()
  if words.is_empty() { return none }
  [name, address, bits, reset, read_only, ..] = words else fail Problem.wrong_fields
  options = words[5..]
  for word in options {
    if not Key.all.any(key => word.starts_with(key.prefix)) {
      fail Problem.unknown_field(word.utf8_lossy())
    }
  }

  width = Width.of(bits.parse_digits(10) else fail Problem.bad_width) else fail Problem.bad_width
  parsed = Register {
    name: name.utf8() else fail Problem.bad_name,
    address: fields.parse_hex_u64(address) else fail Problem.bad_address,
    width,
    reset: parse_value(reset, width) else fail Problem.bad_reset,
    read_only: parse_value(read_only, width) else fail Problem.bad_read_only,
    w1c: parse_mask(options, :w1c, width),
    rc: parse_mask(options, :rc, width),
    wo: parse_mask(options, :wo, width),
    hw: parse_mask(options, :hw, width),
  }

  check_overlaps(parsed)
  parsed
}

// Whether the line is blank, or its register is in the map as the line gives it.
pub spec fn is_entered(line: [u8], by_address: Map<u64, Register>) -> Bool {
  words = words_of(line)
  words.is_empty()
    or (words.size >= 5
      and fields.hex_u64(words[1]) is some(address)
      and by_address.get(address) is some(entry)
      and describes(words, entry))
}

pub fn parse(contents: [u8]) -> RegisterMap {
  // The map has the register of each line that isn't blank, and no others.
  claim if succeeds {
    every line in contents.parts('\n') { is_entered(line, result.by_address) }
  }

  claim if succeeds {
    result.by_address.size == contents.parts('\n').count(line => not words_of(line).is_empty())
  }

  lines = contents.split('\n').list()
  var by_address = Map<u64, Register>(), names = Set<Text>()
  for index, line in lines {
    invariant every at in 0..index { is_entered(lines[at], by_address) }
    invariant by_address.size == lines[..index].count(done => not words_of(done).is_empty())

    line_number = index + 1
    parsed = parse_register(line) catch problem { fail InvalidMap.bad_line(line_number, problem) }
    entry = parsed else continue
    if not names.add(entry.name) { fail InvalidMap.bad_line(line_number, :same_name) }
    if by_address.has(entry.address) { fail InvalidMap.bad_line(line_number, :same_address) }
    by_address[entry.address] = entry
  }

  if by_address.is_empty() { fail InvalidMap.no_registers }
  RegisterMap { by_address }
}
