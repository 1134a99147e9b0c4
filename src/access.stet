// One line of a trace: `W ADDRESS DATA ENABLES`, `R ADDRESS DATA`, `SET ADDRESS BITS` or `RESET`.
import u128 { U128 }
import ./fields
import ./register { ByteEnables }

pub data Access { address: u64, value: U128, kind: Kind }
pub type Kind = read | write(ByteEnables, undriven: U128)  // the bits of the data that are x or z

pub table Problem | message: Str {
  wrong_fields    | "expected W ADDRESS DATA ENABLES, R ADDRESS DATA, SET ADDRESS BITS or RESET"
  bad_address     | "the address isn't a hex number of up to 64 bits"
  bad_data        | "the data isn't a hex number of up to 128 bits"
  bad_enables     | "the byte enables aren't a hex number of up to 16 bits"
  bad_bits        | "the bits aren't a hex number of up to 128 bits"
}

// A write whose data or enables can't be read. If it's the enables, any byte may have been written.
pub data BadWrite { address: u64, enables: ByteEnables, problem: Problem }

const every_byte: ByteEnables = 0xffff

pub type Line =
  | blank
  | access(Access)
  | set(address: u64, bits: U128)
  | reset
  | bad_write(BadWrite)
  | bad_read(address: u64)  // Its data can't be read, but the device saw it all the same.
  | malformed(Problem)

spec fn enables_in(word: [u8]) -> ByteEnables? { u16.of(try fields.hex_value(word)) }

// The grammar of a line. Of several problems, the enables' comes first, and then the address's.
pub spec fn meaning(line: [u8]) -> Line {
  words = fields.before_comment(line).word_list()
  if words.size == 0 { return :blank }
  if words.size == 1 and words[0] == ['R', 'E', 'S', 'E', 'T'] { return :reset }
  if words.size == 3 and words[0] == ['S', 'E', 'T'] {
    address = fields.hex_u64(words[1]) else return :malformed(:bad_address)
    bits = fields.hex_u128(words[2]) else return :malformed(:bad_bits)
    return :set(address, bits)
  }

  is_read = words.size == 3 and words[0] == ['R']
  is_write = words.size == 4 and words[0] == ['W']
  if not (is_read or is_write) { return :malformed(:wrong_fields) }

  if is_read {
    address = fields.hex_u64(words[1]) else return :malformed(:bad_address)
    value = fields.hex_u128(words[2]) else return :bad_read(address)
    return :access(Access { address, value, kind: :read })
  }

  enables = enables_in(words[3]) else {
    address = fields.hex_u64(words[1]) else return :malformed(:bad_enables)
    return :bad_write(BadWrite { address, enables: 0xffff, problem: :bad_enables })
  }

  address = fields.hex_u64(words[1]) else return :malformed(:bad_address)
  written = fields.hex_data(words[2])
    else return :bad_write(BadWrite { address, enables, problem: :bad_data })
  :access(Access { address, value: written.value, kind: :write(enables, written.undriven) })
}

fn parse_enables(word: [u8]) -> ByteEnables? { u16.of(try fields.parse_hex_u64(word)) }

fn parse_read(address_word: [u8], data_word: [u8]) -> Line {
  address = fields.parse_hex_u64(address_word) else return :malformed(:bad_address)
  value = fields.parse_hex(data_word) else return :bad_read(address)
  :access(Access { address, value, kind: :read })
}

fn parse_write(address_word: [u8], data_word: [u8], enables_word: [u8]) -> Line {
  enables = parse_enables(enables_word) else {
    address = fields.parse_hex_u64(address_word) else return :malformed(:bad_enables)
    return :bad_write(BadWrite { address, enables: every_byte, problem: :bad_enables })
  }

  address = fields.parse_hex_u64(address_word) else return :malformed(:bad_address)
  written = fields.parse_data(data_word)
    else return :bad_write(BadWrite { address, enables, problem: :bad_data })
  :access(Access { address, value: written.value, kind: :write(enables, written.undriven) })
}

fn parse_set(address_word: [u8], bits_word: [u8]) -> Line {
  address = fields.parse_hex_u64(address_word) else return :malformed(:bad_address)
  :set(address, fields.parse_hex(bits_word) else return :malformed(:bad_bits))
}

pub fn parse(line: [u8]) -> Line {
  claim result == meaning(line)

  var words = fields.without_comment(line).words()
  operation = words.next() else return :blank
  address_word = words.next()
    else return if operation == "RESET" { :reset } else { :malformed(:wrong_fields) }
  data_word = words.next() else return :malformed(:wrong_fields)
  enables_word = words.next()
  if words.next() is not none { return :malformed(:wrong_fields) }

  match (operation, enables_word) {
    (['R'], none) => parse_read(address_word, data_word)
    (['W'], some(word)) => parse_write(address_word, data_word, word)
    (['S', 'E', 'T'], none) => parse_set(address_word, data_word)
    else => :malformed(:wrong_fields)
  }
}
