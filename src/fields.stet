// What the map and the traces have in common: lines of words, and numbers in hex.
import u128 { U128 }

pub spec fn before_comment(line: [u8]) -> [u8] {
  line[..line.find_where(byte => byte == '#') else line.size]
}

// Returns the part of a line before its comment, if it has one.
pub fn without_comment(line: [u8]) -> [u8] {
  claim result == before_comment(line)

  line[..line.find_or_end('#')]
}

spec fn after_prefix(word: [u8]) -> [u8] {
  if word.size >= 2 and word[0] == '0' and word[1] is 'x' | 'X' { word[2..] } else { word }
}

spec fn without_underscores(text: [u8]) -> [u8] { text.filter(byte => byte != '_') }

// The number that a word spells in hex, however large it is.
pub spec fn hex_value(word: [u8]) -> Int? {
  claim if result is some(number) { number >= 0 }

  digits = without_underscores(after_prefix(word))
  if digits.size == 0 or any digit in digits { digit_of(digit) >= 16 } { return none }
  value_of_digits(digits, 16)
}

spec fn as_u128(number: Int) -> U128? {
  if not (0 <= number < 1 << 128) { return none }
  U128 { high: u64(number / (1 << 64)), low: u64(number % (1 << 64)) }
}

pub spec fn hex_u128(word: [u8]) -> U128? { as_u128(try hex_value(word)) }

pub spec fn hex_u64(word: [u8]) -> u64? { u64.of(try hex_value(word)) }

// What a write puts on the bus. `undriven` has the bits that were x or z, which are 0 in `value`.
pub data Data { value: U128, undriven: U128 }

spec fn is_undriven(digit: u8) -> Bool { digit is 'x' | 'X' | 'z' | 'Z' }

spec fn value_digits(digits: [u8]) -> [u8] {
  digits.map(digit => if is_undriven(digit) { '0' } else { digit })
}

spec fn mask_digits(digits: [u8]) -> [u8] {
  digits.map(digit => if is_undriven(digit) { 'f' } else { '0' })
}

// As in Verilog, an x or z that's the first digit also fills every place to its left.
pub spec fn hex_data(word: [u8]) -> Data? {
  digits = without_underscores(after_prefix(word))
  if digits.size == 0 or any digit in value_digits(digits) { digit_of(digit) >= 16 } { return none }
  value = try as_u128(value_of_digits(value_digits(digits), 16))
  mask = try as_u128(value_of_digits(mask_digits(digits), 16))
  to_the_left = u128.max_value.shl(4 * min(digits.size, 32))
  Data { value, undriven: if is_undriven(digits[0]) { mask.bit_or(to_the_left) } else { mask } }
}

// More digits never make a number smaller.
proof fn digits_only_add(first: [u8], rest: [u8]) {
  decreases rest.size
  claim value_of_digits(first + rest, 16) >= value_of_digits(first, 16)

  if rest.size > 0 { digits_only_add(first, rest[..rest.size - 1]) }
}

// What one more digit does to the value and the mask, and that the rest only add to them.
proof fn data_digits_only_add(done: [u8], digit: u8, rest: [u8]) {
  spec next = done + [digit]
  claim value_digits(next) == value_digits(done) + [if is_undriven(digit) { '0' } else { digit }]
  claim value_digits(next + rest) == value_digits(next) + value_digits(rest)
  claim value_of_digits(value_digits(next), 16)
    == value_of_digits(value_digits(done), 16) * 16
      + if is_undriven(digit) { 0 } else { digit_of(digit) }
  claim value_of_digits(mask_digits(next), 16)
    == value_of_digits(mask_digits(done), 16) * 16 + if is_undriven(digit) { 15 } else { 0 }
  claim value_of_digits(value_digits(next + rest), 16) >= value_of_digits(value_digits(next), 16)
  claim value_of_digits(mask_digits(next + rest), 16) >= value_of_digits(mask_digits(next), 16)

  digits_only_add(value_digits(next), value_digits(rest))
  digits_only_add(mask_digits(next), mask_digits(rest))
}

proof fn plain_digits_have_no_mask(digits: [u8]) {
  decreases digits.size
  claim if every digit in digits { digit_of(digit) < 16 } {
    value_digits(digits) == digits and value_of_digits(mask_digits(digits), 16) == 0
  }

  if digits.size > 0 { plain_digits_have_no_mask(digits[..digits.size - 1]) }
}

proof fn plain_hex_is_driven(word: [u8]) {
  claim if hex_u128(word) is some(value) { hex_data(word) == Data { value, undriven: u128.zero } }

  plain_digits_have_no_mask(without_underscores(after_prefix(word)))
}

// Returns none if the number has no room for another digit.
inline fn with_digit(number: U128, digit: u64) -> U128? {
  proved require digit < 16
  claim if result is some(longer) { longer.value() == number.value() * 16 + digit }
  claim (result is none) == (number.value() * 16 >= 1 << 128)

  if (number.high >> 60) != 0 { return none }
  U128 {
    high: number.high * 16 + (number.low >> 60),
    low: (number.low & ((1 << 60) - 1)) * 16 + digit,
  }
}

fn without_prefix(word: [u8]) -> [u8] {
  claim result == after_prefix(word)

  word.strip_prefix("0x") else word.strip_prefix("0X") else word
}

// Reads hex digits, with an optional 0x before them and underscores among them. Returns none for
// anything else, or for a number of more than 128 bits.
pub fn parse_hex(word: [u8]) -> U128? {
  claim result == hex_u128(word)

  digits = without_prefix(word)
  var value = u128.zero, has_digit = false
  for at, character in digits {
    spec done = without_underscores(digits[..at])

    invariant has_digit == (done.size > 0) and value.value() == value_of_digits(done, 16)
    invariant every seen in done { digit_of(seen) < 16 }

    if character == '_' { continue }
    spec rest = without_underscores(digits[at + 1..])
    prove without_underscores(digits) == done + [character] + rest
    proof digits_only_add(done + [character], rest)
    value = try with_digit(value, u64(try character.to_digit(16)))
    has_digit = true
  }

  if has_digit { value } else { none }
}

pub fn parse_hex_u64(word: [u8]) -> u64? {
  claim result == hex_u64(word)

  value = try parse_hex(word)
  if value.high == 0 { value.low } else { none }
}

// Like `parse_hex`, but a digit may also be x or z.
pub fn parse_data(word: [u8]) -> Data? {
  claim result == hex_data(word)

  // Most data is plain hex, which is quicker to read.
  proof plain_hex_is_driven(word)
  if parse_hex(word) is some(plain) { return Data { value: plain, undriven: u128.zero } }

  digits = without_prefix(word)
  var value = u128.zero, mask = u128.zero, places = 0, is_filled = false
  for at, character in digits {
    spec done = without_underscores(digits[..at])

    invariant places == done.size and is_filled == (places > 0 and is_undriven(done[0]))
    invariant value.value() == value_of_digits(value_digits(done), 16)
    invariant mask.value() == value_of_digits(mask_digits(done), 16)
    invariant every seen in value_digits(done) { digit_of(seen) < 16 }

    if character == '_' { continue }
    spec next = done + [character]
    spec rest = without_underscores(digits[at + 1..])
    prove without_underscores(digits) == next + rest
    proof data_digits_only_add(done, character, rest)
    if character is 'x' | 'X' | 'z' | 'Z' {
      if places == 0 { is_filled = true }
      value = try with_digit(value, 0)
      mask = try with_digit(mask, 0xf)
    } else {
      value = try with_digit(value, u64(try character.to_digit(16)))
      mask = try with_digit(mask, 0)
    }

    places += 1
  }

  if places == 0 { return none }
  if is_filled { mask = mask.bit_or(u128.max_value.shl(4 * min(places, 32))) }
  Data { value, undriven: mask }
}
