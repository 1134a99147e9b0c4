// What the map and the traces have in common: lines of words, and numbers in hex.
import u128 { U128 }

pub spec fn before_comment(line: [u8]) -> [u8] {
  line[..line.find_where(byte => byte == '#') else line.size]
}

// Returns the part of a line before its comment, if it has one.
pub fn without_comment(line: [u8]) -> [u8] {
  claim result == before_comment(line)

  line[..line.find_or_end('#')]
}

spec fn after_prefix(word: [u8]) -> [u8] {
  if word.size >= 2 and word[0] == '0' and word[1] is 'x' | 'X' { word[2..] } else { word }
}

spec fn without_underscores(text: [u8]) -> [u8] { text.filter(byte => byte != '_') }

// The number that a word spells in hex, however large it is.
pub spec fn hex_value(word: [u8]) -> Int? {
  claim if result is some(number) { number >= 0 }

  digits = without_underscores(after_prefix(word))
  if digits.size == 0 or any digit in digits { digit_of(digit) >= 16 } { return none }
  value_of_digits(digits, 16)
}

pub spec fn hex_u128(word: [u8]) -> U128? {
  number = try hex_value(word)
  if number >= 1 << 128 { return none }
  U128 { high: u64(number / (1 << 64)), low: u64(number % (1 << 64)) }
}

pub spec fn hex_u64(word: [u8]) -> u64? { u64.of(try hex_value(word)) }

// More digits never make a number smaller.
proof fn digits_only_add(first: [u8], rest: [u8]) {
  decreases rest.size
  claim value_of_digits(first + rest, 16) >= value_of_digits(first, 16)

  if rest.size > 0 { digits_only_add(first, rest[..rest.size - 1]) }
}

// Returns none if the number has no room for another digit.
inline fn with_digit(number: U128, digit: u64) -> U128? {
  proved require digit < 16
  claim if result is some(longer) { longer.value() == number.value() * 16 + digit }
  claim (result is none) == (number.value() * 16 >= 1 << 128)

  if (number.high >> 60) != 0 { return none }
  U128 {
    high: number.high * 16 + (number.low >> 60),
    low: (number.low & ((1 << 60) - 1)) * 16 + digit,
  }
}

// Reads hex digits, with an optional 0x before them and underscores among them. Returns none for
// anything else, or for a number of more than 128 bits.
pub fn parse_hex(word: [u8]) -> U128? {
  claim result == hex_u128(word)

  digits = word.strip_prefix("0x") else word.strip_prefix("0X") else word
  prove digits == after_prefix(word)
  var value = u128.zero, has_digit = false
  for at, character in digits {
    spec done = without_underscores(digits[..at])

    invariant has_digit == (done.size > 0) and value.value() == value_of_digits(done, 16)
    invariant every seen in done { digit_of(seen) < 16 }

    if character == '_' { continue }
    spec rest = without_underscores(digits[at + 1..])
    prove without_underscores(digits[..at + 1]) == done + [character]
    prove without_underscores(digits) == done + [character] + rest
    prove value_of_digits(done + [character], 16) == value.value() * 16 + digit_of(character)
    proof digits_only_add(done + [character], rest)
    value = try with_digit(value, u64(try character.to_digit(16)))
    has_digit = true
  }

  if has_digit { value } else { none }
}

pub fn parse_hex_u64(word: [u8]) -> u64? {
  claim result == hex_u64(word)

  value = try parse_hex(word)
  if value.high == 0 { value.low } else { none }
}
