// What the map and the traces have in common: lines of words, and numbers in hex.
import u128 { U128 }

// Returns the part of a line before its comment, if it has one.
pub fn without_comment(line: [u8]) -> [u8] { line[..line.find_or_end('#')] }

// Reads hex digits, with an optional 0x before them and underscores among them. Returns none for
// anything else, or for a number of more than 128 bits.
pub fn parse_hex(word: [u8]) -> U128? {
  digits = word.strip_prefix("0x") else word.strip_prefix("0X") else word
  var value = u128.zero, has_digit = false
  for character in digits {
    if character == '_' { continue }
    digit = try character.to_digit(16)
    if (value.high >> 60) != 0 { return none }
    value = value.shl(4).bit_or(U128 { low: u64(digit) })
    has_digit = true
  }

  if has_digit { value } else { none }
}

pub fn parse_hex_u64(word: [u8]) -> u64? {
  value = try parse_hex(word)
  if value.high == 0 { value.low } else { none }
}
