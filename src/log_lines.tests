// The checker's log as the tests expect it and read it back. It shares no code with the report.

pub const bad_data = `reason="the data isn't a hex number of up to 128 bits"`
pub const undriven_bit = `reason="a bit that's written is x or z"`
pub const no_access = `reason="it has no access"`

pub fn mismatch(
  line: Int,
  register: Str,
  expected: Str,
  actual: Str,
  file: Str = "a.trace",
) -> Text {
  "error: mismatch file=\"{file}\" line={line} register=\"{register}\""
    + " expected=\"{expected}\" actual=\"{actual}\""
}

pub data WrongRead { file: Text, line: Int, expected: Int, actual: Int }

pub fn wrong_reads_in(log: Str) -> List<WrongRead> {
  log.lines().filter_map(line => {
    words = (try line.strip_prefix("error: mismatch ")).words()
    values = words.map(word => copy (word.cut('=').1 else "").trim_chars("\"").trim_prefix("0x"))
    WrongRead {
      file: values[0],
      line: values[1].to_int() else panic("the line is a number"),
      expected: values[3].parse_digits(16) else panic("the value is in hex"),
      actual: values[4].parse_digits(16) else panic("the value is in hex"),
    }
  })
}
