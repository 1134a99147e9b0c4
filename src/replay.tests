fn device() -> RegisterMap { register_map.parse("CTRL 0 32 a5 0\nSTATUS 4 8 80 f0\n") }

fn faults_in(trace: Str, map: RegisterMap = device(), mode: Mode = :strict) -> List<(Int, Text)> {
  var replay = Replay.at_reset(mode)
  replay.feed(map, trace).map(
    finding => (
      finding.line_number,
      match finding.fault {
        :mismatch(found) => "{found.register.name} {found.expected.hex(1)} {found.actual.hex(1)}"
        :unknown_address(address) => "unknown {address}"
        :malformed(problem) => "{problem}"
        :undriven_bit => "undriven"
        :not_a_flag => "not a flag"
      },
    )
  )
}

test "reads that agree with the shadow are no faults" {
  expect faults_in("R 0 a5\nW 0 11223344 e\nR 0 112233a5\nW 4 0f 1\nR 4 8f\n").is_empty()
}

test "each read that differs is a fault, and the shadow doesn't learn from it" {
  expect faults_in("# seed 7\n\nR 0 a4\nR 0 a4\nR 0 a5\n") == [(3, "CTRL a5 a4"), (4, "CTRL a5 a4")]
}

test "a bit that's read beyond the register's width is a mismatch" {
  expect faults_in("R 4 180\n") == [(1, "STATUS 80 180")]
}

test "a line that can't be replayed is a fault, and the rest go on" {
  expect faults_in("W 1 0 f\nW 0 0\nR 0 a5\nR 4 0\n")
    == [(1, "unknown 1"), (2, "wrong_fields"), (4, "STATUS 80 0")]
}

test "a write is skipped if the register would take even one x or z bit from it" {
  expect faults_in(each("W 0 0000x012 3\n", "W 0 z12 9\n", "W 4 0x0x 1\n")) == [(1, "undriven")]
  expect faults_in(each("W 0 0000x012 d\n", "W 0 0z12 9\n", "W 4 x0 ffff\n")).is_empty()
}

// A register of 16 bits, whose upper byte is plain.
fn with_masks(reset: Str, masks: Str) -> RegisterMap {
  register_map.parse("A 0 16 {reset} 0 {masks}")
}

test "a write-only bit reads as 0, whatever its reset value and whatever was written" {
  map = with_masks("f0", "wo=ff")
  expect faults_in("R 0 0\nR 0 f0\nW 0 1241 3\nR 0 1200\nR 0 1241\n", map)
    == [(2, "A 0 f0"), (5, "A 1200 1241")]
}

test "a bit that's only hw is never compared, and a mismatch shows it as it was read" {
  expect faults_in("R 0 0\nR 0 ff\nW 0 1 1\nR 0 2\nR 0 142\n", with_masks("1", "hw=ff"))
    == [(5, "A 42 142")]
}

test "an x or z is harmless in a bit that's rc, write-only or only hw" {
  expect faults_in(
    "W 0 12xz 3\nR 0 1200\nR 0 0\n",
    with_masks("0", each("rc=ff", "wo=ff", "hw=ff")),
  ) == [(3, "A 1200 0")]
}

test "a skipped write doesn't excuse a write-only bit that reads as 1" {
  expect faults_in("W 0 xx00 3\nR 0 1201\n", with_masks("0", "wo=ff"))
    == [(1, "undriven"), (2, "A 1200 1201")]
}

test "writing 1 in an enabled byte clears a w1c flag, and nothing that's written sets one" {
  map = with_masks("f", "w1c=ff")
  expect faults_in("W 0 12ff 2\nR 0 120f\nW 0 35 1\nR 0 120a\nR 0 120a\nR 0 1235\n", map)
    == [(6, "A 120a 1235")]
}

test "a skipped write makes a w1c flag unknown only if it held 1" {
  (skipped, fault) =
    each(("W 0 x0 1", "undriven"), ("W 0 ? 1", "bad_data"), ("W 0 0 ?", "bad_enables"))
  expect faults_in("{skipped}\nR 0 3\nR 0 0\nR 0 2\nR 0 5\n", with_masks("3", "w1c=ff"))
    == [(1, fault), (5, "A 1 5")]
}

test "writing 1 makes an unknown w1c flag a known 0, and writing 0 leaves it unknown" {
  expect faults_in("W 0 x 1\nW 0 1 1\nR 0 2\nR 0 0\nR 0 3\n", with_masks("3", "w1c=ff"))
    == [(1, "undriven"), (5, "A 2 3")]
}

test "writes leave an rc flag, even skipped ones, and a read is compared before it clears it" {
  map = with_masks("3", "rc=ff")
  expect faults_in("W 0 {each("0", "ff", "xx")} 1\nR 0 3\nR 0 0\nR 0 3\n", map) == [(4, "A 0 3")]
  expect faults_in("W 0 ? 1\nR 0 0\n", map) == [(1, "bad_data"), (2, "A 3 0")]
}

test "a read clears an rc flag even if it's a mismatch, or its data can't be used" {
  (read, fault) = each(("R 0 1", "A 3 1"), ("R 0 103", "A 3 103"), ("R 0 xx", "bad_data"))
  expect faults_in("{read}\nR 0 0\n", with_masks("3", "rc=ff")) == [(1, fault)]
}

test "no other line that's skipped clears an rc flag" {
  (line, fault) = each(
    ("R 0", "wrong_fields"),
    ("R 0 3 f", "wrong_fields"),
    ("R x 3", "bad_address"),
    ("R 4 xx", "bad_data"),
  )
  expect faults_in("{line}\nR 0 3\n", with_masks("3", "rc=ff")) == [(1, fault)]
}

test "an hw flag may read 1 at any time, and then has to until it's cleared" {
  expect faults_in("R 0 0\nR 0 3\nR 0 6\nW 0 1 1\nR 0 2\nR 0 3\n", with_masks("0", "w1c=ff hw=ff"))
    == [(3, "A 7 6")]
}

test "a read that's a mismatch in any bit shows nothing of an hw flag" {
  expect faults_in("R 0 101\nR 0 0\n", with_masks("0", "w1c=ff hw=ff")) == [(1, "A 1 101")]
}

test "the read that shows an hw rc flag also clears it" {
  expect faults_in("R 0 2\nR 0 4\nR 0 0\n", with_masks("1", "rc=ff hw=ff")) == [(1, "A 3 2")]
}

test "reading 1 makes an unknown flag known only if it's hw" {
  expect faults_in("W 0 x 1\nR 0 0\nR 0 3\nR 0 0\n", with_masks("3", "w1c=3 hw=1"))
    == [(1, "undriven"), (4, "A 1 0")]
}

test "SET puts a known 1 in a flag of any kind, and leaves the others" {
  map = with_masks("1", "{each("w1c", "rc")}=ff hw={each("0", "ff")}")
  expect faults_in("SET 0 0\nSET 0 6\nR 0 0\n", map) == [(3, "A 7 0")]
}

test "SET makes an unknown flag known" {
  expect faults_in("W 0 x 1\nSET 0 1\nR 0 0\n", with_masks("3", "w1c=ff"))
    == [(1, "undriven"), (3, "A 1 0")]
}

test "a SET that can't be used changes nothing, even in its flags" {
  (line, fault) = each(
    ("SET 0 101", "not a flag"),
    ("SET 0 11", "not a flag"),
    ("SET 0 21", "not a flag"),
    ("SET 0 10001", "not a flag"),
    ("SET 0 0z1", "bad_bits"),
    ("SET 4 0", "unknown 4"),
  )
  expect faults_in("{line}\nR 0 0\n", with_masks("0", "w1c=f wo=10 hw=20")) == [(1, fault)]
}

test "RESET puts back every register's reset value, with every bit known, and line numbers go on" {
  expect faults_in("W 0 xx 1\nW 4 f 1\nR 0 83\nRESET\nR 0 83\nR 4 8f\nR 0 a5\n")
    == [(1, "undriven"), (5, "CTRL a5 83"), (6, "STATUS 80 8f")]
}

test "a RESET with another field resets nothing" {
  expect faults_in("W 0 1 f\nRESET 0\nR 0 1\n") == [(2, "wrong_fields")]
}

test "a resync believes a wrong read, in just that register, until a write or a RESET" {
  trace = "R 0 a4\nR 0 a4\nR 4 80\nW 0 1200 2\nR 0 12a4\nR 0 12a5\nRESET\nR 0 a5\n"
  expect faults_in(trace, mode: :resync) == [(1, "CTRL a5 a4"), (6, "CTRL 12a4 12a5")]
}

test "a resync doesn't believe a bit that's read-only, write-only or beyond the width" {
  map = register_map.parse("A 0 16 0 f000 wo=f00")
  stuck = each("10", "1", "100")
  expect faults_in("R 0 {stuck}05\nR 0 {stuck}05\nR 0 5\n", map, :resync)
    == [(1, "A 0 {stuck}05"), (2, "A 5 {stuck}05")]
}

test "after a resync, a w1c flag holds what was read until it's cleared or set" {
  map = with_masks("1", "w1c=ff")
  expect faults_in("R 0 2\nW 0 0 1\nR 0 2\nW 0 2 1\nR 0 0\nSET 0 1\nR 0 1\n", map, :resync)
    == [(1, "A 1 2")]
}

test "a resync drops an hw flag that was lost, and doesn't hold one that wasn't wrong" {
  expect faults_in("R 0 2\nR 0 0\n", with_masks("1", "w1c=ff hw=ff"), :resync) == [(1, "A 3 2")]
}

test "a read that's resynced still clears its rc flags" {
  expect faults_in("R 0 107\nR 0 100\nR 0 104\n", with_masks("3", "rc=ff"), :resync)
    == [(1, "A 3 107"), (3, "A 100 104")]
}

test "a resync leaves an unknown bit unknown, and learns nothing from a read that isn't checked" {
  trace = "W 0 xx00 2\nR 0 99a4\nR 0 77a4\nR 0 x1\nR 0 66a4\n"
  expect faults_in(trace, mode: :resync)
    == [(1, "undriven"), (2, "CTRL 99a5 99a4"), (4, "bad_data")]
}

test "half a line waits for the rest" {
  var replay = Replay.at_reset(:strict)
  expect replay.feed(device(), "R 0 a").is_empty() and replay.is_mid_line()
  expect replay.feed(device(), "5\n# the end").is_empty() and not replay.is_mid_line()
}

// The model keeps each register as a list of bits, with none for one that's unknown, and follows
// the words of the spec.
type Slot = Int where 0 <= it <= 2
type Kind = plain | read_only | w1c | rc | wo | hw | hw_w1c | hw_rc

// Each of `others` gives its kind to the bits of its mask, whatever they were before.
data Shape { width: register.Width, reset: U128, read_only: U128, others: List<(Kind, U128)> }

data Bit { kind: Kind, held: Bool? }

type Step =
  | write(Slot, Write)
  | good_read(Slot, device: U128)
  | bad_read(Slot, device: U128, flipped: Position)
  | any_read(Slot, actual: U128)             // which may be wrong in many bits, of every kind
  | set(Slot, bits: U128, stray: Position?)  // those of the bits that are flags, and maybe one more
  | reset

type Position = Int where 0 <= it <= 127

data Write {
  value: U128,
  enables: u16,
  undriven: Undriven,
  letter: u8,
  is_shortened: Bool,
  damage: Damage?,
}

type Damage =
  | wide_data
  | garbled_data
  | wide_enables
  | undriven_enables
  | bad_address
  | no_register
  | extra_field
  | read

// Which of the 32 digits are x or z. `spare` keeps to those of which the register takes no bit.
type Undriven = no_digit | digits(u32) | spare(except: u32)

fn bits_of(value: U128, width: Size) -> List<Bool> {
  List.filled_by(width, at => (value.le_bytes()[at / 8] >> (at % 8)) % 2 == 1)
}

fn number_of(bits: [Bool]) -> U128 {
  var number = u128.zero
  for is_set in reverse bits { number = number.shl(1).bit_or(U128 { low: u64(is_set) }) }
  number
}

// Returns whether each digit is x or z, the least significant first.
fn Undriven.places(self, is_taken: [Bool]) -> List<Bool> {
  match self {
    :no_digit => List.filled(32, false)
    :digits(chosen) => bits_of(U128 { low: chosen }, 32)
    :spare(except) => List.filled_by(32, place => {
      (except >> place) % 2 == 0 and not is_taken[4 * place..4 * place + 4].has(true)
    })
  }
}

fn Write.data_word(self, is_undriven: [Bool]) -> Text {
  letter = "xXzZ".bytes[@letter % 4]
  var digits = @value.hex(32).into_bytes()
  for place in 0..32 {
    if is_undriven[place] { digits[31 - place] = letter }
  }

  // Zeros go without saying before a number, and x or z before another.
  while @is_shortened
      and digits.size > 1
      and (if digits[1] == letter { digits[0] == letter } else { digits[0] == '0' }) {
    _ = digits.remove(0)
  }

  "0x{digits.utf8_lossy()}"
}

fn Write.line(self, slot: Slot, is_undriven: [Bool]) -> Text {
  (word, enables) = (@data_word(is_undriven), @enables.hex(4))
  match @damage {
    none => "W {slot} {word} {enables}\n"
    some(:wide_data) => "W {slot} 1{@value.hex(63)} 0000{enables}\n"
    some(:garbled_data) => "W {slot} {word}? {enables}\n"
    some(:wide_enables) => "W {slot} {word} 1{enables}\n"
    some(:undriven_enables) => "W {slot} {word} {enables}x\n"
    some(:bad_address) => "W {slot}z {word}? {enables}\n"
    some(:no_register) => "W 3 {word}? {enables}\n"
    some(:extra_field) => "W {slot} {word} {enables} 0\n"
    some(:read) => "R {slot} {word}z\n"
  }
}

fn Shape.at_reset(self) -> List<Bit> {
  var bits = bits_of(@reset, @width).map(is_set => Bit { kind: :plain, held: is_set })
  for (kind, mask) in [(Kind.read_only, @read_only)] + @others {
    for at, is_set in bits_of(mask, @width) {
      if is_set { bits[at].kind = kind }
    }
  }

  bits
}

fn Shape.map_line(self, slot: Int) -> Text {
  bits = @at_reset()
  reset = number_of(bits_of(@reset, @width))
  fixed = number_of(bits.map(bit => bit.kind is :read_only))
  var line = "R{slot} {slot} {@width} {reset.hex(1)} {fixed.hex(1)}"
  for (key, mask) in [
    ("w1c", number_of(bits.map(bit => bit.kind is :w1c | :hw_w1c))),
    ("rc", number_of(bits.map(bit => bit.kind is :rc | :hw_rc))),
    ("wo", number_of(bits.map(bit => bit.kind is :wo))),
    ("hw", number_of(bits.map(bit => bit.kind is :hw | :hw_w1c | :hw_rc))),
  ] {
    if mask != u128.zero { line += " {key}={mask.hex(1)}" }
  }

  line + "\n"
}

fn Bit.is_flag(self) -> Bool { @kind is :w1c | :rc | :hw_w1c | :hw_rc }

// Whether an x or z that's written to it keeps the write from being checked.
fn Bit.needs_driving(self) -> Bool { @kind is :plain | :w1c | :hw_w1c }

// `written` is none if the write was skipped.
fn Bit.write(edit self, written: Bool?) {
  match (@kind, written) {
    (:plain, _) => @held = written
    (:w1c | :hw_w1c, some(true)) => @held = false
    (:w1c | :hw_w1c, none) if @held == true => @held = none
    else => {}
  }
}

// The bit was wrong in a read, and the device is believed.
fn Bit.believe(edit self, was_read: Bool) {
  if @kind is :plain or @is_flag() { @held = was_read }
}

// `passed` is the read's data, if it passed.
fn read_register(edit bits: List<Bit>, passed: U128?) {
  for at, is_set in bits_of(passed else u128.zero, bits.size) {
    if is_set and bits[at].kind is :hw_w1c | :hw_rc { bits[at].held = true }
    if bits[at].kind is :rc | :hw_rc { bits[at].held = false }
  }
}

// Returns none if either value is right.
fn Bit.must_read(self) -> Bool? {
  match @kind {
    :plain | :read_only | :w1c | :rc => @held
    :wo => false
    :hw => none
    :hw_w1c | :hw_rc => if @held == true { true } else { none }
  }
}

// What a device that's working reads back. Nobody can tell what it holds in an unknown bit.
fn reading(bits: [Bit], device: U128) -> U128 {
  held = bits_of(device, bits.size)
  number_of(List.filled_by(bits.size, at => bits[at].must_read() else held[at]))
}

test "it agrees with a model, however the trace is cut into pieces" (
  shapes: [Shape; 3],
  steps: List<Step>,
  piece_size: u8,
  mode: Mode,
) {
  var map_text = "", trace = "", expected = List<Text>()
  var model = shapes.map(shape => shape.at_reset())
  for slot, shape in shapes { map_text += shape.map_line(slot) }

  for index, next in steps {
    match next {
      :write(slot, write) => {
        written = bits_of(write.value, 128)
        is_enabled = bits_of(U128 { low: write.enables }, 16)
        is_taken = List.filled_by(
          128,
          at => at < shapes[slot].width
            and (is_enabled[at / 8] or write.damage is some(:wide_enables | :undriven_enables))
            and model[slot][at].needs_driving(),
        )
        is_undriven = write.undriven.places(is_taken)
        trace += write.line(slot, is_undriven)
        is_skipped = write.damage is not none
          or any at in 0..128 { is_taken[at] and is_undriven[at / 4] }
        if is_skipped { expected.push("{index + 1} not checked") }
        if write.damage is some(:read) { read_register(edit model[slot], none) }
        if write.damage is some(:bad_address | :no_register | :extra_field | :read) { continue }
        for at in 0..shapes[slot].width {
          if is_taken[at] {
            model[slot][at].write(if is_skipped { none } else { written[at] })
          }
        }
      }
      :set(slot, bits, stray) => {
        is_flag = List.filled_by(128, at => at < model[slot].size and model[slot][at].is_flag())
        var is_set = bits_of(bits.bit_and(number_of(is_flag)), 128)
        if stray is some(extra) { is_set[extra] = true }
        trace += "SET {slot} {number_of(is_set).hex(1)}\n"
        if any at in 0..128 { is_set[at] and not is_flag[at] } {
          expected.push("{index + 1} not checked")
          continue
        }

        for at in 0..128 {
          if is_set[at] { model[slot][at].held = true }
        }
      }
      :reset => {
        trace += "RESET\n"
        model = shapes.map(shape => shape.at_reset())
      }
      :good_read(slot, device) => {
        right = reading(model[slot], device)
        trace += "R {slot} {right.hex(1)}\n"
        read_register(edit model[slot], right)
      }
      :bad_read(slot, device, flipped) => {
        right = reading(model[slot], device)
        wrong = right.bit_xor(U128 { low: 1 }.shl(flipped))
        trace += "R {slot} {wrong.hex(1)}\n"
        if flipped >= shapes[slot].width or model[slot][flipped].must_read() is not none {
          expected.push("{index + 1} R{slot} {right} {wrong}")
          if mode is :resync and flipped < shapes[slot].width {
            model[slot][flipped].believe(bits_of(wrong, 128)[flipped])
          }

          read_register(edit model[slot], none)
        } else {
          read_register(edit model[slot], wrong)
        }
      }
      :any_read(slot, actual) => {
        right = reading(model[slot], actual)
        trace += "R {slot} {actual.hex(1)}\n"
        if actual != right { expected.push("{index + 1} R{slot} {right} {actual}") }
        for at, was_read in bits_of(actual, shapes[slot].width) {
          if mode is :resync and model[slot][at].must_read() == (not was_read) {
            model[slot][at].believe(was_read)
          }
        }

        read_register(edit model[slot], if actual == right { actual } else { none })
      }
    }
  }

  map = register_map.parse(map_text)
  var replay = Replay.at_reset(mode), reported = List<Text>()
  for piece in trace.bytes.chunks(Int(piece_size) + 1) {
    for finding in replay.feed(map, piece) {
      reported.push(
        if finding.fault is :mismatch(found) {
          "{finding.line_number} {found.register.name} {found.expected} {found.actual}"
        } else {
          "{finding.line_number} not checked"
        }
      )
    }
  }

  expect reported == expected
  expect replay.lines_done == steps.size
}

// The testbench or the hardware acts. Only `change`, of the hw bits, leaves no line in the trace.
type Event = write(Slot, Write) | read(Slot) | change(Slot, U128) | set(Slot, U128) | reset

test "a device that does what its map says gets no fault, whenever its hw bits change" (
  shapes: [Shape; 3],
  events: List<Event>,
  mode: Mode,
) {
  var map_text = "", trace = "", state = shapes.map(shape => shape.at_reset())
  for slot, shape in shapes { map_text += shape.map_line(slot) }
  for event in events + [Event.read(0), Event.read(1), Event.read(2)] {
    match event {
      :write(slot, write) => {
        written = bits_of(write.value, 128)
        is_enabled = bits_of(U128 { low: write.enables }, 16)
        var is_needed = List.filled(128, false)
        for at, edit bit in state[slot] {
          if not is_enabled[at / 8] { continue }
          is_needed[at] = bit.needs_driving()
          if bit.kind is :plain | :wo | :hw { bit.held = written[at] }
          if bit.kind is :w1c | :hw_w1c and written[at] { bit.held = false }
        }

        is_undriven = Undriven.spare(except: u32.wrap(write.value.high)).places(is_needed)
        trace += "W {slot} {write.data_word(is_undriven)} {write.enables.hex(1)}\n"
      }
      :read(slot) => {
        seen = state[slot].map(bit => bit.held == true and bit.kind is not :wo)
        trace += "R {slot} {number_of(seen).hex(1)}\n"
        for edit bit in state[slot] {
          if bit.kind is :rc | :hw_rc { bit.held = false }
        }
      }
      :change(slot, levels) => for at, is_high in bits_of(levels, state[slot].size) {
        edit bit = state[slot][at]
        if bit.kind is :hw or (is_high and bit.kind is :hw_w1c | :hw_rc) { bit.held = is_high }
      }
      :set(slot, bits) => {
        flags = bits.bit_and(number_of(state[slot].map(bit => bit.is_flag())))
        trace += "SET {slot} {flags.hex(1)}\n"
        for at, is_set in bits_of(flags, state[slot].size) {
          if is_set { state[slot][at].held = true }
        }
      }
      :reset => {
        trace += "RESET\n"
        state = shapes.map(shape => shape.at_reset())
      }
    }
  }

  expect faults_in(trace, register_map.parse(map_text), mode).is_empty()
}

test "damage to a trace gives the same faults whole as a byte at a time" (
  at: u8,
  byte: u8,
  mode: Mode,
) {
  var trace = copy "W 0 0x1122_3344 e # write\r\nR 0 112233a5\n\nR 4 80\n".bytes
  trace[Int(at) % trace.size] = byte
  var whole = Replay.at_reset(mode), in_pieces = Replay.at_reset(mode), findings = List<Finding>()
  map = device()
  for piece in trace.chunks(1) { findings.append(in_pieces.feed(map, piece)) }
  expect findings == whole.feed(map, trace)
  expect findings == findings_in_pieces(map, mode, trace.chunks(7).map(piece => copy piece))
}
