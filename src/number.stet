// Reads decimal numbers exactly. As floats, two that differ in a late digit would seem equal.
part proofs/number

import big

const exponent_marks = ascii_set("eE")

// The number coefficient × 10^exponent.
pub spec data Exact { coefficient: Int, exponent: Int }

// What text such as -12.50e3 means. This takes every JSON number, and also forms such as +.5, which
// someone may type for --bounds.
pub spec fn value_of(written: [u8]) -> Exact? {
  opaque

  unsigned = written[Int(written.starts_with("-") or written.starts_with("+"))..]
  mark = unsigned.find_in(exponent_marks) else unsigned.size
  power = if mark == unsigned.size { 0 } else { try parsed_int(unsigned[mark + 1..]) }
  (whole, after_point) = unsigned[..mark].cut('.')
  fraction = after_point else []
  if whole.size + fraction.size == 0 or not (are_digits(whole) and are_digits(fraction)) {
    return none
  }

  magnitude = value_of_digits(whole + fraction, 10)
  Exact {
    coefficient: if written.starts_with("-") { -magnitude } else { magnitude },
    exponent: power - fraction.size,
  }
}

spec fn are_digits(text: [u8]) -> Bool {
  every c in text { '0' <= c <= '9' }
}

// pow10 is 1 for a negative power, so this scales just the one with the greater exponent.
pub spec fn Exact.equals(self, other: Exact) -> Bool {
  @coefficient * pow10(@exponent - other.exponent)
    == other.coefficient * pow10(other.exponent - @exponent)
}

pub spec fn have_same_value(a: [u8], b: [u8]) -> Bool {
  a == b or (value_of(a) is some(x) and value_of(b) is some(y) and x.equals(y))
}

// Its distance from zero in units of 10^-places, without the fraction of a unit that's left over.
spec fn Exact.truncated(self, places: Int) -> Int {
  scale = @exponent + places
  @coefficient.abs() * pow10(scale) / pow10(-scale)
}

// The nearest number of units of 10^-places. A half goes away from zero.
pub spec fn Exact.rounded(self, places: Int) -> Int {
  signed(@coefficient < 0, (@truncated(places + 1) + 5) / 10)
}

// The digits of a number, as they're written. `power` is empty if there's no exponent.
data Numeral { is_negative: Bool, whole: Str, fraction: Str, is_power_negative: Bool, power: Str }

spec fn Numeral.is_valid(self) -> Bool {
  are_digits(@whole) and are_digits(@fraction) and are_digits(@power)
}

spec fn Numeral.digits(self) -> [u8] { @whole.bytes + @fraction.bytes }

spec fn Numeral.value(self) -> Exact {
  Exact {
    coefficient: signed(@is_negative, value_of_digits(@digits(), 10)),
    exponent: signed(@is_power_negative, value_of_digits(@power, 10)) - @fraction.size,
  }
}

spec fn signed(is_negative: Bool, magnitude: Int) -> Int {
  if is_negative { -magnitude } else { magnitude }
}

inline fn Numeral.read(written: Str) -> Numeral? {
  claim (result is none) == (value_of(written) is none)
  claim if result is some(numeral) { numeral.is_valid() and value_of(written) == numeral.value() }

  proof unfold value_of(written)
  (is_negative, unsigned) = cut_sign(written)
  (whole, after_whole) = cut_digits(unsigned)
  (fraction, rest) = if after_whole.starts_with(".") {
    cut_digits(after_whole[1..])
  } else {
    ("", after_whole)
  }

  if whole.is_empty() and fraction.is_empty() { return none }
  if rest.is_empty() {
    return Numeral { is_negative, whole, fraction, is_power_negative: false, power: "" }
  }

  if not exponent_marks.has(rest[0]) { return none }
  (is_power_negative, power) = cut_sign(rest[1..])
  if power.is_empty() or not power.bytes.all(c => c.is_digit()) { return none }
  Numeral { is_negative, whole, fraction, is_power_negative, power }
}

inline fn cut_sign(text: Str) -> (Bool, Str) {
  is_negative = text.starts_with("-")
  (is_negative, if is_negative or text.starts_with("+") { text[1..] } else { text })
}

inline fn cut_digits(text: Str) -> (Str, Str) {
  end = text.bytes.find_where(c => not c.is_digit()) else text.size
  (text[..end], text[end..])
}

// 1.50 is the same as 15e-1, and 0 is the same as -0.
pub fn is_same_value(a: Str, b: Str) -> Bool {
  claim result == have_same_value(a, b)

  if a == b { return true }
  (some(x), some(y)) = (Numeral.read(a), Numeral.read(b)) else return false
  (first, second) = (x.normalize(), y.normalize())
  proof normal_forms_are_unique(x.value(), first, y.value(), second)
  first == second
}

// The value digits × 10^exponent, with no zero at either end of `digits`.
data NonZero { is_negative: Bool, digits: Text, exponent: big.Integer }

// Returns none for zero.
fn Numeral.normalize(self) -> NonZero? {
  proved require @is_valid()
  claim is_normal_form(result, @value())

  all_digits = @whole + @fraction
  significant = all_digits.trim_start_chars("0")
  proof leading_zeros_add_nothing(all_digits, all_digits.size - significant.size)
  if significant.is_empty() { return none }

  digits = significant.trim_end_chars("0")
  proof trailing_zeros_scale(significant, digits.size)
  magnitude = big.Nat.parse_decimal(if @power.is_empty() { "0" } else { @power }, @power.size + 1)
    else panic("a numeral's power has only digits")
  power = big.Integer.from_sign_and_magnitude(@is_power_negative, magnitude)
  trailing_zeros = significant.size - digits.size
  NonZero {
    is_negative: @is_negative,
    digits,
    exponent: power.add_int(trailing_zeros - @fraction.size),
  }
}

type Places = Int where 0 <= it <= 15
type Limit = Int where 0 <= it <= 10_000_000_000_000_000

// This many zeros take any number but 0 beyond every Limit.
const enough_zeros = 18

// Reads a number in units of 10^-places. Returns none if it's more than `limit` units from zero.
pub fn read_rounded(written: Str, places: Places, limit: Limit) -> Int? {
  claim (result is not none)
    == (value_of(written) is some(value) and value.rounded(places).abs() <= limit)
  claim if result is some(units) {
    value_of(written) is some(value) and units == value.rounded(places)
  }

  numeral = try Numeral.read(written)
  point = numeral.whole.size + numeral.clamped_power()

  // One more digit than there are places decides the rounding.
  count = (point + places + 1).clamp(0, numeral.whole.size + numeral.fraction.size + enough_zeros)
  proof clamping_is_harmless(numeral, places + 1, count)
  var tenths = 0
  for i in 0..count {
    invariant tenths == leading(numeral.digits(), i)
    invariant 0 <= tenths <= 10 * limit + 4

    tenths = tenths * 10 + numeral.digit_at(i)
    if tenths > 10 * limit + 4 {
      proof leading_grows(numeral.digits(), i + 1, count)
      return none
    }
  }

  units = (tenths + 5) / 10
  if numeral.is_negative { -units } else { units }
}

// Whether it's written with more decimal places than this, as 0.250 and 25e-3 are for 2.
pub fn has_more_places(written: Str, places: Places) -> Bool {
  claim result == (value_of(written) is some(value) and value.exponent < -places)

  numeral = Numeral.read(written) else return false
  numeral.fraction.size - numeral.clamped_power() > places
}

// One that's clamped is still beyond the length of any text.
inline fn Numeral.clamped_power(self) -> Int {
  magnitude = @power.bytes.parse_size_clamped() else 0
  if @is_power_negative { -magnitude } else { magnitude }
}

// Counts from the first digit, ignoring the point. There are zeros after the last.
fn Numeral.digit_at(self, index: Size) -> Int {
  if index < @whole.size { return Int(@whole[index]) - '0' }
  if index - @whole.size < @fraction.size { Int(@fraction[index - @whole.size]) - '0' } else { 0 }
}
