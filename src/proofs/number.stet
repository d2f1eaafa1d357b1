// The arithmetic behind number.stet's claims.
part of number

spec fn is_normal_form(form: NonZero?, value: Exact) -> Bool {
  some(number) = form else return value.coefficient == 0
  zeros = number.exponent.value() - value.exponent
  is_trimmed(number.digits)
    and zeros >= 0
    and value.coefficient
      == signed(number.is_negative, value_of_digits(number.digits, 10)) * pow10(zeros)
}

spec fn is_trimmed(digits: [u8]) -> Bool {
  are_digits(digits) and digits.size > 0 and digits[0] != '0' and digits[digits.size - 1] != '0'
}

proof fn leading_zeros_add_nothing(digits: [u8], count: Int) {
  require 0 <= count <= digits.size, every i in 0..count { digits[i] == '0' }

  claim value_of_digits(digits, 10) == value_of_digits(digits[count..], 10)

  if digits.size > 0 {
    leading_zeros_add_nothing(digits[..digits.size - 1], min(count, digits.size - 1))
  }
}

proof fn trailing_zeros_scale(digits: [u8], end: Int) {
  require 0 <= end <= digits.size, every i in end..digits.size { digits[i] == '0' }

  claim value_of_digits(digits, 10) == value_of_digits(digits[..end], 10) * pow10(digits.size - end)

  if end < digits.size { trailing_zeros_scale(digits[..digits.size - 1], end) }
}

// Two numbers that don't end in 0 are equal after scaling only if they're equal and scaled alike.
proof fn scaled_alike(a: Int, a_zeros: Int, b: Int, b_zeros: Int) {
  require a % 10 != 0, b % 10 != 0, a_zeros >= 0, b_zeros >= 0

  claim (a * pow10(a_zeros) == b * pow10(b_zeros)) == (a == b and a_zeros == b_zeros)

  if a_zeros > 0 and b_zeros > 0 { scaled_alike(a, a_zeros - 1, b, b_zeros - 1) }
}

proof fn trimmed_digits_are_unique(digits: [u8]) {
  require is_trimmed(digits)

  claim value_of_digits(digits, 10) % 10 != 0 and value_of_digits(digits, 10) > 0
  claim digits == decimal(value_of_digits(digits, 10))
}

proof fn scale_twice(n: Int, first: Int, second: Int) {
  require first >= 0

  claim n * pow10(first) * pow10(second) == n * pow10(first + max(second, 0))
}

proof fn normal_forms_are_unique(x: Exact, first: NonZero?, y: Exact, second: NonZero?) {
  require is_normal_form(first, x), is_normal_form(second, y)

  claim (first == second) == x.equals(y)

  if first is some(a) { trimmed_digits_are_unique(a.digits) }

  if second is some(b) { trimmed_digits_are_unique(b.digits) }

  if first is some(a) and second is some(b) {
    m = signed(a.is_negative, value_of_digits(a.digits, 10))
    n = signed(b.is_negative, value_of_digits(b.digits, 10))
    (a_zeros, b_zeros) = (a.exponent.value() - x.exponent, b.exponent.value() - y.exponent)
    gap = x.exponent - y.exponent
    scale_twice(m, a_zeros, gap)
    scale_twice(n, b_zeros, -gap)
    scaled_alike(m, a_zeros + max(gap, 0), n, b_zeros + max(-gap, 0))
    a.exponent.equals_by_value(b.exponent)
  }
}

// The number that the first `count` digits make, if there are zeros after the last.
spec fn leading(digits: [u8], count: Int) -> Int {
  decreases max(count, 0)
  claim result >= 0

  if count <= 0 { return 0 }
  10 * leading(digits, count - 1)
    + if count <= digits.size { digit_of(digits[count - 1]) } else { 0 }
}

proof fn leading_grows(digits: [u8], fewer: Int, more: Int) {
  require fewer <= more
  decreases more - fewer

  claim leading(digits, fewer) <= leading(digits, more)

  if fewer < more { leading_grows(digits, fewer, more - 1) }
}

proof fn leading_is_prefix(digits: [u8], count: Int) {
  require 0 <= count <= digits.size

  claim leading(digits, count) == value_of_digits(digits[..count], 10)

  if count > 0 { leading_is_prefix(digits, count - 1) }
}

proof fn leading_with_zeros(digits: [u8], zeros: Int) {
  require zeros >= 0

  claim leading(digits, digits.size + zeros) == value_of_digits(digits, 10) * pow10(zeros)

  if zeros > 0 {
    leading_with_zeros(digits, zeros - 1)
  } else {
    leading_is_prefix(digits, digits.size)
  }
}

proof fn leading_with_cut(digits: [u8], cut: Int) {
  require are_digits(digits), cut >= 0

  claim leading(digits, digits.size - cut) * pow10(cut) <= value_of_digits(digits, 10)
  claim value_of_digits(digits, 10) < (leading(digits, digits.size - cut) + 1) * pow10(cut)

  if cut == 0 { leading_with_zeros(digits, 0) } else { leading_with_cut(digits, cut - 1) }
}

// How many of its digits are worth 10^-places or more.
spec fn Numeral.count_to(self, places: Int) -> Int { @digits().size + @value().exponent + places }

proof fn truncating_keeps_leading_digits(numeral: Numeral, places: Int) {
  require numeral.is_valid()

  claim numeral.value().truncated(places) == leading(numeral.digits(), numeral.count_to(places))

  scale = numeral.value().exponent + places
  prove numeral.value().coefficient.abs() == value_of_digits(numeral.digits(), 10)
  if scale >= 0 {
    leading_with_zeros(numeral.digits(), scale)
  } else {
    leading_with_cut(numeral.digits(), -scale)
  }
}

// An exponent may be huge, but counting beyond `enough_zeros` changes no answer.
proof fn clamping_is_harmless(numeral: Numeral, places: Int, count: Int) {
  require numeral.is_valid()
  require count == numeral.count_to(places).clamp(0, numeral.digits().size + enough_zeros)

  spec (exact, counted) = (numeral.value().truncated(places), leading(numeral.digits(), count))
  claim exact == counted or 1_000_000_000_000_000_000 <= counted <= exact
  claim if numeral.value().coefficient == 0 { exact == 0 }

  truncating_keeps_leading_digits(numeral, places)
  if numeral.count_to(places) > count {
    leading_grows(numeral.digits(), count, numeral.count_to(places))
    leading_with_zeros(numeral.digits(), enough_zeros)
  }
}
