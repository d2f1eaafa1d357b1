// Compares JSON numbers exactly. As floats, two that differ in a late digit would seem equal.
import big

// The value 0.digits × 10^exponent, with no zero at either end of `digits`.
data NonZero { is_negative: Bool, digits: Text, exponent: big.Integer }

// Both must be JSON numbers. 1.50 is the same as 15e-1, and 0 is the same as -0.
pub fn is_same_value(a: Str, b: Str) -> Bool { a == b or normalize(a) == normalize(b) }

// Returns none for zero.
fn normalize(written: Str) -> NonZero? {
  (mantissa, power) = written.trim_prefix("-").cut_in(exponent_marks)
  (whole, fraction) = mantissa.cut('.')
  all_digits = whole + (fraction else "")
  significant = all_digits.trim_start_chars("0")
  if significant.is_empty() { return none }

  leading_zeros = all_digits.size - significant.size
  exponent = big.Integer.parse_decimal(power else "0", max_digits: written.size)
    else panic("a JSON number's exponent is an integer")
  NonZero {
    is_negative: written.starts_with("-"),
    digits: significant.trim_end_chars("0"),
    exponent: exponent.add_int(whole.size - leading_zeros),
  }
}

const exponent_marks = ascii_set("eE")
