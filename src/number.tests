test "spelling doesn't matter" {
  expect is_same_value("1.5", each("1.50", "15e-1", "0.015E+2", "0.15e01"))
  expect is_same_value("0", each("-0", "0.00", "0e99999999999999999999"))
  expect is_same_value("-100", "-1e2")
  expect is_same_value("1e99999999999999999999", "10e99999999999999999998")
}

test "any difference in value does" {
  expect not is_same_value("10", each("-10", "1", "100", "10.00000000000000000000000001"))
  expect not is_same_value("0", "1e-999")
  expect not is_same_value("1e999", "2e999")
}

type Small = Int where -3 <= it <= 3
type Hundredths = Int where -120 <= it <= 120
data Spelled { hundredths: Hundredths, power: Small, is_padded: Bool }

fn Spelled.written(self) -> Text {
  sign = if @hundredths < 0 { "-" } else { "" }
  padding = if @is_padded { "00" } else { "" }
  "{sign}{@hundredths.abs() / 100}.{(@hundredths.abs() % 100).zero_pad(2)}{padding}e{@power}"
}

fn Spelled.scaled(self) -> Int { @hundredths * Int(10).pow(@power + 3) }

test "it agrees with integer arithmetic" (a: Spelled, b: Spelled) {
  expect is_same_value(a.written(), b.written()) == (a.scaled() == b.scaled())
  expect is_same_value(a.written(), "{a.scaled()}e-5")
}

test "what isn't a number equals only itself" {
  text = each("", "-", ".", "e1", "1e", "1e+", "1.-0", "1.0.0", "1e0e0", "1 ", "--1")
  expect is_same_value(text, text) and not is_same_value(text, each("0", "1"))
}

test "decimal places are counted after the exponent is applied" {
  expect has_more_places(each("0.125", "0.250", "25e-3", "0.0125E1", "1e-99999999999999999999"), 2)
  expect not has_more_places(each("7", "0.25", "25e-2", "0.125e1", "0.125e99999999999999999999"), 2)
}
