// Rounds the figures that the reports give.

// Rounds a figure that isn't negative to six significant digits.
pub fn rounded(figure: F64) -> F64 {
  if figure == 0.0 { return 0.0 }
  places = 5 - (figure.log10().floor().to_int() else panic("a figure is finite"))
  digits = (figure * 10.0.pow(F64(places))).round().to_int() else panic("it has about six digits")

  // Most powers of ten aren't exact in floating point, so dividing by one would add digits.
  F64.from_decimal(digits, -places)
}

expect rounded(0.49999999) == 0.5 and rounded(2.0 / 3.0) == 0.666667 and rounded(0.0) == 0.0
expect rounded(0.000000123456789) == 0.000000123457

// Returns none if there's nothing to divide by.
pub fn ratio(part: F64, whole: F64) -> F64? {
  if whole > 0.0 { rounded(part / whole) } else { none }
}
