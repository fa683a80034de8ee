// Why a pair with slack to spare makes a triangle that has some area.
part of triangle

// By Heron's formula, this is 16 times the square of the area of a triangle with these sides.
spec fn heron(base_squared: F64, a_squared: F64, b_squared: F64) -> F64 {
  excess = a_squared - b_squared + base_squared
  4.0 * a_squared * base_squared - excess * excess
}

proof fn slack_gives_area(base_squared: F64, first: Length, second: Length) {
  require 0.999 <= base_squared <= 1e5
  require F64(max(first, second) - min(first, second)) + 0.009 <= base_squared.sqrt()
  require base_squared.sqrt() <= F64(first + second) - 0.009
  claim base_squared <= 600.0
  claim heron(base_squared, F64(first * first), F64(second * second)) >= 0.02

  spec a = F64(first)
  spec b = F64(second)
  spec span = base_squared.sqrt()
  prove 0.999 <= span <= 24.0
  prove base_squared <= 600.0
  prove (F64(first * first) - a * a).abs() <= 1e-12
  prove (F64(second * second) - b * b).abs() <= 1e-12

  // Heron's formula has four factors. These two are the slacks, and they can't both be small.
  spec outer = a + b - span
  spec inner = span - (a - b).abs()
  prove outer >= 0.0089, inner >= 0.0089, outer + inner >= 1.99
  prove outer * inner >= 0.0088
  spec rest = (a + b + span) * (span + (a - b).abs())
  prove rest >= 2.9
  prove (outer * inner) * rest >= 0.025
  prove (
    heron(base_squared, F64(first * first), F64(second * second)) - (outer * inner) * rest
  ).abs() <= 1e-4
}
