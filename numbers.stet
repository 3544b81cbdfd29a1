// Arithmetic on single numbers, which works over the whole range of F64.

// The number that's a fraction of the way from one number to another. At 1 it's exactly `to`, even
// if that's infinite, which a fade to 0 relies on. At any other fraction, both have to be finite.
// From 0 to 1 it never leaves their range, as the plain formula can when it rounds or overflows.
// Beyond that it continues the line, and gives an infinity if that's too large.
pub fn lerp(from: F64, to: F64, fraction: F64) -> F64 {
  claim if from.abs() <= 1e50 and to.abs() <= 1e50 and 0.0 <= fraction <= 1.0 {
    min(from, to) <= result <= max(from, to)
  }

  // From 1 on, it's measured from `to`, whose digits a much larger `from` would swamp.
  (base, share) = if fraction < 1.0 { (from, fraction) } else { (to, fraction - 1.0) }
  var number = base + (to - from) * share
  if not number.is_finite() {
    // It arrives even at an infinity, such as the logarithm of 0.
    if fraction == 1.0 { return to }
    number = 2.0 * (base / 2.0 + (to / 2.0 - from / 2.0) * share)
  }

  // Only rounding can take it out of range, and at 1 there's none.
  if 0.0 <= fraction < 1.0 { number.clamp(lower(from, to), higher(from, to)) } else { number }
}

// These are quicker than `min` and `max`, which also look for NaN and order zeros.
fn lower(a: F64, b: F64) -> F64 {
  if a < b { a } else { b }
}

fn higher(a: F64, b: F64) -> F64 {
  if a > b { a } else { b }
}

// Whether a number is between two finite bounds, in either order.
pub fn is_in_range(number: F64, a: F64, b: F64) -> Bool { lower(a, b) <= number <= higher(a, b) }

// The nearer of two bounds, in either order, if a number is outside them.
pub fn passed_bound(number: F64, a: F64, b: F64) -> F64? {
  claim if result is some(bound) { identical(bound, a) or identical(bound, b) }

  (low, high) = (min(a, b), max(a, b))
  if number < low { low } else if number > high { high } else { none }
}

// The nearest whole number, with a half going away from zero, or none if that isn't a SafeInt. This
// is what `round` gives, but the prover can't show that `round` leaves a large whole number alone.
pub fn nearest_whole(number: F64) -> SafeInt? {
  claim every whole: SafeInt {
    if number == F64(whole) { result == whole }
  }

  truncated = try number.to_int(-(1 << 53), 1 << 53)
  rest = number - F64(truncated)
  SafeInt.of(truncated + if rest >= 0.5 { 1 } else if rest <= -0.5 { -1 } else { 0 })
}
