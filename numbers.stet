// Arithmetic on single numbers, which works over the whole range of F64.

// The number that's a fraction of the way from one finite number to another. For a fraction from 0
// to 1 it never leaves their range, as the plain formula can when it rounds or overflows. Any other
// fraction continues the line, and gives an infinity if that's too large.
pub fn lerp(from: F64, to: F64, fraction: F64) -> F64 {
  var number = from + (to - from) * fraction
  if not number.is_finite() {
    number = 2.0 * (from / 2.0 + (to / 2.0 - from / 2.0) * fraction)
  }

  if 0.0 <= fraction <= 1.0 { number.clamp(min(from, to), max(from, to)) } else { number }
}
