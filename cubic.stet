// Monotone cubic interpolation, with the slopes of Fritsch and Butland (1984), as in PCHIP.
//
// Everything here is relative to one segment, which is scaled to run from (0, 0) to (1, 1), so that
// a straight line has a slope of 1. That keeps the arithmetic from overflowing for very large or
// very small keys. The cubic never turns back as long as both of its slopes are from 0 to 3.

// The segment across one of a cubic's keys. Its width is divided by the cubic's own.
pub data Neighbour { width: F64, is_linear: Bool }

// The slope at a key where no neighbour has a say. It's at rest if the key is eased. Otherwise the
// key is at an end or beside a cut, and it points straight at the segment's other key.
pub fn lone_slope(is_eased: Bool) -> F64 {
  if is_eased { 0.0 } else { 1.0 }
}

// The slope at a key where a segment meets another. `near` is the number at that key, `far` is at
// the segment's other end, and `outer` is at the other segment's.
pub fn slope(outer: F64, near: F64, far: F64, neighbour: Neighbour) -> F64 {
  claim if neighbour.width >= 0.0 { 0.0 <= result <= 3.0 }

  // Anything but a flat slope would overshoot at a peak, a trough or the edge of a plateau.
  if not (outer < near < far or outer > near > far) { return 0.0 }

  // How many times steeper this segment is than the other. It's NaN only if their widths and their
  // heights both differ by more than an F64 can express, and a flat slope is always safe.
  steepness = rise_ratio(outer, near, far) * neighbour.width
  if steepness.is_nan() { return 0.0 }

  // A line's own slope leaves no corner, but one over 3 would overshoot.
  if neighbour.is_linear {
    return if steepness > 1.0 / 3.0 { 1.0 / steepness } else { 3.0 }
  }

  // A harmonic mean of the two segments' slopes, in which the narrower one counts for more.
  share = 1.0 / (1.0 + neighbour.width)
  3.0 / ((2.0 - share) + (1.0 + share) * steepness)
}

// How much of its rise a segment has made, at a fraction of its width.
pub fn progress(fraction: F64, start_slope: F64, finish_slope: F64) -> F64 {
  claim if 0.0 <= fraction <= 1.0 and 0.0 <= start_slope <= 3.0 and 0.0 <= finish_slope <= 3.0 {
    0.0 <= result <= 1.0
  }

  rest = 1.0 - fraction
  bend = (start_slope - 1.0) * rest - (finish_slope - 1.0) * fraction

  // Only rounding can take this past 0 or 1.
  (fraction + fraction * rest * bend).clamp(0.0, 1.0)
}

// The fraction that a blend is given, at a fraction of a segment's width. It follows the cubic that
// is at rest at an eased end, and as steep as a straight line at any other.
pub fn ease(fraction: F64, eases_start: Bool, eases_finish: Bool) -> F64 {
  claim if 0.0 <= fraction <= 1.0 {
    0.0 <= result <= 1.0 and is_eased_share(result, fraction, eases_start, eases_finish)
  }

  if not (eases_start or eases_finish) { return fraction }
  progress(fraction, lone_slope(eases_start), lone_slope(eases_finish))
}

pub spec fn is_eased_share(fraction: F64, t: F64, eases_earlier: Bool, eases_later: Bool) -> Bool {
  match (eases_earlier, eases_later) {
    (false, false) => fraction == t
    (true, false) => (fraction - (2.0 * t * t - t * t * t)).abs() <= 1e-12
    (false, true) => (fraction - (t + t * t - t * t * t)).abs() <= 1e-12
    (true, true) => (fraction - (3.0 * t * t - 2.0 * t * t * t)).abs() <= 1e-12
  }
}

fn rise_ratio(outer: F64, near: F64, far: F64) -> F64 {
  rise = far - near
  outer_rise = near - outer
  if rise.is_finite() and outer_rise.is_finite() { return rise / outer_rise }
  (far / 2.0 - near / 2.0) / (near / 2.0 - outer / 2.0)
}
