// The range of a read is only promised if it succeeds, so a table that refused every read would
// meet that claim. These show that linear reads do succeed, and what they blend.

part of proved

// The prover only follows floats that are well under 1e60. Tests cover larger ones.
spec fn is_moderate(number: F64) -> Bool { number.abs() <= 1e50 }

spec fn has_moderate_values<P: Position>(curve: Table<P, F64>, index: Size) -> Bool {
  index + 1 < curve.keys.size
    and is_moderate(curve.keys[index].value)
    and is_moderate(curve.keys[index + 1].value)
}

// A linear read follows the segment that starts at `index` in a straight line.
spec fn is_linear<P: Position, V: Value>(curve: Table<P, V>, index: Size) -> Bool {
  index < curve.keys.size and curve.keys[index].marks.interpolation is none | :linear
}

pub fn read_between_numbers(curve: Table<F64, F64>, index: Size, position: F64) -> F64 {
  spec start = curve.keys[index].position
  spec end = curve.keys[index + 1].position

  proved require is_in_segment(curve, index, position), has_moderate_values(curve, index)
  proved require is_moderate(start), is_moderate(end), is_linear(curve, index)

  claim succeeds

  prove start.distance_to(end).is_finite() and start.distance_to(end) > 0.0
  curve.at(position, :linear)
}

pub fn read_between_durations(curve: Table<Duration, F64>, index: Size, time: Duration) -> F64 {
  proved require is_in_segment(curve, index, time), has_moderate_values(curve, index)
  proved require is_linear(curve, index)

  claim succeeds

  curve.at(time, :linear)
}

pub fn read_between_moments(curve: Table<Moment, F64>, index: Size, time: Moment) -> F64 {
  proved require is_in_segment(curve, index, time), has_moderate_values(curve, index)
  proved require is_linear(curve, index)

  claim succeeds

  curve.at(time, :linear)
}

// The blend is from the earlier key to the later one, by the share of the time that has passed,
// unless a key is eased. Then it's within rounding of the formula for that ease.
pub fn blend_between_durations(curve: Table<Duration, Wild>, index: Size, time: Duration) -> Wild {
  spec earlier = curve.keys[index]
  spec later = curve.keys[index + 1]
  spec passed = F64(time.micros() - earlier.position.micros())
  spec width = F64(later.position.micros() - earlier.position.micros())
  spec share = min(passed / width, 1.0)

  proved require is_in_segment(curve, index, time), is_linear(curve, index)

  claim Wild.blend called
  claim before Wild.blend(from, to, fraction) {
    identical(from, earlier.value)
      and identical(to, later.value)
      and cubic.is_eased_share(fraction, share, earlier.marks.eased, later.marks.eased)
  }

  curve.at(time, :linear)
}

// What's judged is the blend's answer once it's in range. One that isn't finite is an overflow.
pub fn judge_between_durations(curve: Table<Duration, Wild>, index: Size, time: Duration) -> Wild {
  spec from = curve.keys[index].value
  spec to = curve.keys[index + 1].value
  spec nearest = max(min(from.number, to.number), min(from.answer, max(from.number, to.number)))

  proved require is_in_segment(curve, index, time), is_linear(curve, index)
  proved require is_allowed(curve, from.number), is_allowed(curve, to.number)

  claim succeeds or fails :overflow or fails :invalid_value
  claim (fails :overflow) == not from.answer.is_finite()
  claim if from.answer.is_finite() { (fails :invalid_value) == (nearest == from.banned) }
  claim if succeeds { result.number == nearest }

  curve.at(time, :linear)
}
