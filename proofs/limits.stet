// Proofs about a table's floor and ceiling.

part of proved

// The claims on `Table.at` see a value through `component`. These name the numbers themselves.
pub fn read_percentage(sensor: Table<F64, F64>, reading: F64, interpolation: Interpolation) -> F64 {
  proved require sensor.floor() == 0.0, sensor.ceiling() == 100.0
  proved require every key in sensor.keys { 0.0 <= key.value <= 100.0 }

  claim if succeeds { 0.0 <= result <= 100.0 }

  sensor.at(reading, interpolation)
}

pub fn read_above_ground(
  shot: Table<Duration, Camera>,
  time: Duration,
  interpolation: Interpolation,
) -> Camera {
  proved require shot.floor() is some(floor) and floor.place.y == 0.0
  proved require every key in shot.keys { key.value.place.y >= 0.0 }

  claim if succeeds { result.place.y >= 0.0 }

  shot.at(time, interpolation)
}

type Outcome = value(Wild) | failure(ReadError)

// This makes the same read with limits and without them.
pub fn read_both_ways(
  curve: Table<Unruly, Wild>,
  index: Size,
  position: Unruly,
  interpolation: Interpolation,
) -> (Outcome, Outcome) {
  claim never panics

  // A failure stays the same, and so does an answer that's within the limits.
  claim if result.0 is :failure(_) { identical(result.1, result.0) }
  claim if result.0 is :value(plain) and is_allowed(curve, plain.number) {
    identical(result.1, result.0)
  }

  // Otherwise only the component changes. It gets the limit's number, if that's not out of range.
  claim if result.0 is :value(plain) and is_beyond_an_end(curve, position) {
    has_number(result.1, plain, stopped(curve, plain.number))
  }

  claim if result.0 is :value(plain) and is_in_segment(curve, index, position) {
    from = curve.keys[index]
    to = curve.keys[index + 1]
    number = stopped(curve, plain.number)
    if interpolation == :step or from.marks.interpolation == :step {
      identical(result.1, result.0)
    } else if number < from.value.number and number < to.value.number {
      has_number(result.1, plain, min(from.value.number, to.value.number))
    } else if number > from.value.number and number > to.value.number {
      has_number(result.1, plain, max(from.value.number, to.value.number))
    } else {
      has_number(result.1, plain, number)
    }
  }

  var free = copy curve
  free.set_limits() catch _ { panic("clearing the limits can't fail") }
  unlimited = outcome_of(free, position, interpolation)
  limited = outcome_of(curve, position, interpolation)

  // Only a stop can fail a read that succeeds without limits. Without this step, the claims above
  // need a long search, which doesn't always find their proof.
  prove if unlimited is :value(plain) and limited is :failure(reason) {
    reason == :invalid_value and not is_allowed(curve, plain.number)
  }

  (unlimited, limited)
}

fn outcome_of(
  curve: Table<Unruly, Wild>,
  position: Unruly,
  interpolation: Interpolation,
) -> Outcome {
  :value(curve.at(position, interpolation) catch e { return :failure(e) })
}

// The outcome is `plain` with another number, unless its check refuses that.
spec fn has_number(outcome: Outcome, plain: Wild, number: F64) -> Bool {
  match outcome {
    :value(value) => identical(value, Wild { ..plain, number }) and number != plain.banned
    :failure(reason) => reason == :invalid_value and number == plain.banned
  }
}

spec fn stopped(curve: Table<Unruly, Wild>, number: F64) -> F64 {
  if curve.floor() is some(floor) and number < floor.number { return floor.number }
  if curve.ceiling() is some(ceiling) and number > ceiling.number { return ceiling.number }
  number
}
