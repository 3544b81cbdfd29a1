// Proofs about tables of a user's own types.

part of proved

// A position that's ordered by one field and then by another, which can be NaN.
pub data Timecode { shot: i16, seconds: F64 }
Timecode is Ordered

Timecode is Position {
  fn distance_to(self, later: Timecode) -> F64 {
    (F64(later.shot) - F64(@shot)) * 60.0 + (later.seconds - @seconds)
  }
}

// Every claim on `Table` is proved for each of these pairs.
pub fn use_own_types(
  time: Duration,
  view: Camera,
  pitch: Hertz,
  phase: Phase,
  timecode: Timecode,
  unruly: Unruly,
  wild: Wild,
) {
  use_in_every_way(time, view)
  use_in_every_way(pitch, phase)
  use_in_every_way(timecode, 0.0)
  use_in_every_way(unruly, wild)
}

// This names the angles themselves, so it would catch an array's check that left one out.
pub fn first_key_of_angles(grid: [[Phase; 2]; 2]) -> Table<Int, [[Phase; 2]; 2]> {
  claim succeeds == every row in grid {
    every angle in row { angle.degrees.is_finite() }
  }

  var curve = Table<Int, [[Phase; 2]; 2]>.new()
  curve.add(0, grid)
  curve
}

// This names the camera's fields, so it would catch a `component` that left one out.
pub fn read_camera(
  shot: Table<Duration, Camera>,
  index: Size,
  time: Duration,
  interpolation: Interpolation,
) -> Camera {
  proved require is_in_segment(shot, index, time)

  spec from = shot.keys[index].value
  spec to = shot.keys[index + 1].value

  claim if succeeds {
    in_range(result.place.x, from.place.x, to.place.x)
      and in_range(result.place.y, from.place.y, to.place.y)
      and in_range(result.place.z, from.place.z, to.place.z)
      and in_range(result.zoom, from.zoom, to.zoom)
  }

  claim never panics

  shot.at(time, interpolation)
}

// Whatever the measure says, a blend gets a finite fraction. That's at most 0 before the start,
// from 0 to 1 between keys, and at least 1 after the end, unless it's going back from the last key.
pub fn read_by_any_measure(
  curve: Table<Unruly, Wild>,
  position: Unruly,
  interpolation: Interpolation,
) -> Wild {
  claim before Wild.blend(from, to, fraction) {
    if is_inside(curve, position) {
      0.0 <= fraction <= 1.0
    } else if position < curve.keys[0].position {
      fraction <= 0.0 and fraction.is_finite()
    } else {
      (fraction >= 1.0 and fraction.is_finite())
        or (0.0 < fraction < 0.1
          and identical(from, curve.keys[curve.keys.size - 1].value)
          and identical(to, curve.keys[curve.keys.size - 2].value))
    }
  }

  claim never panics

  curve.at(position, interpolation)
}

// A blend needn't retrace its path when its keys are swapped. So to extend a curve, it has to be
// given the two keys at that end in the same order as it is between them.
pub fn extend_in_order(
  curve: Table<Unruly, Wild>,
  position: Unruly,
  interpolation: Interpolation,
) -> Wild {
  spec keys = curve.keys
  spec last = keys.size - 1

  proved require keys.size >= 2, interpolation != :step

  claim if succeeds and curve.before == :extend and position < keys[0].position {
    keys[0].marks.eased
      or keys[0].marks.interpolation == :step
      or Wild.blend(keys[0].value, keys[1].value, _) called
  }

  claim if succeeds and curve.after == :extend and position > keys[last].position {
    keys[last].marks.eased
      or keys[last - 1].marks.interpolation == :step
      or Wild.blend(keys[last - 1].value, keys[last].value, _) called
  }

  curve.at(position, interpolation)
}

// The user's code is never given a value that it shouldn't have to handle, and a read is refused as
// invalid exactly when the check has refused its last value. Only after the end can it try another.
pub fn read_by_any_check(
  curve: Table<Unruly, Wild>,
  position: Unruly,
  interpolation: Interpolation,
) -> Wild {
  claim before Wild.blend(from, to, _) { from.number != from.banned and to.number != to.banned }
  claim before Wild.is_valid_in_table(value) { value.number.is_finite() }
  claim (fails :invalid_value) == last Wild.is_valid_in_table returned false
  claim if Wild.is_valid_in_table returned false {
    fails :invalid_value or is_after_end(curve, position)
  }

  curve.at(position, interpolation)
}

// Apart from its search, a read asks the same small amount of the user's code in a table of any
// size.
pub fn read_with_little_work(
  curve: Table<Unruly, Wild>,
  position: Unruly,
  interpolation: Interpolation,
) -> Wild {
  // After the end, one blend extends the curve, two make the run-up, and one more is tried if that
  // fails.
  spec blends = if is_after_end(curve, position) { 4 } else { 1 }
  spec has_limits = curve.limits is not none

  // A cubic takes three ratios of two distances, for its fraction and each neighbour's width.
  claim Unruly.distance_to.calls.size <= 6
  claim Unruly.half_distance_to.calls.size <= 6
  claim Wild.blend.calls.size <= blends
  claim Wild.is_valid_in_table.calls.size <= blends + Int(has_limits)

  // A cubic between keys reads the most components. It reads 4 from the nearest keys. Then it reads
  // the value's and its two keys' three times: to check the range, to pull it in, and to check
  // again.
  claim if not has_limits { Wild.component.calls.size <= 13 }

  // A stop at the ceiling reads 7 more: the value's, the floor's, the ceiling's twice, the two
  // keys' and the value's again. A Wild holds the number that it's given, so it needs no further
  // check. The three places are claimed apart only because that's quicker to prove.
  claim if has_limits and is_before_start(curve, position) { Wild.component.calls.size <= 13 + 7 }
  claim if has_limits and is_after_end(curve, position) { Wild.component.calls.size <= 13 + 7 }
  claim if has_limits and not is_beyond_an_end(curve, position) {
    Wild.component.calls.size <= 13 + 7
  }

  curve.at(position, interpolation)
}
