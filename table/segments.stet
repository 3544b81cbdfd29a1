// The stretches of a curve that aren't keys. A segment joins two neighbouring keys, and is numbered
// by the index of the first. A gap is a segment or all that's beyond an end, and is numbered by how
// many keys come before it.

part of keyframes

// The segment that fills a gap, or none if the gap is beyond an end.
inline fn Table.segment_in(self, gap: Size) -> Int? {
  if 0 < gap < @keys.size { gap - 1 } else { none }
}

// How a read follows the segment that starts at this key.
fn Keyframe.interpolation_in(self, requested: Interpolation) -> Interpolation {
  if requested == :step { :step } else { @marks.interpolation else requested }
}

// Whether a segment exists, and isn't a step.
fn Table.has_slope(self, segment: Int, requested: Interpolation) -> Bool {
  0 <= segment < @keys.size - 1 and @keys[segment].interpolation_in(requested) != :step
}

// The width of one segment, divided by that of another.
fn Table.relative_width(self, segment: Int, own: Int) -> F64 {
  require 0 <= segment < @keys.size - 1, 0 <= own < @keys.size - 1

  ratio(
    @keys[segment].position,
    @keys[segment + 1].position,
    @keys[own].position,
    @keys[own + 1].position,
  )
}

fn ratio<P: Position>(start: P, end: P, unit_start: P, unit_end: P) -> F64 {
  distance_ratio(start, end, unit_start, unit_end) else fail ReadError.invalid_distance
}
