// Values whose components depend on each other. These tests see only what a user would.
import keyframes { Interpolation, Keyframe, Table, Value, lerp }

fn extending<V: Value>(values: [V]) -> Table<F64, V> {
  keys = List.filled_by(values.size, i => Keyframe { position: 10.0 * F64(i), value: values[i] })
  Table.of(keys, before: :extend, after: :extend)
}

// The README's band, which can't hold a low above its high.
data Band { low: F64, high: F64 } where low <= high

Band is Value {
  component_count = 2
  has_tied_components = true

  fn blend(self, to: Band, fraction: F64) -> Band { keyframes.blend_components(self, to, fraction) }
  fn component(self, index: Int) -> F64 { [@low, @high][index] }

  fn set_component(edit self, index: Int, number: F64) {
    self = if index == 0 { band(number, @high) } else { band(@low, number) }
  }

  fn with_tied_components(self, numbers: [F64]) -> Band? {
    if numbers[0] <= numbers[1] { band(numbers[0], numbers[1]) } else { none }
  }
}

fn band(low: F64, high: F64) -> Band { Band { low, high } }

const peak: List<Band> = [band(10.0, 12.0), band(30.0, 32.0), band(10.0, 12.0)]

test "a cubic can move a band further from its blend than its own width" {
  expect extending(peak).at(each(5.0, 15.0), :cubic) == band(22.5, 24.5)
  expect extending(peak).at(5.0, :linear) == band(20.0, 22.0)

  pairs = extending(peak.map(first => [first, band(first.low + 100.0, first.high + 100.0)]))
  expect pairs.at(5.0, :cubic) == [band(22.5, 24.5), band(122.5, 124.5)]
}

test "a band stops at a floor or a ceiling" {
  interpolation = each(Interpolation.linear, Interpolation.cubic)
  var curve = extending(peak)
  curve.set_limits(floor: band(0.0, 2.0))
  expect curve.at(each(-10.0, 30.0), interpolation) == band(0.0, 2.0)
  above = curve.at(24.0, interpolation)
  expect above.low.is_near(2.0, 1e-12) and above.high.is_near(4.0, 1e-12)

  _ = curve.remove(20.0)
  curve.set_limits(ceiling: band(38.0, 40.0))
  expect curve.at(20.0, interpolation) == band(38.0, 40.0)
}

// Each number stops at the other when it's set, and the type doesn't tell the table so.
data Sticky { low: F64, high: F64 }

Sticky is Value {
  component_count = 2

  fn blend(self, to: Sticky, fraction: F64) -> Sticky {
    Sticky { low: lerp(@low, to.low, fraction), high: lerp(@high, to.high, fraction) }
  }

  fn component(self, index: Int) -> F64 { [@low, @high][index] }

  fn set_component(edit self, index: Int, number: F64) {
    if index == 0 { @low = min(number, @high) } else { @high = max(number, @low) }
  }
}

fn sticky(like: Band) -> Sticky { Sticky { low: like.low, high: like.high } }

test "a band that can't be brought up to the floor one number at a time is refused" {
  var curve = extending(peak.map(sticky))
  curve.set_limits(floor: sticky(band(0.0, 2.0)))
  above = curve.at(24.0, :linear)
  expect above.low.is_near(2.0, 1e-12) and above.high.is_near(4.0, 1e-12)
  expect curve.at(30.0, :linear) fails :invalid_value
}
