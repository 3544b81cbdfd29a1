// Values whose components depend on each other. These tests see only what a user would.
import keyframes { Interpolation, Marks, Table, Value, lerp }
import vectors { vec2, vec3, vec4 }
import ./helpers { spaced }
import /demo/readme_types { Band }

fn band(low: F64, high: F64) -> Band { Band { low, high } }

const peak: List<Band> = [band(10.0, 12.0), band(30.0, 32.0), band(10.0, 12.0)]

test "a cubic can move a band further from its blend than its own width" {
  expect spaced(peak, 10.0).at(each(5.0, 15.0), :cubic) == band(22.5, 24.5)
  expect spaced(peak, 10.0).at(5.0, :linear) == band(20.0, 22.0)

  pairs = spaced(peak.map(first => [first, band(first.low + 100.0, first.high + 100.0)]), 10.0)
  expect pairs.at(5.0, :cubic) == [band(22.5, 24.5), band(122.5, 124.5)]
}

test "a band stops at a floor or a ceiling" {
  interpolation = each(Interpolation.linear, Interpolation.cubic)
  var curve = spaced(peak, 10.0)
  curve.set_limits(floor: band(0.0, 2.0))
  expect curve.at(each(-10.0, 30.0), interpolation) == band(0.0, 2.0)
  above = curve.at(24.0, interpolation)
  expect above.low.is_near(2.0, 1e-12) and above.high.is_near(4.0, 1e-12)

  _ = curve.remove(20.0)
  curve.set_limits(ceiling: band(38.0, 40.0))
  expect curve.at(20.0, interpolation) == band(38.0, 40.0)
}

// Eight bands have as many components as the quick check after a stop covers, and nine have more.
test "one band of a long array can stop at a higher floor than the rest" {
  expect_last_stops_alone<8>()
  expect_last_stops_alone<9>()
}

fn expect_last_stops_alone<n>() {
  require n > 0

  var floor = [band(0.0, 2.0); n], between = [band(20.0, 22.0); n]
  floor[n - 1] = band(25.0, 26.0)
  between[n - 1] = band(25.0, 26.0)
  var curve = spaced([[band(10.0, 12.0); n], [band(30.0, 32.0); n]], 10.0)
  curve.set_limits(floor)
  expect curve.at(5.0, :linear) == between
  expect curve.at(-10.0, :linear) == floor
}

// A band with a label, whose blend is 50 too high.
data Forecast { low: F64, high: F64, label: Text }

Forecast is Value {
  component_count = 2
  has_tied_components = true

  fn blend(self, to: Forecast, fraction: F64) -> Forecast {
    low = lerp(@low, to.low, fraction) + 50.0
    Forecast { ..self, low, high: lerp(@high, to.high, fraction) + 50.0 }
  }

  fn component(self, index: Int) -> F64 { [@low, @high][index] }

  fn with_tied_components(self, numbers: [F64]) -> Forecast? {
    if numbers[0] > numbers[1] { return none }
    Forecast { ..self, low: numbers[0], high: numbers[1] }
  }
}

test "tied components are pulled into range together, and the label stays" {
  cold = Forecast { low: 10.0, high: 12.0, label: "cold" }
  curve = spaced([cold, Forecast { low: 30.0, high: 32.0, label: "warm" }], 10.0)
  expect curve.at(5.0, :linear) == Forecast { low: 30.0, high: 32.0, label: "cold" }
  expect curve.at(5.0, :cubic) == Forecast { low: 20.0, high: 22.0, label: "cold" }
}

// Each number stops at the other when it's set, and the type doesn't tell the table so.
data Sticky { low: F64, high: F64 }

Sticky is Value {
  component_count = 2

  fn blend(self, to: Sticky, fraction: F64) -> Sticky {
    Sticky { low: lerp(@low, to.low, fraction), high: lerp(@high, to.high, fraction) }
  }

  fn component(self, index: Int) -> F64 { [@low, @high][index] }

  fn set_component(edit self, index: Int, number: F64) {
    if index == 0 { @low = min(number, @high) } else { @high = max(number, @low) }
  }
}

fn sticky(like: Band) -> Sticky { Sticky { low: like.low, high: like.high } }

test "a cubic leaves a band's low behind if the band doesn't say that it's tied" {
  expect spaced(peak.map(sticky), 10.0).at(5.0, :cubic) == Sticky { low: 22.0, high: 24.5 }
}

test "a band that can't be brought up to the floor one number at a time is refused" {
  var curve = spaced(peak.map(sticky), 10.0)
  curve.set_limits(floor: sticky(band(0.0, 2.0)))
  above = curve.at(24.0, :linear)
  expect above.low.is_near(2.0, 1e-12) and above.high.is_near(4.0, 1e-12)
  expect curve.at(30.0, :linear) fails :invalid_value
}

// Setting its start moves its end too, and its blend overshoots.
data Slot { start: F64, end: F64 }

Slot is Value {
  component_count = 2

  fn blend(self, to: Slot, fraction: F64) -> Slot {
    Slot { start: lerp(@start, to.start, 4.0 * fraction), end: lerp(@end, to.end, fraction) }
  }

  fn component(self, index: Int) -> F64 { [@end, @start][index] }

  fn set_component(edit self, index: Int, number: F64) {
    @end = if index == 0 { number } else { @end + number - @start }
    if index == 1 { @start = number }
  }
}

test "pulling one component into range mustn't push another out" {
  curve = spaced([Slot { start: 0.0, end: 10.0 }, Slot { start: 4.0, end: 18.0 }], 10.0)
  expect curve.at(5.0, :linear) == Slot { start: 4.0, end: 10.0 }
  expect curve.at(7.5, :linear) fails :invalid_value
}

// Setting its start moves its end too, and here the start is set first.
data Clip { start: F64, end: F64 }

Clip is Value {
  component_count = 2

  fn blend(self, to: Clip, fraction: F64) -> Clip {
    Clip { start: lerp(@start, to.start, fraction), end: lerp(@end, to.end, fraction) }
  }

  fn component(self, index: Int) -> F64 { [@start, @end][index] }

  fn set_component(edit self, index: Int, number: F64) {
    @end = if index == 1 { number } else { @end + number - @start }
    if index == 0 { @start = number }
  }
}

test "stopping one component at a limit mustn't push a later one out of range, or to infinity" {
  var curve = spaced([Clip { start: 0.0, end: 10.0 }, Clip { start: 10.0, end: 12.0 }], 10.0)
  curve.set_limits(floor: Clip { start: 8.0, end: 0.0 })
  expect curve.at(1.0, :linear) == Clip { start: 8.0, end: 12.0 }

  var huge = spaced([Clip { start: 0.0, end: 1e308 }], 10.0)
  huge.set_limits(floor: Clip { start: 1e308, end: 0.0 })
  expect huge.at(1.0, :linear) fails :invalid_value
}

test "every band of a long array has to reach the floor" {
  var floor = [sticky(band(0.0, 2.0)); 12]
  var curve = spaced([floor], 10.0)
  at = each(0..12)
  floor[at] = sticky(band(1.0, 5.0))
  curve.set_limits(floor)
  expect curve.at(1.0, :linear) == floor

  floor[at] = sticky(band(3.0, 5.0))
  curve.set_limits(floor)
  expect curve.at(1.0, :linear) fails :invalid_value
}

// A band that can stand in for a float in a vector. It has no `set_component`, so a call panics.
data Interval { low: F64, high: F64 }
Interval is vector (low as real)

fn Interval.times(self, _other: Interval) -> Interval { panic("a table doesn't multiply") }
fn Interval.over(self, _other: Interval) -> Interval { panic("a table doesn't divide") }
fn Interval.conj(self) -> Interval { self }
fn Interval.sqrt(self) -> Interval { panic("a table takes no roots") }

Interval is Value {
  component_count = 2
  has_tied_components = true

  fn blend(self, to: Interval, fraction: F64) -> Interval {
    Interval { low: lerp(@low, to.low, fraction), high: lerp(@high, to.high, fraction) }
  }

  fn is_valid_in_table(self) -> Bool { @low <= @high }
  fn component(self, index: Int) -> F64 { [@low, @high][index] }

  fn with_tied_components(self, numbers: [F64]) -> Interval? {
    if numbers[0] <= numbers[1] { Interval { low: numbers[0], high: numbers[1] } } else { none }
  }
}

fn interval(like: Band) -> Interval { Interval { low: like.low, high: like.high } }

test "a read fails where a band's numbers cross, and doesn't crash" {
  // The low sets off at once, while the high is still at rest in its trough.
  crossing = spaced([band(0.0, 50.0), band(10.0, 10.0), band(20.0, 20.0)], 10.0)
  expect crossing.at(12.0, :cubic) fails :invalid_value

  // Here it's the blend that finds out, and it has only one way to fail.
  narrowing = [band(0.0, 20.0), band(8.0, 12.0)]
  expect spaced(narrowing, 10.0).at(20.0, :linear) fails :overflow
  expect spaced(narrowing.map(interval), 10.0).at(20.0, :cubic) fails :invalid_value
}

// The numbers of four bands, each in either order.
type Row = [(i8, i8); 4]

data Drawn { keys: List<(Row, Marks)>, floor: Row?, ceiling: Row? }

fn Drawn.curve_of<V: Value>(self, make: fn([Band]) -> V) -> Table<F64, V> {
  var curve = Table<F64, V>.new(before: :extend, after: :extend)
  for i, key in @keys { curve.add(10.0 * F64(i), make(bands(key.0)), key.1) }

  // A ceiling that's below the floor is refused, which leaves just the floor.
  curve.set_limits(@floor.map(row => make(bands(row))))
  ceiling = @ceiling.map(row => make(bands(row)))
  curve.set_limits(curve.floor(), ceiling) catch :floor_above_ceiling {}
  curve
}

fn bands(row: Row) -> List<Band> { row.map(((a, b)) => band(F64(min(a, b)), F64(max(a, b)))) }

fn plain(like: Band) -> [F64; 2] { [like.low, like.high] }

fn numbers_of<V: Value>(value: V) -> List<F64> {
  List.filled_by(V.component_count, index => value.component(index))
}

fn expect_alike<V: Value, W: Value>(tied: Table<F64, V>, free: Table<F64, W>, how: Interpolation) {
  if tied.keys.is_empty() { return }
  var unlimited = copy free
  unlimited.set_limits()
  for place in -8..10 * tied.keys.size by 4 {
    if numbers_of(unlimited.at(F64(place), how)).chunks(2).all(pair => pair[0] <= pair[1]) {
      expect numbers_of(tied.at(F64(place), how)) == numbers_of(free.at(F64(place), how))
    } else {
      expect tied.at(F64(place), how) fails :invalid_value | :overflow
    }
  }
}

test "tied numbers read as free ones do unless they cross, alone or in any container" (
  drawn: Drawn,
  how: Interpolation,
) {
  expect_alike(drawn.curve_of(b => b[0]), drawn.curve_of(b => plain(b[0])), how)

  twos = drawn.curve_of(b => [plain(b[0]), plain(b[1])])
  expect_alike(drawn.curve_of(b => vec2(interval(b[0]), interval(b[1]))), twos, how)

  threes = drawn.curve_of(b => [plain(b[0]), plain(b[1]), plain(b[2])])
  vec3s = drawn.curve_of(b => vec3(interval(b[0]), interval(b[1]), interval(b[2])))
  expect_alike(vec3s, threes, how)

  fours = drawn.curve_of(b => [plain(b[0]), plain(b[1]), plain(b[2]), plain(b[3])])
  vec4s = drawn.curve_of(b => vec4(interval(b[0]), interval(b[1]), interval(b[2]), interval(b[3])))
  expect_alike(vec4s, fours, how)
  expect_alike(drawn.curve_of(b => [[b[0], b[1]], [b[2], b[3]]]), fours, how)
}

test "a band that doesn't say it's tied is never out of range, or beyond a limit that applies" (
  drawn: Drawn,
  how: Interpolation,
) {
  if drawn.keys.is_empty() { return }
  curve = drawn.curve_of(b => sticky(b[0]))
  free = drawn.curve_of(b => plain(b[0]))
  for place in -8..10 * drawn.keys.size by 4 {
    for i, number in numbers_of(curve.at(F64(place), how) catch :invalid_value { continue }) {
      // Keys outside the limits can take it as far beyond one as they take a free number.
      right = free.at(F64(place), how)[i]
      if free.floor() is some(floor) { expect number >= min(floor[i], right) }
      if free.ceiling() is some(ceiling) { expect number <= max(ceiling[i], right) }
      if place >= 0 and free.keys.get(place / 10 + 1) is some(to) {
        from = free.keys[place / 10]
        expect min(from.value[i], to.value[i]) <= number <= max(from.value[i], to.value[i])
      }
    }
  }
}
