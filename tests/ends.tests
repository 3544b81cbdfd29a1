// A user's own values, beyond a table's ends. These tests see only what a user would.
import keyframes { Interpolation, Table, Value, lerp }
import ./helpers { key, spaced }
import ./types { Bearing, sloppy_curve }

test "a linear curve is extended by the blend, and a cubic's components by a straight line" {
  bearings = spaced([Bearing { degrees: 310.0 }, Bearing { degrees: 350.0 }], 1.0)
  expect bearings.at(2.0, :linear).degrees == 30.0
  expect bearings.at(2.0, :cubic) fails :no_components

  sloppy = sloppy_curve(0.25)
  expect sloppy.at(-2.0, :linear).number == -0.75
  expect sloppy.at(-2.0, :cubic).number == -1.0
}

// Half a turn is as short one way as the other, and the blend takes it backward from either key.
test "a half turn carries on the same way past the last key" {
  bearings = spaced([Bearing { degrees: 0.0 }, Bearing { degrees: 180.0 }], 1.0)
  expect [0.5, 0.75, 1.0, 1.25, 1.5].map(place => bearings.at(place, :linear).degrees)
    == [270.0, 225.0, 180.0, 135.0, 90.0]
}

// A dial that only turns forward, so its way back to a key isn't the way that it came.
data Dial { degrees: F64, label: Text = "" }

Dial is Value {
  fn blend(self, to: Dial, fraction: F64) -> Dial {
    turn = (to.degrees - @degrees).floor_mod(360.0)
    Dial { ..self, degrees: (@degrees + turn * fraction).floor_mod(360.0) }
  }
}

test "a dial keeps its speed past the last key" {
  dials =
    Table.of([key(0.0, Dial { degrees: 0.0 }), key(1.0, Dial { degrees: 40.0 })], after: :extend)
  expect dials.at(1.25, :linear).degrees == 50.0
}

test "both ends carry on along the blend's own path, and keep the rest of the end key" (
  start: u16,
  turn: u16,
  quarters: i8,
) {
  first = Dial { degrees: F64(start % 360), label: "first" }
  last = Dial { degrees: F64((start % 360 + turn % 360) % 360), label: "last" }
  place = F64(quarters) / 4.0
  expected = Dial {
    degrees: (first.degrees + F64(turn % 360) * place).floor_mod(360.0),
    label: if place < 1.0 { "first" } else { "last" },
  }

  dials = spaced([first, last], 1.0)
  pairs = spaced([[first, last], [last, last]], 1.0)
  expect dials.at(place, :linear) == expected
  expect pairs.at(place, :linear) == [expected, last]
}

// It counts the blends that went into it.
data Counted { number: F64, blends: Int = 0 }

Counted is Value {
  component_count = 1

  fn blend(self, to: Counted, fraction: F64) -> Counted {
    Counted {
      number: keyframes.lerp(@number, to.number, fraction),
      blends: @blends + to.blends + 1,
    }
  }

  fn component(self, _index: Int) -> F64 { @number }
  fn set_component(edit self, _index: Int, number: F64) { @number = number }
}

test "a read before the first key takes one blend, as a read between keys does" {
  var curve = Table<F64, Counted>.new(before: :extend)
  curve.add(0.0, Counted { number: 0.0 })
  curve.add(10.0, Counted { number: 5.0 })
  interpolation = each(Interpolation.linear, Interpolation.cubic)
  expect curve.at(-10.0, interpolation) == Counted { number: -5.0, blends: 1 }
  expect curve.at(5.0, interpolation) == Counted { number: 2.5, blends: 1 }
}

// Each key says how to get to the next one.
type Easing = jump | speed_up
data Eased { number: F64, easing: Easing }

Eased is Value {
  fn blend(self, to: Eased, fraction: F64) -> Eased {
    progress = match @easing {
      :jump => if fraction < 1.0 { 0.0 } else { 1.0 }
      :speed_up => fraction * fraction
    }

    Eased { ..self, number: keyframes.lerp(@number, to.number, progress) }
  }
}

test "past the last key, it's still the last segment's easing that counts" {
  easing = each(Easing.all)
  (earlier, number) = each((Easing.jump, 4.0), (Easing.speed_up, 9.0))
  curve = spaced([Eased { number: 0.0, easing: earlier }, Eased { number: 4.0, easing }], 1.0)
  expect curve.at(1.5, :linear) == Eased { number, easing }
}

// The blends from here on are right for their keys, but not for every two values.

// It blends its logarithm, and shows the table `shown` components, which is 0 or 1.
data LogGain<shown> { factor: F64, label: Text }

LogGain<shown> is Value {
  component_count = shown

  fn blend(self, to: LogGain<shown>, fraction: F64) -> LogGain<shown> {
    LogGain { ..self, factor: lerp(@factor.ln(), to.factor.ln(), fraction).exp() }
  }

  fn component(self, _index: Int) -> F64 { @factor }
  fn set_component(edit self, _index: Int, number: F64) { @factor = number }
}

fn fade<shown>(from: F64, to: F64) -> Table<F64, LogGain<shown>> {
  first = LogGain<shown> { factor: from, label: "loud" }
  spaced([first, LogGain<shown> { factor: to, label: "quiet" }], 0.1)
}

fn expect_fades_out<shown>() {
  curve = fade<shown>(1.0, 0.001)
  faint = curve.at(0.2, :linear)
  expect faint.factor.is_near(0.000001, 1e-12) and faint.label == "quiet"
  expect curve.at(11.0, :linear) == LogGain<shown> { factor: 0.0, label: "quiet" }
}

test "a gain that isn't a component fades all the way to 0, and keeps the last key's label" {
  expect_fades_out<0>()
}

test "a gain that's a component fades all the way to 0, and keeps the last key's label" {
  expect_fades_out<1>()
}

// The textbook slerp, which has no case for equal directions.
data Direction { x: F64, y: F64, is_checked: Bool, label: Text = "" }

Direction is Value {
  fn blend(self, to: Direction, fraction: F64) -> Direction {
    angle = (@x * to.x + @y * to.y).acos()
    a = ((1.0 - fraction) * angle).sin()
    b = (fraction * angle).sin()
    Direction { ..self, x: (a * @x + b * to.x) / angle.sin(), y: (a * @y + b * to.y) / angle.sin() }
  }

  fn is_valid_in_table(self) -> Bool { not @is_checked or (@x.is_finite() and @y.is_finite()) }
}

fn Direction.is_near(self, x: F64, y: F64) -> Bool { @x.is_near(x, 1e-12) and @y.is_near(y, 1e-12) }

test "a turntable comes round to its keys' directions again" {
  is_checked = each(false, true)
  first = Direction { x: 1.0, y: 0.0, is_checked }
  last = Direction { x: 0.0, y: 1.0, is_checked }
  curve = spaced([first, last], 24.0)
  expect curve.at(each(-96.0, 96.0), :linear).is_near(1.0, 0.0)
  expect curve.at(48.0, :linear).is_near(-1.0, 0.0)
  expect curve.at(each(120.0, 216.0), :linear).is_near(0.0, 1.0)
  expect spaced([first, last], 0.3).at(0.1 * 3.0, :linear).is_near(0.0, 1.0)
}

test "after the end, any turn carries on as its blend does, beside a component or in an array" (
  start: u16,
  turn: u8,
  is_checked: Bool,
) {
  first = Shot { aim: facing(start, is_checked, "first"), zoom: 1.0 }
  last = Shot { aim: facing(Int(start) + 1 + turn % 179, is_checked, "last"), zoom: 2.0 }
  aims = spaced([first.aim, last.aim], 2.0)
  shots = spaced([[first], [last]], 2.0)
  for frame in 0..=720 {
    place = if frame == 0 { (2.0).nextafter(3.0) } else { 2.0 + F64(frame) }
    own = first.aim.blend(last.aim, place / 2.0)
    for aim in [aims.at(place, :linear), shots.at(place, :cubic)[0].aim] {
      expect aim.is_near(own.x, own.y) and aim.label == "last"
    }
  }
}

fn facing(degrees: Int, is_checked: Bool, label: Str) -> Direction {
  angle = F64(degrees).to_radians()
  Direction { x: angle.cos(), y: angle.sin(), is_checked, label }
}

// The table can see its zoom, but not its aim.
data Shot { aim: Direction, zoom: F64 }

Shot is Value {
  component_count = 1

  fn blend(self, to: Shot, fraction: F64) -> Shot {
    Shot { aim: @aim.blend(to.aim, fraction), zoom: lerp(@zoom, to.zoom, fraction) }
  }

  fn is_valid_in_table(self) -> Bool { @aim.is_valid_in_table() }
  fn component(self, _index: Int) -> F64 { @zoom }
  fn set_component(edit self, _index: Int, number: F64) { @zoom = number }
}

fn expect_own_fade<shown>(to: F64, place: F64) {
  curve = fade<shown>(1.0, to)
  own = curve.keys[0].value.blend(curve.keys[1].value, place / 0.1)
  gain = curve.at(place, :linear)
  expect gain.factor.is_near(own.factor, 1e-12) and gain.label == "quiet"
}

test "after the end, any fade carries on as its blend does" (decades: u8, widths: u16) {
  to = (0.1).pow(F64(decades))
  place = 0.15 + 0.1 * F64(widths)
  expect_own_fade<0>(to, place)
  expect_own_fade<1>(to, place)
}

// Its blend fails unless it's going up, by no more than its reach.
data Ratchet { number: F64, reach: F64, label: Text }

Ratchet is Value {
  fn blend(self, to: Ratchet, fraction: F64) -> Ratchet {
    if not (0.0 <= to.number - @number <= @reach) { fail keyframes.Overflow {} }
    Ratchet { ..self, number: lerp(@number, to.number, fraction) }
  }
}

test "a blend that refuses to go back keeps the label, and one that refuses more keeps its answer" {
  first = Ratchet { number: 0.0, reach: 4.0, label: "first" }
  last = Ratchet { number: 1.0, reach: 4.0, label: "last" }
  expect spaced([first, last], 1.0).at(5.0, :linear) == Ratchet { ..last, number: 5.0 }
  expect spaced([first, last], 1.0).at(6.0, :linear) == Ratchet { ..first, number: 6.0 }
}

// Each key has a rating of its own, which its check holds it to.
data Load { amount: F64, rating: F64 }

Load is Value {
  fn blend(self, to: Load, fraction: F64) -> Load {
    Load { ..self, amount: lerp(@amount, to.amount, fraction) }
  }

  fn is_valid_in_table(self) -> Bool { @amount <= @rating }
}

test "an extended value still has to be valid with the rest of the last key" {
  curve = spaced([Load { amount: 0.0, rating: 100.0 }, Load { amount: 1.0, rating: 4.0 }], 1.0)
  expect curve.at(4.0, :linear) == Load { amount: 4.0, rating: 4.0 }
  expect curve.at(5.0, :linear) fails :invalid_value
}

test "a value that's only invalid on the way back from the last key doesn't fail a read" {
  curve = spaced([Load { amount: 8.0, rating: 8.0 }, Load { amount: 4.0, rating: 4.0 }], 1.0)
  expect curve.at(1.5, :linear) == Load { amount: 2.0, rating: 4.0 }
}

// Its blend takes a shortcut at 1, which brings along the label of `to`.
data Pose { label: Text, number: F64 }

Pose is Value {
  fn blend(self, to: Pose, fraction: F64) -> Pose {
    if fraction == 1.0 { return to }
    Pose { ..self, number: lerp(@number, to.number, fraction) }
  }
}

test "a blend that returns `to` whole at 1 gets the previous key's label after the end" {
  curve = spaced([Pose { label: "walk", number: 0.0 }, Pose { label: "run", number: 10.0 }], 1.0)
  expect curve.at(1.0, :linear) == Pose { label: "run", number: 10.0 }
  expect curve.at(1.5, :linear) == Pose { label: "walk", number: 15.0 }
}
