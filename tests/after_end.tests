// Blends that are right for their keys, but not for every two values. These tests see only what a
// user would.
import keyframes { Keyframe, Table, Value, lerp }

fn extending<V: Value>(take first: V, take last: V, width: F64) -> Table<F64, V> {
  keys = [Keyframe { position: 0.0, value: first }, Keyframe { position: width, value: last }]
  Table.of(keys.list(), before: :extend, after: :extend)
}

// It blends its logarithm, and shows the table `shown` components, which is 0 or 1.
data Gain<shown> { factor: F64, label: Text }

Gain<shown> is Value {
  component_count = shown

  fn blend(self, to: Gain<shown>, fraction: F64) -> Gain<shown> {
    Gain { ..self, factor: lerp(@factor.ln(), to.factor.ln(), fraction).exp() }
  }

  fn component(self, _index: Int) -> F64 { @factor }
  fn set_component(edit self, _index: Int, number: F64) { @factor = number }
}

fn fade<shown>(from: F64, to: F64) -> Table<F64, Gain<shown>> {
  first = Gain<shown> { factor: from, label: "loud" }
  extending(first, Gain<shown> { factor: to, label: "quiet" }, 0.1)
}

fn expect_fades_out<shown>() {
  curve = fade<shown>(1.0, 0.001)
  faint = curve.at(0.2, :linear)
  expect faint.factor.is_near(0.000001, 1e-12) and faint.label == "quiet"
  expect curve.at(11.0, :linear) == Gain<shown> { factor: 0.0, label: "quiet" }
}

test "a gain fades all the way to 0, and keeps the last key's label" { expect_fades_out<0>() }
test "it does if it's a component too" { expect_fades_out<1>() }

// The textbook slerp, which has no case for equal directions.
data Direction { x: F64, y: F64, is_checked: Bool, label: Text = "" }

Direction is Value {
  fn blend(self, to: Direction, fraction: F64) -> Direction {
    angle = (@x * to.x + @y * to.y).acos()
    a = ((1.0 - fraction) * angle).sin()
    b = (fraction * angle).sin()
    Direction { ..self, x: (a * @x + b * to.x) / angle.sin(), y: (a * @y + b * to.y) / angle.sin() }
  }

  fn is_valid_in_table(self) -> Bool { not @is_checked or (@x.is_finite() and @y.is_finite()) }
}

fn Direction.is_near(self, x: F64, y: F64) -> Bool { @x.is_near(x, 1e-12) and @y.is_near(y, 1e-12) }

test "a turntable comes round to its keys' directions again" {
  is_checked = each(false, true)
  first = Direction { x: 1.0, y: 0.0, is_checked }
  last = Direction { x: 0.0, y: 1.0, is_checked }
  curve = extending(first, last, 24.0)
  expect curve.at(each(-96.0, 96.0), :linear).is_near(1.0, 0.0)
  expect curve.at(48.0, :linear).is_near(-1.0, 0.0)
  expect curve.at(each(120.0, 216.0), :linear).is_near(0.0, 1.0)
  expect extending(first, last, 0.3).at(0.1 * 3.0, :linear).is_near(0.0, 1.0)
}
