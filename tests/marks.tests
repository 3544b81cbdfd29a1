// Keys that have their own interpolation, or are eased. These tests see only what a user would.
import keyframes { KeyError, Keyframe, MarkError, Marks, Table }

const step = Marks { interpolation: :step }
const eased = Marks { eased: true }

fn key(position: F64, value: F64, marks: Marks = Marks {}) -> Keyframe<F64, F64> {
  Keyframe { position, value, marks }
}

test "marks can be read back from the keys, and make the same table again" {
  var curve = Table.of([key(10.0, 1.0, step), key(0.0, 0.0)])
  curve.add(5.0, 2.0, eased)
  curve.add(20.0, 3.0)
  expect curve.keys.map(k => k.marks) == [Marks {}, eased, step, Marks {}]
  expect Table.of(curve.keys).keys == curve.keys
}

test "set_marks replaces both marks, and keeps the key's position and value bit for bit" {
  var curve = Table.of([key(-0.0, -0.0, step)])
  curve.set_marks(0.0, eased)
  expect curve.keys.map(k => (k.position.bits(), k.value.bits(), k.marks))
    == [((-0.0).bits(), (-0.0).bits(), eased)]
}

test "only a key can be marked, and a refusal says so" {
  var curve = Table.of([key(0.0, 1.0, step), key(2.0, 1.0)][..each(0, 2)])
  before = curve.keys
  nowhere = each(-1.0, 1.0, 3.0, F64.nan(), F64.infinity(), -F64.infinity())
  expect curve.set_marks(nowhere, eased) fails :no_key
  expect curve.keys == before
  expect "{MarkError.no_key}" == "there's no key at that position"
}

// This is how a program from before there were marks could handle a refusal.
fn refusal_of(position: F64) -> Str {
  var curve = Table.of([Keyframe { position: 0.0, value: 0.0 }])
  curve.add(position, 0.0) catch e {
    return match e {
      KeyError.invalid_position | :invalid_value => "invalid"
      :duplicate_position => "duplicate"
    }
  }

  "none"
}

expect refusal_of(0.0) == "duplicate"
