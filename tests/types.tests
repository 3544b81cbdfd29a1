// Types of a user's own, which more than one file of tests needs.
import keyframes { Position, Table, Value }
import ./helpers { spaced }
import /demo/readme_types { Phase }

// A compass bearing turns as a Phase does, so it has no range to stay in, and no components. Unlike
// a Phase, it has no check.
pub data Bearing { degrees: F64 }

pub Bearing is Value {
  fn blend(self, to: Bearing, fraction: F64) -> Bearing {
    phase = Phase { degrees: @degrees }.blend(Phase { degrees: to.degrees }, fraction)
    Bearing { degrees: phase.degrees }
  }
}

// This has nothing to do with tables, which mustn't take it for a check.
pub fn Bearing.is_valid(self) -> Bool { @degrees.is_finite() }

// It reports whatever distance it holds, which is kept as bits so that a NaN can be compared.
pub data Mismeasured { place: Int, distance: u64 }
pub Mismeasured is Ordered

pub Mismeasured is Position {
  fn distance_to(self, later: Mismeasured) -> F64 {
    if self == later { 0.0 } else { F64.from_bits(@distance) }
  }
}

// Its blend is off by however much the earlier key says.
pub data Sloppy { number: F64, error: F64 = 0.0 }

pub Sloppy is Value {
  component_count = 1

  fn blend(self, to: Sloppy, fraction: F64) -> Sloppy {
    Sloppy { number: keyframes.lerp(@number, to.number, fraction) + @error }
  }

  fn component(self, _index: Int) -> F64 { @number }
  fn set_component(edit self, _index: Int, number: F64) { @number = number }
}

pub fn sloppy_curve(error: F64) -> Table<F64, Sloppy> {
  spaced([Sloppy { number: 1.0, error }, Sloppy { number: 2.0 }], 1.0)
}

// The zoom is its only component, so only its blend moves the pan.
pub data Lens { zoom: F64, pan: F64 }

pub Lens is Value {
  component_count = 1

  fn blend(self, to: Lens, fraction: F64) -> Lens {
    Lens {
      zoom: keyframes.lerp(@zoom, to.zoom, fraction),
      pan: keyframes.lerp(@pan, to.pan, fraction),
    }
  }

  fn component(self, _index: Int) -> F64 { @zoom }
  fn set_component(edit self, _index: Int, number: F64) { @zoom = number }
}
