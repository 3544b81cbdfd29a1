// The types that README.md shows, for the tests and the proofs to share.
import keyframes { Position, Value }

// A frequency, on a scale where every octave is as long as any other.
pub type Hertz = distinct F64

pub Hertz is Position {
  fn distance_to(self, later: Hertz) -> F64 { F64(later).log2() - F64(self).log2() }
}

// An angle, which turns the short way round.
pub data Phase { degrees: F64 }

pub Phase is Value {
  fn blend(self, to: Phase, fraction: F64) -> Phase {
    turn = (to.degrees - @degrees + 180.0).floor_mod(360.0) - 180.0
    Phase { degrees: (@degrees + turn * fraction).floor_mod(360.0) }
  }

  fn is_valid_in_table(self) -> Bool { @degrees.is_finite() }
}

// It can't hold a low above its high. It has no `set_component`, so a call of that panics.
pub data Band { low: F64, high: F64 } where low <= high

pub Band is Value {
  component_count = 2
  has_tied_components = true

  fn blend(self, to: Band, fraction: F64) -> Band { keyframes.blend_components(self, to, fraction) }
  fn component(self, index: Int) -> F64 { [@low, @high][index] }

  fn with_tied_components(self, numbers: [F64]) -> Band? {
    if numbers[0] <= numbers[1] { Band { low: numbers[0], high: numbers[1] } } else { none }
  }
}
