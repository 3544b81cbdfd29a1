// Types of a user's own, which more than one file of tests needs.
import keyframes { Value }
import /demo/readme_types { Phase }

// A compass bearing turns as a Phase does, so it has no range to stay in, and no components. Unlike
// a Phase, it has no check.
pub data Bearing { degrees: F64 }

pub Bearing is Value {
  fn blend(self, to: Bearing, fraction: F64) -> Bearing {
    phase = Phase { degrees: @degrees }.blend(Phase { degrees: to.degrees }, fraction)
    Bearing { degrees: phase.degrees }
  }
}

// This has nothing to do with tables, which mustn't take it for a check.
pub fn Bearing.is_valid(self) -> Bool { @degrees.is_finite() }
