// Why an edit or a read is refused.

part of keyframes

// Why a key was refused.
pub type KeyError = invalid_position | invalid_value | duplicate_position

KeyError is Shown {
  fn text(self) -> LogLine {
    match self {
      :invalid_position => "a key's position must be finite and measurable"
      :invalid_value => "a key's value must be finite and valid"
      :duplicate_position => "two keys can't have the same position"
    }
  }
}

// Why marks were refused. A new case of KeyError would break callers that match all of its cases.
pub type MarkError = | no_key

MarkError is Shown {
  fn text(self) -> LogLine { "there's no key at that position" }
}

// Why limits were refused.
pub type LimitError = invalid_limit | floor_above_ceiling

LimitError is Shown {
  fn text(self) -> LogLine {
    match self {
      :invalid_limit => "a limit must be finite and valid, as a key's value must"
      :floor_above_ceiling => "a component of the floor is above the ceiling's"
    }
  }
}

// Why a table has no value to give.
pub type ReadError =
  | empty
  | invalid_position
  | before_start
  | after_end
  | no_components
  | invalid_distance
  | overflow
  | invalid_value

ReadError is Shown {
  fn text(self) -> LogLine {
    match self {
      :empty => "the table has no keys"
      :invalid_position => "the position isn't a number"
      :before_start => "the position is before the first key"
      :after_end => "the position is after the last key"
      :no_components => "cubic interpolation needs values that have numeric components"
      :invalid_distance => "a distance is negative or not finite, or is 0 between two keys"
      :overflow => "the value is too large for its type"
      :invalid_value => "the blended value isn't valid"
    }
  }
}
