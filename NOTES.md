# Notes

## Rules that must always hold
1. Reading at a key's position gives that key's value, bit for bit, whatever the marks or limits.
2. Between two neighbouring keys, the blend gets a fraction from 0 to 1, and no numeric component
   leaves their range, even by a rounding error. That holds whatever the marks and limits are, and
   whatever the user's measure and blend return.
3. The same keys, with the same marks and limits, give the same curve, in whatever order they were
   added.
4. Each end follows its own rule. One that refuses never gives a value, and one that extends carries
   on along the blend's own path, even if the blend would come back by another. It holds instead if
   its segment is a step or its key is eased. Giving an extended value the last key's label mustn't
   lose the blend's answer.
5. A lookup takes logarithmic time.
6. Every key's value, every limit and every answer has finite components and passes its type's
   check, and a blend is never given any other value. A key's position holds no NaN, and its own
   measure puts it 0 from itself. No component of the floor is above the ceiling's.
7. A key is never lost or overwritten by accident, and a refused edit changes nothing. No edit
   changes an end's rule. Replacing a value keeps the key's marks, and replacing the marks keeps its
   value. Only `set_limits` changes the limits, and it changes nothing else.
8. No value on one side of a cut's jump affects a read on the other side.
9. A step read ignores all marks.
10. A component that would be below the floor's or above the ceiling's gets that limit's number
    exactly, even beyond an end that holds. Rules 1, 2 and 8 win over this, so between two keys a
    step is never limited. Limits change no other bit of an answer, and a read that fails without
    them fails in the same way with them.
11. If the user's way of setting components leaves one out of its keys' range, or beyond a limit
    that applies, the read fails with `:invalid_value`.
12. A type that has tied components gets them all at once, alone or in an array or a vector, so it
    never has to hold some new numbers and some old ones.
13. A program's calls of the table share one copy of its code, so 100 reads build to under 300 KB.
14. Proving a program that uses the standard types warns of no guard in this package.

## Other rules
- 0.0 and -0.0 are the same position. `set` and `set_marks` keep the one that was there.
- A position that isn't equal to itself, such as a record with a NaN in it, is read as NaN is.
- An infinite position can be read, and an end holds or refuses it as usual.
- A distance between keys is checked when a read needs it, and not when a key is added. Otherwise,
  whether a key was accepted could depend on the order of adding. Keys that are 0 apart fail only
  the reads between them or extended from them, and not a cubic in the next segment.
- A cubic doesn't measure the segment across a key if that's a step or the key is eased, so a bad
  distance there can't fail it.
- If a distance is infinite, `half_distance_to` stands in for it, and is checked in the same way.
- An end whose two keys are equal is still extended, so a read that's too far beyond it fails. One
  that holds because of a step or an ease can be read at any distance, and needs no components.
- Whole numbers are worked out as F64s, so near 2^53 an answer can be off in its last digit.
- A cubic read calls the blend too, for the rest of the value, and fails if that overflows, even
  where the cubic's own components would fit.
- Where two neighbouring segments differ in width or height by a factor that an F64 can't hold, the
  cubic's slope between them may be inexact. It still stays in range.
- Just before an eased key, within about 1e-8 of the segment's width, the blend's fraction rounds to
  1. So a blend that holds still until 1 jumps that much early.
- After the last key, the extended value has to be valid both before and after it's given the rest of
  the last key. If it isn't, the read fails with `:invalid_value`.
- After the last key, the table starts from that key itself if the blend can't go back from it, or
  on from there. If that overflows too, the read gives the extended value as it is, with the
  previous key's label.
- A blend that gives NaN for equal or opposite values, in a type with no check, can still give one
  after the end. That's if the curve comes round to the point that's about 0.0618 of the last segment
  before its end, or to the opposite one, to within about 1e-8 radians for a slerp of F64s.
- A program that takes a key or a table apart, field by field, has to allow for new fields. No
  change to the package may stop any other program from compiling.
