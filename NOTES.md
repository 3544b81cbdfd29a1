# Notes

## Open questions
- May a read after the last key, of a user's own type, take a third blend? Rule 11 allows a read 5 ns
  or a tenth more, and a blend often costs more than that. The demo's Camera goes from 36 ns to 47, a
  logarithmic gain from 60 or 72 to 95, and a slerp from 100 to 135. But two blends can't both follow
  an easing that's stored in the previous key and avoid giving a slerp equal values, and the table
  can't see which kind of type it has. So rule 4 wins there.
- May that third blend be given the last two keys in reverse? A blend that panics for that order, as
  one that subtracts unsigned counts would, now panics after the last key. One that fails is fine.
- May an array of a user's own values be slower beyond an end? With eight components, a read there
  takes up to 10 ns more than it did, or 19 if it stops at a limit and is checked for rule 13.

## Rules that must always hold
1. Reading at a key's position gives that key's value, bit for bit, whatever the marks or limits.
2. Between two neighbouring keys, no number or numeric component leaves their range, even by a
   rounding error, and whatever the marks and limits are or the user's blend returns. If the
   user's `set_component` leaves one out of range, the read fails with `:invalid_value`.
3. The same keys, with the same marks and limits, give the same curve, in whatever order they were
   added.
4. Each end follows its own rule. One that refuses never gives a value, and one that extends carries
   on along the blend's own path, even if the blend would come back by another. It holds instead if
   its segment is a step or its key is eased. The limits then apply to what the end gives. Giving
   an extended value the last key's label mustn't lose the blend's answer.
5. A lookup takes logarithmic time.
6. No NaN or infinity gets into a table, or comes out of one, as a numeric component. Nor does a
   value that its type calls invalid, and a blend is never given one. A key's position holds no NaN,
   and its own measure decides the rest: it's valid if its distance to itself is 0. So a plain
   infinity is refused, as 0 is on a logarithmic scale, but one measured by reciprocals is accepted.
7. A key is never lost or overwritten by accident, and a refused edit changes nothing. No
   edit changes an end's rule. Replacing a value keeps the key's marks, and replacing the marks
   keeps its value. Only `set_limits` changes the limits, and it changes nothing else.
8. Between keys, a blend gets a fraction from 0 to 1, whatever the positions' measure says.
9. No value on one side of a cut's jump affects a read on the other side.
10. A step read ignores all marks.
11. A table with no marks gives the answers that it gave before there were marks, bit for bit, if
    it has no limits. One with no limits gives those that it gave before there were limits. After
    the last key, a user's own type may round differently. A read is slower than it was by at most
    5 ns or a tenth, whichever is more, except as the open questions say.
12. A limit is a value that a key could have, and no component of the floor is above the ceiling's.
13. A component that would be below the floor's or above the ceiling's gets that limit's number
    exactly, except where that would break another of these rules. The rest of the value is as it
    would be without limits. If the user's `set_component` leaves a component beyond a limit that
    applies, the read fails with `:invalid_value`.
14. A read that would be within the limits anyway gives the same answer as without them, bit for
    bit. One that fails without limits fails in the same way with them.
15. A program's calls of the table share one copy of its code, so 100 reads build to under 300 KB.
16. Proving a program that uses the standard types warns of no guard in this package.
17. A type that has tied components gets them all at once, alone or in an array or a vector, so it
    never has to hold some new numbers and some old ones.

## Keys outside the limits
Rules 1 and 2 win over the limits, as the owner has confirmed.
- Such a key is accepted, and so are limits that leave a key out. A read at it gives its value.
- Between two keys, a component stops at the limit if that's in their range. If both keys are beyond
  it, the component gets the number of the one that's nearer to the limit.
- Between two keys, a step gives the earlier key's value. Any other answer would be out of range for
  some later key, and rule 9 keeps a cut from looking at it. By rule 10, a step read is the same.
- Beyond an end, the limits always apply, even if the end holds.

## Other rules
- 0.0 and -0.0 are the same position. `set` keeps the position that was there, and changes only the
  value. `set_marks` keeps it too.
- A distance between keys is checked when a read needs it, and not when a key is added. Otherwise,
  whether a key was accepted could depend on the order of adding. Keys that are 0 apart fail only
  the reads between them or extended from them, and not a cubic in the next segment.
- A cubic doesn't measure the segment across a key if that's a step or the key is eased, so a bad
  distance there can't fail it.
- A position that isn't equal to itself, such as a record with a NaN in it, is refused as NaN is.
- If a distance is infinite, `half_distance_to` stands in for it, and is checked in the same way.
- An infinite position can be read, and an end holds or refuses it as usual.
- Even a flat end can't be extended to infinity, which fails with `:invalid_distance`, or by more
  than 1e308 widths of its segment, which fails with `:overflow`. One that holds because of a step or
  an ease can be read at any distance, and needs no components.
- Whole numbers are worked out as F64s. So an exact half may round either way, and near 2^53 an
  answer can be off in its last digit.
- A cubic read calls the blend too, for the rest of the value, and fails if that overflows, even
  where the cubic's own components would fit.
- After the last key, the extended value has to be valid both before and after it's given the rest of
  the last key. If it isn't, the read fails with `:invalid_value`.
- If the blend can't go back from the last key, or on from there, it goes straight from the last key
  to the extended value. If that overflows too, the read gives the extended value as it is, with the
  previous key's label.
- A blend that gives NaN for equal or opposite values, in a type with no check, can still give one
  after the end. That's if the curve comes round to the point that's about 0.0618 of the last segment
  before its end, or to the opposite one, to within about 1e-8 radians for a slerp of F64s.
- Where two neighbouring segments differ in width or height by a factor that an F64 can't hold, the
  cubic's slope between them may be inexact. It still stays in range.
- Just before an eased key, within about 1e-8 of the segment's width, the blend's fraction rounds to
  1. So a blend that holds still until 1 jumps that much early.
- If stopping at a limit makes a value that its type calls invalid, the read fails with
  `:invalid_value`, by rule 6.
- `set_limits` reports an invalid limit before a floor that's above the ceiling.
- A program that takes a key or a table apart, field by field, has to allow for new fields. Other
  programs must compile unchanged.
