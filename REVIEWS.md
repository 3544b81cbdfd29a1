# Reviews

## 2027-01-06, after limits were added (64865b5)
No bug found.

### What was tried
Each of these was a separate program that added the package, as a user would.
- 300,000 random reads of F64, F32, u8 and SafeInt tables, against a model in exact fractions that
  follows README.md. They mixed marks, ends, limits, keys outside the limits, shuffled adding, and
  positions from subnormal to 1.7e308. All agreed to within rounding.
- 60,000 reads of marked `[F64; 3]` tables. Each had the bits of the same read without limits,
  clamped by hand.
- The most extreme Ints and Durations as positions, values of 300,000 components, and two million
  keys: added in order, reversed, interleaved and all tied. None took long.
- Reads of nine value types with no limits, before and after the ticket. The answers' sums matched,
  and there was no slowdown that stood out from the noise.
- Callers written for the old package: recursive blends, a stored `at`, constants, tables as Map
  keys, tasks and `must not panic`. All still compile. One whose own trait gives `Table` a `floor`
  method doesn't, but any new method's name could clash in that way.
- README's Lamp claim. It's proved for a sound Lamp, and refused for a bad `component` or
  `set_component`.

### For the owner to decide
The first four are as README.md or NOTES.md says, but could hurt a user.
1. **One key outside the limits lets reads out too, with no warning.** The ticket limits "step,
   linear and cubic reads alike". Take keys (0, 120), (10, 50), (20, 120) and (30, 140), a ceiling
   of 100 and ends that hold.
   - A step read at 5 gives 120, though 100 is within both the limits and its keys' range. Limits
     never change a step read from the first key to the last.
   - Linear reads at 19.999, 20, 29.999, 30 and 30.001 give 100, 120, 120, 140 and 100. So a curve
     that had no jumps now has some, and the caller still has to clamp by hand.

   This is the open question in NOTES.md.
2. **A limit can make a good read fail.** A value has two shares, and its check is that they add up
   to at most 100. The keys are (20, 60) at 0 and (5, 85) at 1, and the end extends. A linear read
   at 1.75 gives (-6.25, 103.75). With a floor of (0, 0), it fails with `:invalid_value`.
3. **A type with no components and no check lets NaN in and out.** A key whose angle is NaN is
   accepted, and a linear read beside it gives NaN.
4. **A blend that holds still until 1 jumps early before an eased key.** With keys at 0 s and 1 h,
   a read 10 µs before the second already has its value. One 100 µs before doesn't.
5. **A program with many calls of `at` builds much more slowly since the last commit.** With 20, 50
   and 100 cubic reads of a `Table<F64, [Vec3<F64>; 4]>` in one function, `stet build` takes 4, 18
   and about 60 s. Before limits, each took about a second or less. With 100, the program grows from
   156 KB to 1.5 MB. For plain F64s, 100 reads take 5 s to build, and took 0.4 s. It isn't counted
   as a bug, since few callers will have that many.
6. **Two unproved guards are new with this ticket.** A user's `stet prove` now says that they "could
   panic" (keyframes.stet, lines 502 and 506), and didn't before. No read above made either fail,
   and callers that say `must not panic` still prove.

## 2027-01-06, a second look at the same code (4d2e646)
No bug found.

### What was tried
The first review tried mostly the standard types, natively. This one tried users' own types, runs of
edits and other targets, from programs that added the package.
- 10,000 runs of 25 random edits, with many ties and refusals, against a Map. The value had a
  number, an angle and a label. The keys always matched.
- Three million reads of those tables, each repeated in copies with Duration, Moment and F32
  positions, and with F64, `Vec4<F64>` and `Vec2<F32>` values, some scaled or negated. All agreed
  exactly, once rounded to the type, and each label was the right key's.
- Optimized and development builds gave the same bits for those reads, as JavaScript and Wasm did
  for the first 90,000. The package's 132 tests pass as JavaScript and as Wasm.
- Calls that might copy a whole table, such as `t.set(t.keys[i].position, t.at(…))`, and reads
  through a field, a Map or a Frozen. With a million keys that hold Texts, each took a few µs or less.
- Empty and nested arrays, and arrays of Bool and Text, with limits and ends that extend.
- Getting round the table's rules by editing `keys` or `limits`, by JSON, or with Int or a ranged
  number as the value. None compiles. Keys saved as JSON make the same table again.
- README's four programs and the demo. They print what they should, and a user's release passes.

### For the owner to decide
Each needs a type of the user's own. The first three aren't counted as bugs, since the type falls
short of what README.md asks, but in a way that's easy to miss.
1. **A value whose `where` ties two components together can panic, or give a wrong answer with no
   warning.** Take `data Band { low: F64, high: F64 } where low <= high`, with both as components
   and a blend that calls `lerp` on each. The keys are (10, 12) at 0, (30, 32) at 10 and (10, 12)
   at 20.
   - A cubic read at 5 should be (22.5, 24.5), which is a valid Band. It panics in Band's
     `set_component`, with "not a valid Band".
   - If `set_component` instead stops at the other field, taking README's "nearest number that it
     can hold" that way, the read gives (22, 24.5). With a floor of (0, 2) and an end that extends,
     a linear read at 30 then gives (-8, 2), which is below the floor.

   With the rule in `is_valid_in_table` and no `where`, both reads are right. README.md doesn't warn
   of this.
2. **After the last key, a blend that's right for its keys can still fail or give NaN.** README.md
   says that the table blends once more there, but not that this can lose a good answer.
   - A gain blends as `lerp(a.ln(), b.ln(), fraction).exp()`, and fades from 1 at 0 to 0.001 at 0.1.
     At 11 its blend gives 0. A linear read there fails with `:overflow`, "too large for its type",
     or gives NaN if the type has no component or check. The mirror image, before the start, gives 0.
   - A direction has the textbook slerp, with no case for equal directions and no check. The keys are
     (1, 0) at 0 and (0, 1) at 0.3. Linear reads at `0.1 * 3.0` and at 1.5 give NaN, for (0, 1).
     Their mirror images are right.
3. **A label can go back to the previous key's after the end.** A blend keeps its first value's
   label, but begins with the shortcut `if fraction == 1.0 { return to }`. With "walk" at 0 and "run"
   at 1, and an end that extends, a linear read at 1.5 says "walk".
4. **An infinite position can be a key.** With a measure of `1 / self - 1 / later`, as for a lens's
   focus, keys (1, 0) and (infinity, 10) are accepted, and a linear read at 2 gives 5. That's useful,
   and follows NOTES.md's "valid if its distance to itself is 0". But its rule 6 and README.md both
   say that an infinity is refused.
