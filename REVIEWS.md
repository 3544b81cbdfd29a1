# Reviews

## 2027-01-06, after limits were added (64865b5)
No bug found.

### What was tried
Each of these was a separate program that added the package, as a user would.
- 300,000 random reads of F64, F32, u8 and SafeInt tables, against a model in exact fractions that
  follows README.md. They mixed marks, ends, limits, keys outside the limits, shuffled adding, and
  positions from subnormal to 1.7e308. All agreed to within rounding.
- 60,000 reads of marked `[F64; 3]` tables. Each had the bits of the same read without limits,
  clamped by hand.
- The most extreme Ints and Durations as positions, values of 300,000 components, and two million
  keys: added in order, reversed, interleaved and all tied. None took long.
- Reads of nine value types with no limits, before and after the ticket. The answers' sums matched,
  and there was no slowdown that stood out from the noise.
- Callers written for the old package: recursive blends, a stored `at`, constants, tables as Map
  keys, tasks and `must not panic`. All still compile. One whose own trait gives `Table` a `floor`
  method doesn't, but any new method's name could clash in that way.
- README's Lamp claim. It's proved for a sound Lamp, and refused for a bad `component` or
  `set_component`.

### For the owner to decide
The first four are as README.md or NOTES.md says, but could hurt a user.
1. **One key outside the limits lets reads out too, with no warning.** The ticket limits "step,
   linear and cubic reads alike". Take keys (0, 120), (10, 50), (20, 120) and (30, 140), a ceiling
   of 100 and ends that hold.
   - A step read at 5 gives 120, though 100 is within both the limits and its keys' range. Limits
     never change a step read from the first key to the last.
   - Linear reads at 19.999, 20, 29.999, 30 and 30.001 give 100, 120, 120, 140 and 100. So a curve
     that had no jumps now has some, and the caller still has to clamp by hand.

   This is the open question in NOTES.md.
2. **A limit can make a good read fail.** A value has two shares, and its check is that they add up
   to at most 100. The keys are (20, 60) at 0 and (5, 85) at 1, and the end extends. A linear read
   at 1.75 gives (-6.25, 103.75). With a floor of (0, 0), it fails with `:invalid_value`.
3. **A type with no components and no check lets NaN in and out.** A key whose angle is NaN is
   accepted, and a linear read beside it gives NaN.
4. **A blend that holds still until 1 jumps early before an eased key.** With keys at 0 s and 1 h,
   a read 10 µs before the second already has its value. One 100 µs before doesn't.
5. **A program with many calls of `at` builds much more slowly since the last commit.** With 20, 50
   and 100 cubic reads of a `Table<F64, [Vec3<F64>; 4]>` in one function, `stet build` takes 4, 18
   and about 60 s. Before limits, each took about a second or less. With 100, the program grows from
   156 KB to 1.5 MB. For plain F64s, 100 reads take 5 s to build, and took 0.4 s. It isn't counted
   as a bug, since few callers will have that many.
6. **Two unproved guards are new with this ticket.** A user's `stet prove` now says that they "could
   panic" (keyframes.stet, lines 502 and 506), and didn't before. No read above made either fail,
   and callers that say `must not panic` still prove.
