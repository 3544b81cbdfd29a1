# Notes

## Open questions
- Does "stays within the range of those neighbours" hold even against the user's own blend
  function? We take it that it does. Whatever a value shows as a numeric component is kept in range,
  and a part that has to swing wider, such as a rotation, must not be shown as one.

## Rules that must always hold
1. Reading at a key's position gives that key's value, bit for bit.
2. Between two neighbouring keys, no number or numeric component leaves their range, even by a
   rounding error.
3. The same keys give the same curve, in whatever order they were added.
4. Each end follows its own rule, and an end that refuses never gives a value.
5. A lookup takes logarithmic time.
6. No NaN or infinity gets into a table, or comes out of one.
7. A key is never lost or overwritten by accident, and a refused edit changes nothing.
