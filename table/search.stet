// Finding a position among the keys.

part of keyframes

// How many keys come before a position, which is the index that a key there has or would have. The
// binary search is written out, since a proof can't count the steps of `partition_point`.
fn Table.count_before(self, position: P) -> Size {
  claim result <= @keys.size
  claim result == 0 or @keys[result - 1].position < position or position != position
  claim result == @keys.size or not (@keys[result].position < position)
  claim is_before.calls.size == search_steps(@keys.size)

  if @keys.is_empty() { return 0 }

  // The answer is from `start` to `start + size`.
  var start = 0, size = @keys.size
  while size > 1 {
    invariant 0 <= start and 1 <= size and start + size <= @keys.size
    invariant start == 0 or @keys[start].position < position or position != position
    invariant start + size == @keys.size or not (@keys[start + size].position < position)
    invariant is_before.calls.size + search_steps(size) == search_steps(@keys.size)

    proof halving_takes_a_step(size)
    half = size / 2
    if is_before(@keys[start + half].position, position) { start += half }
    size -= half
  }

  if is_before(@keys[start].position, position) { start + 1 } else { start }
}

// One step of a search. It has a name so that claims can count it. It differs from `a < b` only for
// a NaN, and on x86-64 it makes a search of floats up to a fifth faster.
fn is_before<P: Position>(a: P, b: P) -> Bool { not (b <= a) }

fn Table.is_key_at(self, index: Size, position: P) -> Bool {
  index < @keys.size and @keys[index].position == position
}
