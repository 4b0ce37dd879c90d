// Why dividing a length evenly leaves no gap, and no core that's empty or too long.

part of layout

// Where a core starts, and the one before it ends.
spec fn boundary(index: Int, length: Int, count: Int) -> Int {
  require count >= 1

  index * length / count
}

// The index of the core that has this column or row.
spec fn core_of(n: Int, length: Int, count: Int) -> Int {
  require length >= 1

  ((n + 1) * count - 1) / length
}

proof fn core_has(n: Int, length: Int, count: Int) {
  require 0 <= n < length, count >= 1

  spec index = core_of(n, length, count)
  claim 0 <= index < count
  claim boundary(index, length, count) <= n < boundary(index + 1, length, count)
}
