fn steps_under(wraps: Bool, limit: Size, from: Int, to: Int) -> List<Int> {
  Side { length: 6, wraps }.steps_under(limit, from, to).sorted()
}

test steps_under {
  false, 3, 1, 1 => [0]
  false, 3, 3, 1 => [-2]
  false, 3, 1, 4 => []
  false, 3, 5, 0 => []
  true, 3, 5, 0  => [1]
  true, 3, 0, 4  => [-2]
  true, 3, 0, 3  => []
  true, 5, 0, 2  => [-4, 2]
  true, 5, 2, 0  => [-2, 4]
}

fn left_behind(wraps: Bool, from: Int, to: Int, reach: Size) -> List<Int> {
  Side { length: 12, wraps }.left_behind(from, to, reach).sorted()
}

test left_behind {
  false, 5, 5, 3       => []
  false, 5, 6, 3       => [3]
  false, 5, 3, 3       => [6, 7]
  false, 1, 11, 3      => [0, 1, 2, 3]
  true, 0, 1, 3        => [10]
  true, 1, 11, 3       => [2, 3]
  true, 0, 11, 1 << 56 => []
}
