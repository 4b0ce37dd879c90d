test breadth_first {
  [0], 3, 2    => [0, 1, 3, 2, 4, 5]
  [4], 3, 3    => [4, 5, 7, 3, 1, 8, 2, 6, 0]
  [4, 0], 5, 1 => [4, 0, 3, 1, 2]
}
