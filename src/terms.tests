fn narrowed(least: Size, min_order: Size, low: Int, high: Int) -> (Int, Int) {
  range = Terms { least, min_order }.narrow(Range { low, high })
  (range.low, range.high)
}

test narrowed {
  0, 0, 1, 9 => (1, 9)
  2, 0, 0, 9 => (2, 9)
  0, 4, 0, 9 => (0, 9)
  0, 4, 1, 9 => (4, 9)
  0, 4, 0, 3 => (0, 0)
  0, 4, 0, 4 => (0, 4)
  1, 4, 0, 9 => (4, 9)
}
