const matrix: List<List<F64>> = [
  [1.0, 2.0, 3.0, 0.0],
  [4.0, 0.0, 1.0, 2.0],
  [0.0, 2.0, 5.0, 0.0],
  [1.0, 0.0, 3.0, 4.0],
]

const keys: List<Key> = [
  Key { row: 2, column: 1, entry: 2.0 },
  Key { row: 3, column: 3, entry: 4.0 },
]

fn is_close(found: [F64], expected: [F64]) -> Bool {
  found.size == expected.size
    and every at in 0..found.size { (found[at] - expected[at]).abs() < 1e-12 }
}

test "the factors are the same, however many keys are eliminated first" {
  inverse = Inverse.of(4, copy keys[..each(0..=2)], (row, column) => matrix[row][column])
  expect is_close(inverse.column_factors([14.0, 15.0, 19.0, 26.0]), [1.0, 2.0, 3.0, 4.0])
  expect is_close(inverse.row_factors([13.0, 8.0, 32.0, 20.0]), [1.0, 2.0, 3.0, 4.0])
}
