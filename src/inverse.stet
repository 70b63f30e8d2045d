// Solves the simplex method's square systems of equations.
//
// A cap adds a row for each seller, and inverting all of those would be slow. But nearly every such
// row has a key, which is a column that's 0 in the other sellers' rows. The keys are eliminated
// first, and only the small core that's left is inverted.

// A key's entry isn't 0, and the rest of its column is 0 in the other keys' rows.
pub data Key { row: Int, column: Int, entry: F64 }

// An entry in a key's row or column, divided by the key's own. `at` is its position in the core.
type Link { key: Key, at: Int, factor: F64 }

pub type Inverse {
  keys: List<Key>,
  rows: List<Int>,     // of the core
  columns: List<Int>,  // of the core
  in_key_rows: List<Link>,
  in_key_columns: List<Link>,
  core: List<List<F64>>,  // inverted
}

pub fn Inverse.of(size: Size, take keys: List<Key>, entry: fn(Int, Int) -> F64) -> Inverse {
  rows = numbers_except(size, keys.map(key => key.row))
  columns = numbers_except(size, keys.map(key => key.column))
  var in_key_rows = List<Link>(), in_key_columns = List<Link>()
  for key in keys {
    for at in 0..rows.size {
      in_row = entry(key.row, columns[at])
      in_column = entry(rows[at], key.column)
      if in_row != 0 {
        in_key_rows.push(Link { key, at, factor: in_row / key.entry })
      }

      if in_column != 0 {
        in_key_columns.push(Link { key, at, factor: in_column / key.entry })
      }
    }
  }

  var core = rows.map(row => {
    var line = List.filled(2 * rows.size, 0.0)
    for at, column in columns { line[at] = entry(row, column) }
    line
  })

  for link in in_key_rows {
    for at, row in rows {
      core[at][link.at] -= entry(row, link.key.column) * link.factor
    }
  }

  invert(edit core)
  Inverse { keys, rows, columns, in_key_rows, in_key_columns, core }
}

// Returns the numbers below `size` that aren't taken, in order.
pub fn numbers_except(size: Size, taken: [Int]) -> List<Int> {
  var numbers = List.filled_by(size, number => number)
  for number in taken { numbers[number] = -1 }
  numbers.retain(number => number >= 0)
  numbers
}

// Returns a factor for each column, with which the columns add up to these totals.
pub fn Inverse.column_factors(self, take totals: List<F64>) -> List<F64> {
  var factors = List.filled(totals.size, 0.0)
  for key in @keys { factors[key.column] = totals[key.row] / key.entry }
  for link in @in_key_columns { totals[@rows[link.at]] -= link.factor * totals[link.key.row] }
  for at, column in @columns {
    for index, row in @rows { factors[column] += @core[at][index] * totals[row] }
  }

  for link in @in_key_rows {
    factors[link.key.column] -= link.factor * factors[@columns[link.at]]
  }

  factors
}

// Returns a factor for each row, with which the rows add up to these totals.
pub fn Inverse.row_factors(self, take totals: List<F64>) -> List<F64> {
  var factors = List.filled(totals.size, 0.0)
  for key in @keys { factors[key.row] = totals[key.column] / key.entry }
  for link in @in_key_rows {
    totals[@columns[link.at]] -= link.factor * totals[link.key.column]
  }

  for at, column in @columns {
    if totals[column] == 0 { continue }
    for index, row in @rows { factors[row] += totals[column] * @core[at][index] }
  }

  for link in @in_key_columns {
    factors[link.key.row] -= link.factor * factors[@rows[link.at]]
  }

  factors
}

// Inverts a matrix by Gauss-Jordan elimination. Each row comes with as many zeros again to work in.
fn invert(edit matrix: [List<F64>]) {
  size = matrix.size
  for at in 0..size { matrix[at][size + at] = 1.0 }
  for column in 0..size {
    for row in column + 1..size {
      if matrix[row][column].abs() > matrix[column][column].abs() { matrix.swap(row, column) }
    }

    pivot = matrix[column][column]
    for edit value in matrix[column] { value /= pivot }
    for row in 0..size {
      factor = matrix[row][column]
      if row == column or factor == 0 { continue }
      for at in column..2 * size { matrix[row][at] -= factor * matrix[column][at] }
    }
  }

  for edit row in matrix { row.remove_range(0, size) }
}
