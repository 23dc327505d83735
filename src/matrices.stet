// The little linear algebra that a least-squares fit needs.

pub data Matrix { rows: List<List<F64>> }

pub fn Matrix.zeros(size: Size) -> Matrix {
  Matrix { rows: List.filled(size, List.filled(size, 0.0)) }
}

pub fn Matrix.times(self, vector: [F64]) -> List<F64> {
  @rows.map(row => {
    var total = 0.0
    for i, cell in row { total += cell * vector[i] }
    total
  })
}

// The vector times the matrix times the vector. It's quick when the vector is mostly zeros.
pub fn Matrix.quadratic_form(self, vector: [F64]) -> F64 {
  var used = List<Size>(), total = 0.0
  for i, value in vector {
    if value != 0.0 { used.push(i) }
  }

  for i in used {
    for j in used { total += vector[i] * @rows[i][j] * vector[j] }
  }

  total
}

// Gauss-Jordan elimination. The matrix has to be positive definite, so no rows need swapping.
pub fn Matrix.invert(edit self) {
  for k in 0..@rows.size {
    pivot = replace(edit @rows[k][k], 1.0)
    if not (pivot > 0.0) { panic("the matrix isn't positive definite") }
    pivot_row = @rows[k].map(cell => cell / pivot)
    for edit row in @rows {
      factor = replace(edit row[k], 0.0)
      for i, cell in pivot_row { row[i] -= factor * cell }
    }

    @rows[k] = pivot_row
  }
}

test "a matrix is inverted" {
  var matrix = Matrix { rows: [[2.0, 2.0], [2.0, 4.0]] }
  matrix.invert()
  expect matrix.rows == [[1.0, -0.5], [-0.5, 0.5]]
  expect matrix.times([6.0, 10.0]) == [1.0, 2.0]
  expect matrix.quadratic_form([6.0, 10.0]) == 26.0
}
