// Solves linear equations whose matrix is symmetric and positive definite.

// A symmetric or triangular matrix, as its rows up to the diagonal.
pub type Triangle = List<List<F64>>

pub fn filled_triangle(size: Size, value: F64) -> Triangle {
  List.filled_by(size, row => List.filled(row + 1, value))
}

pub type Factor { rows: Triangle }

pub fn dot(a: [F64], b: [F64]) -> F64 {
  require a.size == b.size

  var total = 0.0
  for at, value in a { total += value * b[at] }
  total
}

// Returns none if the matrix isn't positive definite, as far as floats can tell.
pub fn factor(matrix: Triangle) -> Factor? {
  var rows = Triangle()
  for size, given in matrix {
    var row = List<F64>()
    for at, above in rows { row.push((given[at] - dot(row, above[..at])) / above[at]) }
    pivot = given[size] - dot(row, row)
    if not (pivot > 0.0) { return none }
    row.push(pivot.sqrt())
    rows.push(row)
  }

  Factor { rows }
}

// Returns the vector that the matrix turns into `target`.
pub fn Factor.solve(self, target: [F64]) -> List<F64> {
  var solution = List<F64>()
  for at, row in @rows {
    solution.push((target[at] - dot(solution, row[..at])) / row[at])
  }

  for at, row in reverse @rows {
    value = solution[at] / row[at]
    solution[at] = value
    for earlier in 0..at { solution[earlier] -= row[earlier] * value }
  }

  solution
}

expect factor([[4.0], [2.0, 10.0], [-2.0, 2.0, 6.0]])?.solve([2.0, 28.0, 20.0]) == [1.0, 2.0, 3.0]
expect factor([[1.0], [1.0, 1.0]]) is none
