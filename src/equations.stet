// Solves symmetric, positive definite equations by Cholesky's method. A row is only stored from its
// first nonzero column to the diagonal, so a house costs far less than the cube of its corners.

pub type Equations { first_columns: List<Size>, rows: List<List<F64>>, right: List<F64> }

pub fn Equations.new(first_columns: [Size]) -> Equations {
  Equations {
    first_columns,
    rows: List.filled_by(first_columns.size, row => List.filled(row + 1 - first_columns[row], 0.0)),
    right: List.filled(first_columns.size, 0.0),
  }
}

// Adds to an entry that's on or below the diagonal, and so to its mirror image.
pub fn Equations.add(edit self, row: Size, column: Size, amount: F64) {
  @rows[row][column - @first_columns[row]] += amount
}

pub fn Equations.add_right(edit self, row: Size, amount: F64) { @right[row] += amount }

fn dot(a: [F64], b: [F64]) -> F64 {
  var total = 0.0
  for i, each in a { total += each * b[i] }
  total
}

// Returns none if the matrix isn't positive definite, as rounding can make it.
pub fn Equations.solve(take self) -> List<F64>? {
  var rows = take @rows, answer = take @right
  for i, first in @first_columns {
    for j in first..=i {
      other_first = @first_columns[j]
      shared_first = max(first, other_first)
      rest = rows[i][j - first] - dot(
        rows[i][shared_first - first..j - first],
        rows[j][shared_first - other_first..j - other_first],
      )

      if j == i and not (rest > 0.0) { return none }
      rows[i][j - first] = if j == i { rest.sqrt() } else { rest / rows[j][j - other_first] }
    }

    answer[i] = (answer[i] - dot(rows[i][..i - first], answer[first..i])) / rows[i][i - first]
  }

  for i, first in reverse @first_columns {
    answer[i] /= rows[i][i - first]
    for j in first..i { answer[j] -= rows[i][j - first] * answer[i] }
  }

  answer
}

test "it solves three equations whose corner entries aren't stored" {
  var equations = Equations([0, 0, 1])
  for row in 0..3 {
    equations.add(row, row, if row == 0 { 4.0 } else { 5.0 })
  }

  for row in 1..3 { equations.add(row, row - 1, 2.0) }
  for row, amount in [8.0, 18.0, 19.0] { equations.add_right(row, amount) }
  expect (equations.solve() else panic("no answer")) == [1.0, 2.0, 3.0]
}

test "a singular matrix has no answer" { expect Equations([0]).solve() is none }
