// Solves for x in `x = direct + onward · x`, where `onward` is a square matrix of chances.
//
// Each row of `onward`, or else each column, has to add up to less than one. The system is then
// diagonally dominant, so Gaussian elimination needs no pivoting and never divides by zero.
pub fn solve(direct: [F64], onward: fn(Int, Int) -> F64) -> List<F64> {
  size = direct.size

  // Each row has its right-hand side at its end.
  var rows = List.filled_by(size, i => {
    List.filled_by(size, j => (if i == j { 1.0 } else { 0.0 }) - onward(i, j)) + [direct[i]]
  })

  for pivot in 0..size {
    for below in pivot + 1..size {
      factor = rows[below][pivot] / rows[pivot][pivot]
      for j in pivot..=size { rows[below][j] -= factor * rows[pivot][j] }
    }
  }

  var x = List.filled(size, 0.0)
  for i in reverse 0..size {
    var rest = rows[i][size]
    for j in i + 1..size { rest -= rows[i][j] * x[j] }
    x[i] = rest / rows[i][i]
  }

  x
}
