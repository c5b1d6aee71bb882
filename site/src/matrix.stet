// The little linear algebra that the fit needs.

// A matrix is a list of rows.
pub type Matrix = List<List<F64>>

pub fn square(size: Size, entry: fn(Int, Int) -> F64) -> Matrix {
  List.filled_by(size, row => List.filled_by(size, column => entry(row, column)))
}

pub fn dot(a: [F64], b: [F64]) -> F64 {
  var total = 0.0
  for i, value in a { total += value * b[i] }
  total
}

pub fn times(rows: Matrix, vector: [F64]) -> List<F64> { rows.map(row => dot(row, vector)) }
