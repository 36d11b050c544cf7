// Just enough linear algebra to solve for the leans.
import math

// A square matrix.
pub type Matrix { rows: List<List<F64>> }

// One entry of a vector whose other entries may be zero.
pub data Term { at: Size, value: F64 }

pub fn Matrix.diagonal(size: Size, value: F64) -> Matrix {
  Matrix {
    rows: List.filled_by(size, i => List.filled_by(size, j => if i == j { value } else { 0 })),
  }
}

pub fn Matrix.get(self, row: Size, column: Size) -> F64 { @rows[row][column] }

pub fn Matrix.add(edit self, row: Size, column: Size, value: F64) { @rows[row][column] += value }

pub fn Matrix.times(self, vector: [F64]) -> List<F64> { @rows.map(row => math.dot(row, vector)) }

// For a matrix of covariances, this is the variance of the weighted sum that `terms` describes.
pub fn Matrix.quadratic(self, terms: [Term]) -> F64 {
  terms.sum(a => a.value * terms.sum(b => @rows[a.at][b.at] * b.value))
}

// Gauss-Jordan elimination. The matrix has to be positive definite, so it needs no pivoting.
pub fn Matrix.inverse(take self) -> Matrix {
  var rows = take @rows
  for k in 0..rows.size {
    pivot = replace(edit rows[k][k], 1)
    if not (pivot > 0) { panic("the matrix is positive definite") }

    scaled = rows[k].map(value => value / pivot)
    for edit row in rows {
      factor = replace(edit row[k], 0)
      if factor == 0 { continue }
      for j, value in scaled { row[j] -= factor * value }
    }

    rows[k] = scaled
  }

  Matrix { rows }
}

test "the inverse undoes the matrix" (factors: List<[i8; 4]>, vector: [i8; 4]) {
  var matrix = Matrix.diagonal(4, 1)
  for factor in factors {
    for i in 0..4 {
      for j in 0..4 { matrix.add(i, j, F64(factor[i]) * F64(factor[j])) }
    }
  }

  product = matrix.times(vector.map(value => F64(value)))
  for i, value in matrix.inverse().times(product) { expect value.is_near(F64(vector[i]), 1e-3) }
}
