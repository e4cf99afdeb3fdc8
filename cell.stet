// The numbers that a matrix can hold. Cleaning is all in double precision, and a value only becomes
// a cell as it's stored.

pub trait Cell: Plain { from_cleaned(x: F64) -> Self }

pub F64 is Cell {
  fn from_cleaned(x: F64) -> F64 {
    claim identical(result, x)

    x
  }
}

// A plain conversion would round the largest values to an infinity, which a model must never get.
pub F32 is Cell {
  fn from_cleaned(x: F64) -> F32 {
    claim is_rounded(x, result)
    claim x.is_nan() or result.is_finite()

    F32(x).clamp(-F32.max_value(), F32.max_value())
  }
}

// Whether a cell is the finite single-precision number that's nearest to x.
pub spec fn is_rounded(x: F64, cell: F32) -> Bool {
  if x > F64(F32.max_value()) { return cell == F32.max_value() }
  if x < -F64(F32.max_value()) { return cell == -F32.max_value() }
  x.is_nan() or identical(cell, F32(x))
}

pub proof fn rounding_keeps_order(a: F64, b: F64) {
  require a <= b

  claim F32.from_cleaned(a) <= F32.from_cleaned(b)
}
