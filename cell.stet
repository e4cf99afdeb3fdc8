// The numbers that a matrix can hold. Cleaning is all in double precision, and a value only becomes
// a cell as it's stored.

pub trait Cell: Plain { from_cleaned(x: F64) -> Self }

pub F64 is Cell {
  fn from_cleaned(x: F64) -> F64 {
    claim identical(result, x)

    x
  }
}

// A plain conversion would round the largest values to an infinity, which a model must never get.
pub F32 is Cell {
  fn from_cleaned(x: F64) -> F32 { F32(x).clamp(-F32.max_value(), F32.max_value()) }
}
