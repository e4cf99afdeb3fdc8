// The numbers that a matrix can hold. Cleaning is all in double precision, and a value only becomes
// a cell as it's stored.

pub trait Cell: Plain { from_cleaned(x: F64) -> Self }

pub F64 is Cell {
  fn from_cleaned(x: F64) -> F64 {
    claim identical(result, x)

    x
  }
}
