// The *customary codes* are the numbers that often mean "missing", such as 999, -1 and 65535.

pub const customary_codes: List<F64> = list_customary_codes()

// Returns the codes that surveys, instruments and file formats use, in order.
fn list_customary_codes() -> List<F64> {
  var sizes: List<F64> = [8.0, 9.0, 9.99, 999.25, 1e20, 1e30, 9.96921e36, 9.969209968386869e36]
  sizes.extend([F64(F32.max_value()), F64.max_value()])
  for bits in [7, 8, 15, 16, 31, 32, 63] { sizes.extend([2.0.powi(bits) - 1.0, 2.0.powi(bits)]) }
  for digits in 2..=15 {
    nines = 10.pow(digits) - 1
    for code in [nines, nines - 1, nines - 2, nines / 9 * 8, nines / 9 * 7] {
      sizes.push(F64(code))
    }

    sizes.extend([F64.from_decimal(nines * 10 + 9, -1), F64.from_decimal(nines * 100 + 99, -2)])
  }

  // A single-precision file rounds a code, so 999.9 is read back as 999.9000244140625.
  sizes.extend(sizes.map(size => F64(F32(size))).filter(size => size.is_finite()))
  var codes = sizes + sizes.map(size => -size) + List.filled_by(7, i => F64(-1 - i))
  codes.sort()
  codes.dedup()
  codes
}

// Returns the indexes of the customary codes among sorted, different values. Each list is searched
// for the other's next item, so it takes few steps if either is short.
pub fn find_customary(values: [F64]) -> List<Int> {
  var found = List<Int>(), index = 0, codes = customary_codes[..]
  while index < values.size {
    codes = codes[codes.partition_point(code => code < values[index])..]
    code = codes.first() else break
    index += values[index..].partition_point(x => x < code)
    if values.get(index) == code {
      found.push(index)
      index += 1
    }
  }

  found
}
