test "each value's rows are counted" (values: List<F64>, picks: List<u8>, rows: u8) {
  kinds = values.first_items(4) + [F64.nan(), 0.0, -0.0]
  column = List.filled_by(256 + rows, row => kinds[(picks.get(row % 97) else 0) % kinds.size])
  counts = count_values(column) else panic("seven values are few enough")
  for Count { value, rows: seen } in counts {
    expect seen > 0 and seen == column.count(x => x.bits() == value.bits())
  }

  expect counts.sum(count => Int(count.rows)) == column.count(x => not x.is_nan())
}

test "it gives up on many values, even if they come late" {
  expect count_values(List.filled(each(0, 700), 1.0) + List.filled_by(300, i => F64(i))) is none
}

test "it gives up on values that all want the same slot" {
  inverse: u64 = 0xf1de_83e1_9937_733d  // This undoes the hash's multiplication.
  expect count_values(List.filled_by(5000, i => F64.from_bits(u64(i % 40) *% inverse))) is none
}
