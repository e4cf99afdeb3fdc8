// The data that callers pass in, and what can be wrong with it.

// One feature's values, borrowed from the caller. A NaN stands for a missing value.
pub data Column { name: Str, values: [F64] }

// Each case holds the name of the column.
pub type Problem =
  | repeated(Text)
  | wrong_size(Text)
  | unknown(Text)
  | absent(Text)
  | no_values(Text)
  | name_taken(Text)

pub Problem is Shown {
  fn text(self) -> Text {
    match self {
      :repeated(name) => "two columns are named {name}"
      :wrong_size(name) => "column {name} isn't the same length as the first column"
      :unknown(name) => "the training data had no column named {name}"
      :absent(name) => "the recipe needs a column named {name}"
      :no_values(name) =>
        "column {name} has no finite values to learn from, apart from its missing codes"
      :name_taken(name) => "an indicator would be named {name}, as a training column already is"
    }
  }
}

// Whether the columns have different names and equal lengths.
pub spec fn is_table(columns: [Column]) -> Bool {
  every j in 0..columns.size {
    columns[j].values.size == columns[0].values.size
      and every i in 0..j { columns[i].name != columns[j].name }
  }
}

pub fn check_table(columns: [Column]) fails Problem {
  claim succeeds == is_table(columns)

  var names = Set<Text>()
  for at, column in columns {
    invariant every name: Text {
      names.has(name) == any i in 0..at { columns[i].name == name }
    }

    if names.has(column.name) { fail :repeated(column.name) }
    if column.values.size != columns[0].values.size { fail :wrong_size(column.name) }
    names.add(column.name)
  }
}
