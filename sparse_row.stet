// A row's entries, outside any workspace.

pub type Column = u32

pub spec fn is_rising(columns: [Column]) -> Bool {
  every j in 0..columns.size {
    every i in 0..j { columns[i] < columns[j] }
  }
}

// The value that a row has in this column, if any.
pub spec fn value_of(columns: [Column], values: [F64], column: Column) -> F64? {
  values.get(try columns.find(column))
}

// Where the column is among these, which have to rise.
pub fn position_of(columns: [Column], column: Size) -> Size? {
  claim if is_rising(columns) { result == columns.find_where(stored => stored == column) }

  at = columns.partition_point(stored => stored < column)
  if at < columns.size and columns[at] == column { at } else { none }
}

// The order of the columns is checked once, when the row is made, so that a pivot row can be added
// to thousands of others without being checked again.
pub type SparseRow { pub readonly columns: List<Column>, pub readonly values: List<F64> }
  claim @columns.size == @values.size
  claim every i in 1..@columns.size { @columns[i - 1] < @columns[i] }
  claim is_rising(@columns)

SparseRow is Equal

// `out_of_order` holds the position of the first column that isn't above the one before it.
pub type InvalidRow = sizes_differ | out_of_order(Int)

InvalidRow is Shown {
  fn text(self) -> Text {
    match self {
      :sizes_differ => "a row needs one value for each column"
      :out_of_order(at) => "the column at position {at} isn't above the one before it"
    }
  }
}

// Makes a row from its columns, which must rise strictly, and their values.
pub fn SparseRow.new(take columns: List<Column>, take values: List<F64>) -> SparseRow
    fails InvalidRow {
  spec given = old columns
  spec is_in_order = every i in 1..given.size { given[i - 1] < given[i] }

  claim succeeds == (given.size == old values.size and is_in_order)
  claim if succeeds {
    result.columns == given and identical(result.values, old values)
  }

  if columns.size != values.size { fail :sizes_differ }
  for i in 1..columns.size {
    if columns[i - 1] >= columns[i] { fail :out_of_order(i) }
  }

  SparseRow { columns, values }
}

pub fn SparseRow.empty() -> SparseRow { SparseRow { columns: [], values: [] } }

pub fn SparseRow.size(self) -> Size { @columns.size }
