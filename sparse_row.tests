test "a row keeps the columns and values that it was given" {
  row = SparseRow.new([0, 7, 0xffff_ffff], [1.5, 0.0, -2.0])
  expect row.columns == [0, 7, 0xffff_ffff] and row.values == [1.5, 0.0, -2.0]
  expect row.size() == 3
}

expect SparseRow.new([], []) == SparseRow.empty()
expect SparseRow.new([1, 2], [1.0]) fails :sizes_differ
expect SparseRow.new([1, 3, 2], [1.0, 1.0, 1.0]) fails :out_of_order(2)
expect SparseRow.new([4, 4], [1.0, 1.0]) fails :out_of_order(1)

test "each problem with a row is put in words" {
  expect "{InvalidRow.sizes_differ}" == "a row needs one value for each column"
  expect "{InvalidRow.out_of_order(2)}" == "the column at position 2 isn't above the one before it"
}
