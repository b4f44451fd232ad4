expect [1, 26, 27, 702, 703, 16_384].map(column => column_letters(column)).join(" ")
  == "A Z AA ZZ AAA XFD"

test "every column's letters read back" {
  for column in 1..=max_columns { expect read_column(column_letters(column)) == column }
}

test "places off the sheet are refused" {
  expect read_column(each("", "XFE", "A1", "AAAAAAAAAAAAAAAAAAAA")) is none
  expect read_row(each("", "0", "-1", "1048577", "99999999999999999999")) is none
  expect Address { row: 1, column: 1 }.moved(each(Axis.all), -1) is none
}

test "a strip lists its cells" {
  expect "{Strip { axis: :down, line: 2, first: 3, last: 4 }.cells()}" == "[B3, B4]"
  expect "{Strip { axis: :across, line: 2, first: 3, last: 4 }.cells()}" == "[C2, D2]"
}

test "small and huge areas both list their cells in reading order" {
  (b2, c2, b3) = (Axis.down.address(2, 2), Axis.down.address(3, 2), Axis.down.address(2, 3))
  cells = Map.of([b3, c2, Address { row: 1, column: 1 }, b2], cell => (cell, true))
  corner = each(Address { row: 3, column: 3 }, Address { row: max_rows, column: max_columns })
  expect Area.between(corner, b2).filled(cells) == [b2, c2, b3]
}
