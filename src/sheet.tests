fn calculated(text: Str) -> Text {
  to_csv(Sheet.parse(text).values) catch e { e.message }
}

test "a cell may depend on cells in any direction" {
  expect calculated("=B2+1,=A1*2\n=B1+A1,4") == "5,10\n15,4\n"
}

test "blank lines and quoted cells keep their places" {
  expect calculated("\"Pay,\nyearly\"\r\n\r\n,3,,\r\n\"=MAX(B3,2)\"")
    == "\"Pay,\nyearly\"\n\n,3\n3\n"
  expect calculated(each("", "\n", " , ")) == ""
}

test "a circular reference is refused with its path" {
  expect calculated("=B1,=C1,=A1+1") == "circular reference: A1 -> B1 -> C1 -> A1"
  expect calculated("1\n=SUM(A1:A2)") == "circular reference: A2 -> A2"
}

test "a cell that can't be read is named" {
  expect calculated("1\n2,=A1+") == "B2: expected a number, a cell or a function"
  expect calculated("{",".repeat(16_384)}1") == "row 1 has a cell beyond XFD1048576"
  expect calculated("1\n\"2").contains("line 2")
}
