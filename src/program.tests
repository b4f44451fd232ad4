import ./reader

// What a program prints after a line of names, or why it's refused.
pub fn output(text: Str) -> Text {
  sheet.to_csv(run(reader.parse("column a @ A  column b @ B  row top @ 1\n{text}"))) catch e {
    e.message
  }
}

test "a program in the wrong order is refused" {
  expect output(
    each(
      "A1 = A2  A2 = 1",
      "A1 = sum(A2:A9)  A2 = 1",
      "loop x: row 1 to 2  a[row] = a[row + 1]  end",
    )
  ) == "A1 uses A2 before it's set"
  expect output("A1 = 1  a[1] = 2") == "A1 is set twice"
}

test "a table can't be read until all of it is set" {
  expect output("B1 = 1  A1 = index(B1:B2, 1)  B2 = 2") == "A1 uses B2 before it's set"
}
