import ./writer { comments, program_for }

test "each exception is compared with its loop" {
  (typed, remark) = each(
    ("4", "typed in; the loop would give the same"),
    ("", "left blank; the loop would give 4"),
    ("=A2*3", "another formula, giving 6; the loop would give 4"),
  )
  expect comments("1,=A1*2\n2,{typed}\n3,=A3*2") == "B2: {remark}"
}

expect comments("1,=SUM(A$1:A1)\n2,=SUM(A$1:A2)")
  == "running value, over a range with one end fixed"

test "reading another table in the same column isn't a running value" {
  expect comments("1\n2\n\n=A1*2\n=A2*2") == ""
}

expect comments("1,=A1\n1,=A2\n1,=-A3\n1,=-A4") == "the formula changes at B3: B1:B2 has another"

test "a formula isn't said to change between two loops that both have it" {
  expect not comments("1,=A1\n1,=A2\n1,=-A3\n1,x\n1,\n1,=A6*2\n1,=A7\n1,=A8").contains("changes")
}

test "a change of formula is reported just where a loop directly follows a different one" {
  kinds = ["=$Z$3", "=$Z$4", "7", "x", ""]
  edits = List.filled_by(each(0..=4), _ => each(kinds))
  column: List<Str> = ["=$Z$1", "=$Z$1"]
  last = each("=$Z$1", "=$Z$2")
  text = (column + edits + [last, last]).map(typed => "1,{typed}\n").join("")

  // Each loop's first line is "loop NAME: row FIRST to LAST".
  loops = program_for(text).split_text("\nloop ").list()[1..].map(part => part.lines())
  for at in 1..loops.size {
    (before, after) = (loops[at - 1], loops[at])
    ends = before[0].words().get(4)?.to_int() else panic("a loop has a last row")
    follows = after[0].words().get(2)?.to_int() == ends + 1
    formulas = [before, after].map(lines => lines.filter_map(line => line.cut_text("[row] = ").1))
    expect after[1].contains("the formula changes") == (follows and formulas[0] != formulas[1])
  }
}
