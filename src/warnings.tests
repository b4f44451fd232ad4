import ./writer { comments }

// The comments on a formula in A4, below a table in A1:B3.
pub fn comments_below(rows: Str, typed: Str) -> Text { comments("{rows}\n\"={typed}\"") }

test "warnings name where a fault begins, and amounts that are text" {
  expect comments("=1/0,=A1+1") == "Warning: A1 gives #DIV/0!"
  expect comments(`"£42,000",Year 1`)
    == `Warning: A1 holds "£42,000", which is text and not a number`
}

test "a failed search has a warning, and a fault that a lookup passes on has none" {
  rows = "1,#N/A\n#N/A,5\n3,#REF!"
  own = "Warning: B1 gives #N/A\nWarning: A2 gives #N/A\nWarning: B3 gives #REF!"
  for typed in ["VLOOKUP(2,A1:B3,2,0)", "MATCH(2,A1:A3,0)+B1", "MATCH(1,A1:B3)"] {
    expect comments_below(rows, typed) == "{own}\nWarning: A4 gives #N/A"
  }

  expect comments_below(rows, "INDEX(A1:B3,4,1)") == "{own}\nWarning: A4 gives #REF!"
  for typed in [
    "VLOOKUP(1,A1:B3,2,0)", "MATCH(0,A1:A3)", "MATCH(B1,A1:A3,0)", "B1+MATCH(2,A1:A3,0)",
  ] {
    expect comments_below(rows, typed) == own
  }
}

test "a cell where IFERROR catches a fault has a warning, which names the first" {
  typed = each(
    "IFERROR(1/0,0)",
    "-IFERROR(1,2)+IFERROR(1/0,0)+IFERROR(#N/A,0)",
    "IFERROR(IFERROR(1/0,#N/A),0)",
    "IFERROR(1/0,IFERROR(#N/A,0))",
    "IF(0,IFERROR(#N/A,0),MAX(1,IFERROR(1/0,0),IFERROR(#N/A,0)))",
    "IF(IFERROR(1/0,1),IFERROR(#N/A,0))",
  )
  expect comments("\"={typed}\"") == "Warning: A1 hides #DIV/0! with IFERROR"
}

expect comments(each(`"=IFERROR(1,IFERROR(1/0,0))"`, `"=IF(0,IFERROR(1/0,0))"`)) == ""

test "a hidden fault comes in cell order, after any other warning for its cell" {
  expect comments(`"=IFERROR(C1,1/0)","=IFERROR(C1,C1)",=1/0`) == """
    Warning: A1 gives #DIV/0!
    Warning: A1 hides #DIV/0! with IFERROR
    Warning: B1 hides #DIV/0! with IFERROR
    Warning: C1 gives #DIV/0!
    """
}

test "a table slides only if both corners move along the loop, and it's longer than a cell" {
  (first, second, slides) = each(
    ("C1:D2", "C2:D3", true),
    ("$D2:$C1", "$D3:$C2", true),
    ("C$1:D$2", "C$1:D$2", false),
    ("C$1:D2", "C$1:D3", false),
    ("C1:F1", "C2:F2", false),
  )
  text = "\"=INDEX({first},1,1)\"\n\"=INDEX({second},1,1)\""
  expect comments(text).contains("A1:A2 looks up a table that moves") == slides
}

test "each region with a sliding table has one warning, after those for cells" {
  text = """
    ,"=INDEX(B7:C7,1)","=INDEX(C7:D7,1)"
    "=INDEX(F2:F3,1)+INDEX(G2:G3,1)",=SUM(F2:F3)
    "=INDEX(F3:F4,1)+INDEX(G3:G4,1)",=SUM(F3:F4)
    =1/0
    """
  expect comments(text) == """
    Warning: A4 gives #DIV/0!
    Warning: B1:C1 looks up a table that moves as it's copied
    Warning: A2:A3 looks up a table that moves as it's copied
    """
}
