import ./number
import ./writer { comments }

// The comments on a formula in A4, below a table in A1:B3.
fn comments_below(rows: Str, typed: Str) -> Text { comments("{rows}\n\"={typed}\"") }

// Faults

test "warnings name where a fault begins, and amounts that are text" {
  expect comments("=1/0,=A1+1") == "Warning: A1 gives #DIV/0!"
  expect comments(`"£42,000",Year 1`)
    == `Warning: A1 holds "£42,000", which is text and not a number`
}

test "a failed search has a warning, and a fault that a lookup passes on has none" {
  rows = "1,#N/A\n#N/A,5\n3,#REF!"
  own = "Warning: B1 gives #N/A\nWarning: A2 gives #N/A\nWarning: B3 gives #REF!"
  for typed in ["VLOOKUP(2,A1:B3,2,0)", "MATCH(2,A1:A3,0)+B1", "MATCH(1,A1:B3)"] {
    expect comments_below(rows, typed) == "{own}\nWarning: A4 gives #N/A"
  }

  expect comments_below(rows, "INDEX(A1:B3,4,1)") == "{own}\nWarning: A4 gives #REF!"
  for typed in [
    "VLOOKUP(1,A1:B3,2,0)", "MATCH(0,A1:A3)", "MATCH(B1,A1:A3,0)", "B1+MATCH(2,A1:A3,0)",
  ] {
    expect comments_below(rows, typed) == own
  }
}

test "a cell where IFERROR catches a fault has a warning, which names the first" {
  typed = each(
    "IFERROR(1/0,0)",
    "-IFERROR(1,2)+IFERROR(1/0,0)+IFERROR(#N/A,0)",
    "IFERROR(IFERROR(1/0,#N/A),0)",
    "IFERROR(1/0,IFERROR(#N/A,0))",
    "IF(0,IFERROR(#N/A,0),MAX(1,IFERROR(1/0,0),IFERROR(#N/A,0)))",
    "IF(IFERROR(1/0,1),IFERROR(#N/A,0))",
  )
  expect comments("\"={typed}\"") == "Warning: A1 hides #DIV/0! with IFERROR"
}

expect comments(each(`"=IFERROR(1,IFERROR(1/0,0))"`, `"=IF(0,IFERROR(1/0,0))"`)) == ""

test "a hidden fault comes in cell order, after any other warning for its cell" {
  expect comments(`"=IFERROR(C1,1/0)","=IFERROR(C1,C1)",=1/0`) == """
    Warning: A1 gives #DIV/0!
    Warning: A1 hides #DIV/0! with IFERROR
    Warning: B1 hides #DIV/0! with IFERROR
    Warning: C1 gives #DIV/0!
    """
}

// Text that may be meant as a number

test "an amount with a typeset minus, or in rupees, has a warning" {
  amount = each("−500", "₹42000")
  expect comments("{amount}\n10\n=SUM(A1:A2)")
    == "Warning: A1 holds \"{amount}\", which is text and not a number"
}

test "however an amount is written, a sum either counts it or has a warning" {
  sign = each("", "+", "-", "−", "–")
  figure = "42{each("", ",", " ", "\u{202f}", "'", "’")}000"
  (before, after) =
    each(("", ""), ("£", ""), ("₹", ""), ("US$", ""), ("CHF ", ""), ("", " zł"), ("", " p.a."))
  text = "\"{sign}{before}{figure}{after}\"\n=SUM(A1:B1)"
  is_counted = Sheet.parse(text).value(Address { row: 2, column: 1 }) != :number(number.zero)
  expect comments(text).starts_with("Warning: A1 holds") != is_counted
}

expect comments_below("1,5\n2,\"£42,000\"\n3,7", "VLOOKUP(1,A1:B3,2,0)")
  == `Warning: B2 holds "£42,000", which is text and not a number`

test "a key such as M001 has a warning only where a banded search or a sum reads it" {
  rows = "1,P1\nM001,5\n3,0"
  for typed in ["VLOOKUP(1,A1:B3,2,0)", "MATCH(1,A1:A3,B3)", "INDEX(A1:B3,2,1)"] {
    expect comments_below(rows, typed) == ""
  }

  for typed in [
    "VLOOKUP(1,A1:B3,2)", "MATCH(1,A1:A3,B2)", "MATCH(1,A2:B2,-1)", "MATCH(MIN(A1:A3),A1:A3,0)",
    "IF(0,VLOOKUP(1,A1:B3,2),7)",
  ] {
    expect comments_below(rows, typed) == `Warning: A2 holds "M001", which is text and not a number`
  }

  expect comments_below(rows, "HLOOKUP(1,A1:B3,2)")
    == `Warning: B1 holds "P1", which is text and not a number`
}

// The warnings for A1, when two formulas use it as `usage` says, in a branch that isn't taken.
fn warnings_for(typed: Str, usage: Str) -> Text {
  formula = "\"=IF(0,-({usage}))\""
  comments("{typed}\n\n{formula},{formula}")
    .lines()
    .filter(line => line.contains("A1 holds"))
    .join("\n")
}

test "text with a digit has one warning wherever it's ordered or added up, even if it's worked out" {
  text = each("15/03/1999", "1-Mar-10", "GBP 42000", "£42000")
  typed = each("{text}", "=C1,,{text}")
  symbols = ["<", "<=", ">", ">="]
  words = ["SUM", "AVERAGE", "MIN", "MAX"]
  at = each(0..4)
  for usage in [
    "A1{symbols[at]}5",
    "5{symbols[at]}$A$1",
    "{words[at]}(A1)",
    "{words[at]}(5,A1)",
    "{words[at]}(A1:A1)",
    "{words[at]}(A1:B2)",
  ] {
    expect warnings_for(typed, usage)
      == "Warning: A1 holds \"{text}\", which is text and not a number"
  }
}

test "a date that's only copied or matched has no warning, and nor has text without a digit" {
  for usage in ["A1", "A1=B1", "A1<>B1", "MATCH(A1,B1:B2,0)", "SUM(A1=B1)", "AND(A1,1)"] {
    expect warnings_for("15/03/1999", usage) == ""
  }

  expect warnings_for(each("Retired", "#NAME?", "5"), "MAX(A1,A1<B1)") == ""
}

// Tables that slide

test "a table slides only if both corners move along the loop, and it's longer than a cell" {
  (first, second, slides) = each(
    ("C1:D2", "C2:D3", true),
    ("$D2:$C1", "$D3:$C2", true),
    ("C$1:D$2", "C$1:D$2", false),
    ("C$1:D2", "C$1:D3", false),
    ("C1:F1", "C2:F2", false),
  )
  text = "\"=INDEX({first},1,1)\"\n\"=INDEX({second},1,1)\""
  expect comments(text).contains("A1:A2 looks up a table that moves") == slides
}

test "each region with a sliding table has one warning, after those for cells" {
  text = """
    ,"=INDEX(B7:C7,1)","=INDEX(C7:D7,1)"
    "=INDEX(F2:F3,1)+INDEX(G2:G3,1)",=SUM(F2:F3)
    "=INDEX(F3:F4,1)+INDEX(G3:G4,1)",=SUM(F3:F4)
    =1/0
    """
  expect comments(text) == """
    Warning: A4 gives #DIV/0!
    Warning: B1:C1 looks up a table that moves as it's copied
    Warning: A2:A3 looks up a table that moves as it's copied
    """
}
