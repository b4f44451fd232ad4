import ./number
import ./warnings { comments_below }
import ./writer { comments }

test "an amount with a typeset minus, or in rupees, has a warning" {
  amount = each("−500", "₹42000")
  expect comments("{amount}\n10\n=SUM(A1:A2)")
    == "Warning: A1 holds \"{amount}\", which is text and not a number"
}

test "however an amount is written, a sum either counts it or has a warning" {
  sign = each("", "+", "-", "−", "–")
  figure = "42{each("", ",", " ", "\u{202f}", "'", "’")}000"
  (before, after) =
    each(("", ""), ("£", ""), ("₹", ""), ("US$", ""), ("CHF ", ""), ("", " zł"), ("", " p.a."))
  text = "\"{sign}{before}{figure}{after}\"\n=SUM(A1:B1)"
  is_counted = Sheet.parse(text).value(Address { row: 2, column: 1 }) != :number(number.zero)
  expect comments(text).starts_with("Warning: A1 holds") != is_counted
}

expect comments_below("1,5\n2,\"£42,000\"\n3,7", "VLOOKUP(1,A1:B3,2,0)")
  == `Warning: B2 holds "£42,000", which is text and not a number`

test "a key such as M001 has a warning only where a banded search or a sum reads it" {
  rows = "1,P1\nM001,5\n3,0"
  for typed in ["VLOOKUP(1,A1:B3,2,0)", "MATCH(1,A1:A3,B3)", "INDEX(A1:B3,2,1)"] {
    expect comments_below(rows, typed) == ""
  }

  for typed in [
    "VLOOKUP(1,A1:B3,2)", "MATCH(1,A1:A3,B2)", "MATCH(1,A2:B2,-1)", "MATCH(MIN(A1:A3),A1:A3,0)",
    "IF(0,VLOOKUP(1,A1:B3,2),7)",
  ] {
    expect comments_below(rows, typed) == `Warning: A2 holds "M001", which is text and not a number`
  }

  expect comments_below(rows, "HLOOKUP(1,A1:B3,2)")
    == `Warning: B1 holds "P1", which is text and not a number`
}

// The warnings for A1, when two formulas use it as `usage` says, in a branch that isn't taken.
fn warnings_for(typed: Str, usage: Str) -> Text {
  formula = "\"=IF(0,-({usage}))\""
  comments("{typed}\n\n{formula},{formula}")
    .lines()
    .filter(line => line.contains("A1 holds"))
    .join("\n")
}

test "text with a digit has one warning wherever it's ordered or added up, even if it's worked out" {
  text = each("15/03/1999", "1-Mar-10", "GBP 42000", "£42000")
  typed = each("{text}", "=C1,,{text}")
  symbols = ["<", "<=", ">", ">="]
  words = ["SUM", "AVERAGE", "MIN", "MAX"]
  at = each(0..4)
  for usage in [
    "A1{symbols[at]}5",
    "5{symbols[at]}$A$1",
    "{words[at]}(A1)",
    "{words[at]}(5,A1)",
    "{words[at]}(A1:A1)",
    "{words[at]}(A1:B2)",
  ] {
    expect warnings_for(typed, usage)
      == "Warning: A1 holds \"{text}\", which is text and not a number"
  }
}

test "a date that's only copied or matched has no warning, and nor has text without a digit" {
  for usage in ["A1", "A1=B1", "A1<>B1", "MATCH(A1,B1:B2,0)", "SUM(A1=B1)", "AND(A1,1)"] {
    expect warnings_for("15/03/1999", usage) == ""
  }

  expect warnings_for(each("Retired", "#NAME?", "5"), "MAX(A1,A1<B1)") == ""
}

test "a list that adds nothing up has warnings only for typed text" {
  for usage in ["AND(A1:B2)", "MATCH(1,A1:A2)", "MATCH(1,A1:A1)"] {
    for text in ["CHF 42", "#NAME?"] {
      expect warnings_for(text, usage)
        == "Warning: A1 holds \"{text}\", which is text and not a number"
      expect warnings_for("=C1,,{text}", usage) == ""
    }
  }
}
