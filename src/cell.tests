const c5 = Address { row: 5, column: 3 }
const c6 = Address { row: 6, column: 3 }
const d5 = Address { row: 5, column: 4 }

fn complaint(typed: Str) -> Text {
  _ = parse(typed, c5) catch e { return e.message }
  "accepted"
}

test "copies of a formula are equal, whatever their case and spacing" {
  original = parse("=ROUND(C4*$B$1+$A5+B$2,2)", c5)
  expect parse("= round( c5 * $b$1 + $a6 + (b$2), 2.0 )", c6) == original
  expect parse("=ROUND(D4*$B$1+$A5+C$2,2)", d5) == original
}

test "a formula that differs in one dollar sign or one number isn't a copy" {
  odd = each("=C5*B$1+1", "=C5*$B1+1", "=$C5*$B$1+1", "=C4*$B$1+1", "=C5*$B$2+1", "=C5*$B$1+2")
  expect parse(odd, c6) != parse("=C4*$B$1+1", c5)
}

test "operators group as they do in a spreadsheet" {
  expect parse("=1+2*3^4<5", c5) == parse("=(1+(2*(3^4)))<5", c5)
  expect parse("=1-2-3", c5) == parse("=(1-2)-3", c5)
  expect parse("=-A1^2^3", c5) == parse("=((-A1)^2)^3", c5)
}

test "constants" {
  expect parse(each("-3.5%", " -0.035 ", "=-35e-3"), c5)
    == :literal(:number(number.Number { units: -35_000_000_000_000_000 }))
  expect parse(each("TRUE", "=true", "+1"), c5) == :literal(:number(number.one))
  expect parse(each("#REF!", "=#REF!"), c5) == :literal(:fault(:bad_reference))
  expect parse(" ", c5) == :literal(:blank)
  expect parse("'12", c5) == :literal(:text("12"))
  expect parse(`="a ""b"""`, c5) == :literal(:text(`a "b"`))

  label = each("Salary", "-", "2027 plan", "1e", "2027-01-07", ".")
  expect parse(label, c5) == :literal(:text(label))
}

test "mistakes are explained" {
  expect complaint("=1+") == "expected a number, a cell or a function"
  expect complaint("=XLOOKUP(A1,B1:C9,2)") == "XLOOKUP isn't a known cell or function"
  expect complaint("=ROUND(1)") == "ROUND can't take 1 argument"
  expect complaint("=SUM(A1:)") == "expected a cell after the colon"
  expect complaint(`="a`) == "a quote is never closed"
  expect complaint(each("0.1234567890123456789", "=0.1234567890123456789"))
    == "0.1234567890123456789 is too large, or has more than eighteen decimal places"
}

expect complaint(each("=A1:A2", "=ABS(A1:A2)", "=A0", "=(1", "=1 2", "=")) != "accepted"

test "a formula can't be deep enough to overflow the stack" {
  expect complaint("={each("(", "-", "1+", "ABS(").repeat(5000)}1")
    == "the formula has more than 4096 parts"
}

test "a table has to be a range, and a lookup's other arguments can't be" {
  expect complaint("=INDEX({each("A1", "7", "A:B", "#REF!", "IF(1,A1,A2)")},1)")
    == "the table of INDEX must be a range, such as D2:E5"
  expect complaint(each("=INDEX(A1:A2,B1:B2)", "=INDEX(A1:A2+1,1)", "=INDEX(A1:A2)")) != "accepted"
}
