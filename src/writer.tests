import ./finder
import ./number

fn written(text: Str) -> Text {
  source = Sheet.parse(text)
  write(source, finder.find_regions(source)).trim_end()
}

test "a column with an exception" {
  expect written("Rate,10%\n\nPot\n100\n=A4*(1+$B$1)\n150\n=A6*(1+$B$1)\n\nMost,=MAX(A4:A7)") == """
    // 3 formulas, 1 copied region, 1 exception

    column pot @ A

    A1 = "Rate"
    A3 = "Pot"
    A9 = "Most"

    rate @ B1 = 0.1
    pot[4] = 100

    loop pot: row 5 to 7
      pot[row] = pot[row - 1] * (1 + rate)  // running value
        except pot[6] = 150  // A6: typed in; the loop would give 121
    end

    most @ B9 = max(pot[4]:pot[7])
    """
}

test "a row that runs backward over data" {
  expect written("Due,1,2,3\nReserve,=B1+C2,=C1+D2,=D1+E2") == """
    // 3 formulas, 1 copied region, 0 exceptions

    row due @ 1
    row reserve @ 2

    data A1:A2 = "Due", "Reserve"

    data due[B]:due[D] = 1, 2, 3

    loop reserve: col D to B
      reserve[col] = due[col] + reserve[col + 1]  // running value
    end
    """
}

test "only the parentheses that matter are kept" {
  typed =
    each("B1 * (C1 * D1)", "B1 - C1 - D1", "(B1 + 1) * -2", "-(B1 ^ 2)", "-B1 ^ 2", "(B1 < 1) + 1")
  expect written("=(({typed}))") == "// 1 formula, 0 copied regions, 0 exceptions\n\nA1 = {typed}"
}

test "long data is wrapped" {
  lines = written("123456\n".repeat(40)).lines()[2..].map(line => line.size)
  expect lines.size == 4 and lines.all(size => size <= 100)
}

// The comments after the summary.
fn comments(text: Str) -> Text {
  written(text).lines()[1..].filter_map(line => line.cut_text("// ").1).join("\n")
}

test "each exception is compared with its loop" {
  (typed, remark) = each(
    ("4", "typed in; the loop would give the same"),
    ("", "left blank; the loop would give 4"),
    ("=A2*3", "another formula, giving 6; the loop would give 4"),
  )
  expect comments("1,=A1*2\n2,{typed}\n3,=A3*2") == "B2: {remark}"
}

expect comments("1,=SUM(A$1:A1)\n2,=SUM(A$1:A2)")
  == "running value, over a range with one end fixed"

expect comments("1,=A1\n1,=A2\n1,=-A3\n1,=-A4") == "the formula changes at B3: B1:B2 has another"

test "warnings name where a fault begins, and amounts that are text" {
  expect comments("=1/0,=A1+1") == "Warning: A1 gives #DIV/0!"
  expect comments(`"£42,000",Year 1`)
    == `Warning: A1 holds "£42,000", which is text and not a number`
}

test "reading another table in the same column isn't a running value" {
  expect comments("1\n2\n\n=A1*2\n=A2*2") == ""
}

test "an amount with a typeset minus, or in rupees, has a warning" {
  amount = each("−500", "₹42000")
  expect comments("{amount}\n10\n=SUM(A1:A2)")
    == "Warning: A1 holds \"{amount}\", which is text and not a number"
}

test "however an amount is written, a sum either counts it or has a warning" {
  sign = each("", "+", "-", "−", "–")
  figure = "42{each("", ",", " ", "\u{202f}", "'", "’")}000"
  (before, after) =
    each(("", ""), ("£", ""), ("₹", ""), ("US$", ""), ("CHF ", ""), ("", " zł"), ("", " p.a."))
  text = "\"{sign}{before}{figure}{after}\"\n=SUM(A1:B1)"
  is_counted = Sheet.parse(text).value(Address { row: 2, column: 1 }) != :number(number.zero)
  expect comments(text).starts_with("Warning: A1 holds") != is_counted
}

test "a formula isn't said to change between two loops that both have it" {
  expect not comments("1,=A1\n1,=A2\n1,=-A3\n1,x\n1,\n1,=A6*2\n1,=A7\n1,=A8").contains("changes")
}

test "a change of formula is reported just where a loop directly follows a different one" {
  kinds = ["=$Z$3", "=$Z$4", "7", "x", ""]
  edits = List.filled_by(each(0..=4), _ => each(kinds))
  column: List<Str> = ["=$Z$1", "=$Z$1"]
  last = each("=$Z$1", "=$Z$2")
  text = (column + edits + [last, last]).map(typed => "1,{typed}\n").join("")

  // Each loop's first line is "loop NAME: row FIRST to LAST".
  loops = written(text).split_text("\nloop ").list()[1..].map(part => part.lines())
  for at in 1..loops.size {
    (before, after) = (loops[at - 1], loops[at])
    ends = before[0].words().get(4)?.to_int() else panic("a loop has a last row")
    follows = after[0].words().get(2)?.to_int() == ends + 1
    formulas = [before, after].map(lines => lines.filter_map(line => line.cut_text("[row] = ").1))
    expect after[1].contains("the formula changes") == (follows and formulas[0] != formulas[1])
  }
}

// How a formula is written when it stands below the sheet.
fn written_below(text: Str, typed: Str) -> Text {
  last = written("{text}\n\n,,,,,,\"={typed}\"").lines().last() else panic("it has lines")
  last.cut_text(" = ").1 else panic("it ends with the formula")
}

test "a table's corners are named by their columns, or by their rows if it lies across" {
  (typed, expected) = each(
    ("VLOOKUP(1,B2:C3,2)", "vlookup(1, single[2]:joint[3], 2)"),
    ("INDEX(C2:B3,1,1)", "index(joint[2]:single[3], 1, 1)"),
    ("HLOOKUP(1,B2:C3,2)", "hlookup(1, early[B]:late[C], 2)"),
    ("VLOOKUP(1,B3:C3,2)", "vlookup(1, late[B]:late[C], 2)"),
    ("INDEX(B2:B3,MATCH(1,B2:C2))", "index(single[2]:single[3], match(1, early[B]:early[C]))"),
  )
  expect written_below(",Single,Joint\nEarly,1,2\nLate,3,4", typed) == expected
}

test "a table's range may take in its title and its headings, and run on" {
  text = "Bands\n{each("", "Rates")}\nAge,Rate{each("", ",,7")}\n18,5%\n30,7%\n\nFee\n1\n2"
  expect written_below(text, "VLOOKUP(1,A1:B1048576,2)") == "vlookup(1, age[1]:rate[1048576], 2)"
}

test "a table's entries don't name it, even if it has nothing but text" {
  top = each(1, 2)
  text = "Grade,Plan\nStaff,Basic\nManager,Plus\n\nDirector,Top\nChair,Top"
  expect written_below(text, "VLOOKUP(1,A{top}:B6,2)") == "vlookup(1, grade[{top}]:plan[6], 2)"
  expect written_below("Staff,5%\nManager,8%", "VLOOKUP(1,A1:B2,2)")
    == "vlookup(1, column_a[1]:column_b[2], 2)"
}

test "a corner that moves is named along its loop" {
  sliding = "Key,Line\na,\"=MATCH(1,A2:A5)\"\nb,\"=MATCH(1,A3:A6)\"\nc\nd\ne"
  expect written(sliding).contains("match(1, key[row]:key[row + 3])")

  own_row = written("Low,High\n1,2,\"=INDEX(A2:B2,1)\"\n3,4,\"=INDEX(A3:B3,1)\"")
  expect own_row.contains("index(low[row]:high[row], 1)") and not own_row.contains("\nrow ")
}

// The comments on a formula in A4, below a table in A1:B3.
fn comments_below(rows: Str, typed: Str) -> Text { comments("{rows}\n\"={typed}\"") }

test "a failed search has a warning, and a fault that a lookup passes on has none" {
  rows = "1,#N/A\n#N/A,5\n3,#REF!"
  own = "Warning: B1 gives #N/A\nWarning: A2 gives #N/A\nWarning: B3 gives #REF!"
  for typed in ["VLOOKUP(2,A1:B3,2,0)", "MATCH(2,A1:A3,0)+B1", "MATCH(1,A1:B3)"] {
    expect comments_below(rows, typed) == "{own}\nWarning: A4 gives #N/A"
  }

  expect comments_below(rows, "INDEX(A1:B3,4,1)") == "{own}\nWarning: A4 gives #REF!"
  for typed in [
    "VLOOKUP(1,A1:B3,2,0)", "MATCH(0,A1:A3)", "MATCH(B1,A1:A3,0)", "B1+MATCH(2,A1:A3,0)",
  ] {
    expect comments_below(rows, typed) == own
  }
}

test "a cell where IFERROR catches a fault has a warning, which names the first" {
  typed = each(
    "IFERROR(1/0,0)",
    "-IFERROR(1,2)+IFERROR(1/0,0)+IFERROR(#N/A,0)",
    "IFERROR(IFERROR(1/0,#N/A),0)",
    "IFERROR(1/0,IFERROR(#N/A,0))",
    "IF(0,IFERROR(#N/A,0),MAX(1,IFERROR(1/0,0),IFERROR(#N/A,0)))",
    "IF(IFERROR(1/0,1),IFERROR(#N/A,0))",
  )
  expect comments("\"={typed}\"") == "Warning: A1 hides #DIV/0! with IFERROR"
}

expect comments(each(`"=IFERROR(1,IFERROR(1/0,0))"`, `"=IF(0,IFERROR(1/0,0))"`)) == ""

test "a hidden fault comes in cell order, after any other warning for its cell" {
  expect comments(`"=IFERROR(C1,1/0)","=IFERROR(C1,C1)",=1/0`) == """
    Warning: A1 gives #DIV/0!
    Warning: A1 hides #DIV/0! with IFERROR
    Warning: B1 hides #DIV/0! with IFERROR
    Warning: C1 gives #DIV/0!
    """
}

test "a table slides only if both corners move along the loop, and it's longer than a cell" {
  (first, second, slides) = each(
    ("C1:D2", "C2:D3", true),
    ("$D2:$C1", "$D3:$C2", true),
    ("C$1:D$2", "C$1:D$2", false),
    ("C$1:D2", "C$1:D3", false),
    ("C1:F1", "C2:F2", false),
  )
  text = "\"=INDEX({first},1,1)\"\n\"=INDEX({second},1,1)\""
  expect comments(text).contains("A1:A2 looks up a table that moves") == slides
}

test "each region with a sliding table has one warning, after those for cells" {
  text = """
    ,"=INDEX(B7:C7,1)","=INDEX(C7:D7,1)"
    "=INDEX(F2:F3,1)+INDEX(G2:G3,1)",=SUM(F2:F3)
    "=INDEX(F3:F4,1)+INDEX(G3:G4,1)",=SUM(F3:F4)
    =1/0
    """
  expect comments(text) == """
    Warning: A4 gives #DIV/0!
    Warning: B1:C1 looks up a table that moves as it's copied
    Warning: A2:A3 looks up a table that moves as it's copied
    """
}

test "a key such as M001 has a warning only where a banded search or a sum reads it" {
  rows = "1,P1\nM001,5\n3,0"
  for typed in ["VLOOKUP(1,A1:B3,2,0)", "MATCH(1,A1:A3,B3)", "INDEX(A1:B3,2,1)"] {
    expect comments_below(rows, typed) == ""
  }

  for typed in [
    "VLOOKUP(1,A1:B3,2)", "MATCH(1,A1:A3,B2)", "MATCH(1,A2:B2,-1)", "MATCH(MIN(A1:A3),A1:A3,0)",
    "IF(0,VLOOKUP(1,A1:B3,2),7)",
  ] {
    expect comments_below(rows, typed) == `Warning: A2 holds "M001", which is text and not a number`
  }

  expect comments_below(rows, "HLOOKUP(1,A1:B3,2)")
    == `Warning: B1 holds "P1", which is text and not a number`
}

expect comments_below("1,5\n2,\"£42,000\"\n3,7", "VLOOKUP(1,A1:B3,2,0)")
  == `Warning: B2 holds "£42,000", which is text and not a number`

test "neither a first entry of nothing but text, nor a title, is taken for a table's heading" {
  text = each("Key,Rate\nCasual,n/a\nStaff,5%\nManager,8%", "Bands\nKey,Rate,,5\n18,1\n30,2")
  expect written_below(text, "VLOOKUP(1,A2:B4,2)") == "vlookup(1, key[2]:rate[4], 2)"
  expect written_below("Bands\nAge\n18\n30", "MATCH(1,A2:A4)") == "match(1, age[2]:age[4])"
}

// The warnings for A1, when two formulas use it as `usage` says, in a branch that isn't taken.
fn warnings_for(typed: Str, usage: Str) -> Text {
  formula = "\"=IF(0,-({usage}))\""
  comments("{typed}\n\n{formula},{formula}")
    .lines()
    .filter(line => line.contains("A1 holds"))
    .join("\n")
}

test "text with a digit has one warning wherever it's ordered or added up, even if it's worked out" {
  text = each("15/03/1999", "1-Mar-10", "GBP 42000", "£42000")
  typed = each("{text}", "=C1,,{text}")
  symbols = ["<", "<=", ">", ">="]
  words = ["SUM", "AVERAGE", "MIN", "MAX"]
  at = each(0..4)
  for usage in [
    "A1{symbols[at]}5",
    "5{symbols[at]}$A$1",
    "{words[at]}(A1)",
    "{words[at]}(5,A1)",
    "{words[at]}(A1:A1)",
    "{words[at]}(A1:B2)",
  ] {
    expect warnings_for(typed, usage)
      == "Warning: A1 holds \"{text}\", which is text and not a number"
  }
}

test "a date that's only copied or matched has no warning, and nor has text without a digit" {
  for usage in ["A1", "A1=B1", "A1<>B1", "MATCH(A1,B1:B2,0)", "SUM(A1=B1)", "AND(A1,1)"] {
    expect warnings_for("15/03/1999", usage) == ""
  }

  expect warnings_for(each("Retired", "#NAME?", "5"), "MAX(A1,A1<B1)") == ""
}
