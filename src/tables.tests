import ./writer { program_for }

// How a formula is written when it stands below the sheet.
fn written_below(text: Str, typed: Str) -> Text {
  last = program_for("{text}\n\n,,,,,,\"={typed}\"").lines().last() else panic("it has lines")
  last.cut_text(" = ").1 else panic("it ends with the formula")
}

test "a table's corners are named by their columns, or by their rows if it lies across" {
  (typed, expected) = each(
    ("VLOOKUP(1,B2:C3,2)", "vlookup(1, single[2]:joint[3], 2)"),
    ("INDEX(C2:B3,1,1)", "index(joint[2]:single[3], 1, 1)"),
    ("HLOOKUP(1,B2:C3,2)", "hlookup(1, early[B]:late[C], 2)"),
    ("VLOOKUP(1,B3:C3,2)", "vlookup(1, late[B]:late[C], 2)"),
    ("INDEX(B2:B3,MATCH(1,B2:C2))", "index(single[2]:single[3], match(1, early[B]:early[C]))"),
  )
  expect written_below(",Single,Joint\nEarly,1,2\nLate,3,4", typed) == expected
}

test "a corner that moves is named along its loop" {
  sliding = "Key,Line\na,\"=MATCH(1,A2:A5)\"\nb,\"=MATCH(1,A3:A6)\"\nc\nd\ne"
  expect program_for(sliding).contains("match(1, key[row]:key[row + 3])")

  own_row = program_for("Low,High\n1,2,\"=INDEX(A2:B2,1)\"\n3,4,\"=INDEX(A3:B3,1)\"")
  expect own_row.contains("index(low[row]:high[row], 1)") and not own_row.contains("\nrow ")
}

test "a table's range may take in its title and its headings, and run on" {
  text = "Bands\n{each("", "Rates")}\nAge,Rate{each("", ",,7")}\n18,5%\n30,7%\n\nFee\n1\n2"
  expect written_below(text, "VLOOKUP(1,A1:B1048576,2)") == "vlookup(1, age[1]:rate[1048576], 2)"
}

test "a table's entries don't name it, even if it has nothing but text" {
  top = each(1, 2)
  text = "Grade,Plan\nStaff,Basic\nManager,Plus\n\nDirector,Top\nChair,Top"
  expect written_below(text, "VLOOKUP(1,A{top}:B6,2)") == "vlookup(1, grade[{top}]:plan[6], 2)"
  expect written_below("Staff,5%\nManager,8%", "VLOOKUP(1,A1:B2,2)")
    == "vlookup(1, column_a[1]:column_b[2], 2)"
}

test "neither a first entry of nothing but text, nor a title, is taken for a table's heading" {
  text = each("Key,Rate\nCasual,n/a\nStaff,5%\nManager,8%", "Bands\nKey,Rate,,5\n18,1\n30,2")
  expect written_below(text, "VLOOKUP(1,A2:B4,2)") == "vlookup(1, key[2]:rate[4], 2)"
  expect written_below("Bands\nAge\n18\n30", "MATCH(1,A2:A4)") == "match(1, age[2]:age[4])"
}
