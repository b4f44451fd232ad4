import ./finder

// The names of the series, and then those of the lone cells.
fn named(text: Str) -> Text {
  source = Sheet.parse(text)
  names = Names.new(source, finder.find_regions(source))
  (names.all_series().map(series => series.name) + names.lone_cells.values()).join(" ")
}

fn with_headings(headings: Str) -> Text { named("{headings}\n1,=A2\n2,=A3") }

test "headings become names" {
  expect with_headings("Pay (£ a year),Rate %") == "pay_a_year rate_percent"
  expect with_headings("Âge\u{a0}légal,2027 plan") == "âge_légal _2027_plan"
  expect with_headings(",---") == "column_a column_b"
}

test "names never clash with each other or with the language" {
  expect with_headings("PAY,Pay") == "pay_2 pay"
  expect with_headings("End,Sum") == "end_2 sum_2"

  word = each("index", "match", "vlookup", "hlookup", "iferror")
  expect with_headings("Pay,{word}") == "pay {word}"
}

test "each table has its own headings" {
  expect named("Pay\n1\n=A2+1\n=A3+1\n\nPension\n1\n=A7*2\n=A8*2") == "pay pension"
  expect named("Pay,1,=B1+1,=C1+1\nTax,=B1/5,=C1/5,=D1/5") == "pay tax"
}

expect named("Status,Due\nActive,=A2=1\nRetired,=A3=1\nActive,=A4=1") == "status due"
expect named("Rate,,5%,7\n\nFee,Ages\n2,60\n,65") == "rate fee"

test "text inside a table doesn't take the place of its heading" {
  expect named("Pay,Growth\n100,n/a\n110,=A3/A2\n120,=A4/A3") == "pay growth"
  expect named("Status,Pay\nActive,100\nActive,=B2*(A3=1)\nRetired,=B3*(A4=1)") == "status pay"
  expect named("Pot\n1\n=A2+1\nRetired\n=A4+1\n=A5+1") == "pot"
}

test "a heading that its loop reads still names it, with a rate in the same row" {
  expect named("Pot,,Rate,3%\n=SUM(A1)+1\n=SUM(A2)+1") == "pot rate"
}

test "a heading beside a number isn't an entry of the table above" {
  above = each("Plan", "Rate,3%", "Item,Value\n5,3%\n")
  row = above.count("\n") + 3
  expect named("{above}\nPay,2027\n1,=A{row}\n2,=A{row + 1}").words().has("pay")
}
