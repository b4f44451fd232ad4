const pension: [u8] = embed "../examples/pension.csv"

// Each region, with a ! before each of its exceptions.
fn found(text: Str) -> Text {
  find_regions(Sheet.parse(text))
    .map(each => {
      odd = each.exceptions.keys().map(position => "!{each.strip.at(position)}")
      "{each.strip.start()}:{each.strip.end()}{odd.join("")}"
    })
    .join(" ")
}

// Column A holds numbers, and each letter of `plan` fills a cell of column B.
fn found_in_column(plan: Str) -> Text {
  var text = ""
  for index, letter in plan.bytes {
    typed = match letter {
      'p' => "=A{index + 1}*2"
      'q' => "=A{index + 1}*3"
      '$' => "=$A{index + 1}*2"
      else => "{Char(letter)}"
    }

    text.add("1,{typed}\n")
  }

  found(text)
}

expect found(pension.utf8_lossy()) == "D7:D46!D25 E7:E46 F7:F46!F33 A8:A46 B8:B46!B19 C8:C46"

test "anything between copies is an exception, even with the same value" {
  expect found_in_column(each("pp2pp", "ppqpp", "pp$pp", "pp pp", "ppxpp")) == "B1:B5!B3"
  expect found_in_column("p7p") == "B1:B3!B2"
  expect found_in_column("pqqppp") == "B1:B6!B2!B3"
  expect found_in_column("pp7777p") == "B1:B7!B3!B4!B5!B6"
}

expect found_in_column(each("p", "777", "p777p")) == ""

test "a change of rule starts a new region" {
  expect found_in_column("ppppqqq") == "B1:B4 B5:B7"
  expect found_in_column("ppqpppqqqqqqq") == "B1:B6!B3 B7:B13"
  expect found_in_column("ppppqqqpppp") == "B1:B11!B5!B6!B7"
  expect found_in_column("ppppqqqp") == "B1:B4 B5:B8!B8"
}

test "a row of headings or an empty row ends a table" {
  expect found("1,=A1\n1,=A2\n{each("", "Age,Pay")}\n1,=A4\n1,=A5") == "B1:B2 B4:B5"
}

test "formulas may be copied across" {
  expect found("Year,1,=B1+1,=C1+1,=D1+1,=E1+1,=F1+1\nAge,1,=B2+1,=C2+1,9,=E2+1,=F2+1")
    == "C1:G1 C2:G2!E2"
}

// B's formula is dragged over C and D in each row that `plan` marks with a >.
fn found_after_dragging(plan: Str) -> Text {
  var text = ""
  for index, letter in plan.bytes {
    (row, c, d) = if letter == '>' { (index + 1, 2, 2) } else { (index + 1, 3, 4) }
    text.add("1,=A{row}*2,=B{row}*{c},=C{row}*{d}\n")
  }

  found(text)
}

test "a neighbor's formula doesn't make a region of its own inside a longer one" {
  expect found_after_dragging("..>..") == "B1:B5 C1:C5!C3 D1:D5!D3"
  expect found_after_dragging("..>.>..") == "B1:B7 C1:C7!C3!C5 D1:D7!D3!D5"
}

test "the first and last cells may be exceptions too" {
  expect found_in_column(each("7ppp7", "qpppq")) == "B1:B5!B1!B5"
  expect found_in_column("ppppqq") == "B1:B6!B5!B6"
  expect found("1,,=A1+B1\n1,5,=A2+B2\n1,,7") == "C1:C3!C3"
}

test "a run of data or a new rule isn't a list of exceptions" {
  expect found_in_column("7777ppp") == "B5:B7"
  expect found_in_column("ppqq") == "B1:B2 B3:B4"
  expect found_in_column("pppppq7qq") == "B1:B5 B6:B9!B7"
}

test "starting values, inputs and totals aren't exceptions" {
  expect found("{each("", "Pay")}\n5\n=A2+1\n=A3+1\n=A4+1\n=SUM(A2:A5)") == "A3:A5"
  expect found("=A2+1\n=A3+1\n=A4+1\n5\n=SUM(A1:A4)") == "A1:A3"
  expect found("1,5\n1,=A2*$B$1\n1,=A3*$B$1") == "B2:B3"
  expect found("5\n9\n=A2+1\n=A3+1\n=A4+1") == "A2:A5!A2"
}

test "text at the end is an exception only if the table goes on beside it" {
  expect found("1,1\n=A1+1,=B1*2\n=A2+1,=B2*2\n7+0,=B3*2") == "A2:A4!A4 B2:B4"
  expect found("1,1\n=A1+1,=B1*2\n=A2+1,=B2*2\nTotal,=SUM(B1:B3)") == "A2:A3 B2:B3"
}

// B2:B5 are copies, between the rows that are given.
fn found_between(top: Str, bottom: Str) -> Text {
  found("{top}\n100,=A2*0.08\n100,=A3*0.08\n100,=A4*0.08\n100,=A5*0.08\n{bottom}")
}

test "a formula that's cleared or typed over in a table's last row is an exception" {
  expect found_between("Pay,Paid", each(",50", "100,", "100,Retired")) == "B2:B6!B6"
  expect found("Pay,Paid\n{each(",50", "100,", "100,New")}\n100,=A3*0.08\n100,=A4*0.08")
    == "B2:B4!B2"
}

test "a heading, a total or a column that stops isn't an edit at the end" {
  expect found_between(each("Pay,Paid", ",2027"), each("", "Total,32", "=SUM(A2:A5),", ",=B5*2"))
    == "B2:B5"
  expect found_between("Pay,Paid", each("100,\n100,", "100,Retired\n100,Retired", ",50\n,60"))
    == "B2:B5"
  expect found_between("2027,Paid", "") == "B2:B5"
  expect found("Year,Age,Pay,Tax\n1,60,5,1\n2,61,5,1\nTotal,,=SUM(C2:C3),=SUM(D2:D3)") == "C4:D4"
  expect found("Pot,Interest\n100,\n=A2+B2+5,=A3*0.05\n=A3+B3+5,=A4*0.05") == "A3:A4 B3:B4"
}

// README.md lists these. Each cell is still kept, which the check on every translation shows.
test "where the listing of hand edits stops" {
  expect found("1\n=A1+1\n=A2+1\n{each("", "Retired")}\n7\n=A5+1\n=A6+1") == "A2:A3 A6:A7"
  expect found("1,1\n1,=B1+A2\n1,=B2+A3\n\n1,=B4+A5\n1,=B5+A6") == "B2:B3 B5:B6"
  expect found("1\n=A1+1\n=A2+1\nRetired") == "A2:A3"
  expect found_in_column(each(" ppp", "xppp")) == "B2:B4"
  expect found_between("Pay,Paid", ",=A6*0.09") == "B2:B5"
  expect found_between("Pay,Paid", "100,\n100,7") == "B2:B6!B6"
  expect found("Pay,Tax,All\n1,1,=SUM(A2:B2)\n1,1,=SUM(A3:B3)\n1,1,") == "C2:C3"
  expect found("=$Z$1\n=$Z$1\n=$Z$2,=$Z$2,=$Z$2,=$Z$2,=$Z$2\n=$Z$1\n=$Z$1") == "A1:A2 A3:E3 A4:A5"
}

test "a cell that's cleared or turned to text is listed when the years beside it are text" {
  odd = each("", "Retired")
  expect found(
    "Year,Pot\n27/28,100\n28/29,=B2*2\n29/30,=B3*2\n30/31,{odd}\n31/32,=B5*2\n32/33,=B6*2"
  ) == "B3:B7!B5"
  expect found("Year,Pot\n27/28,100\n28/29,{odd}\n29/30,=B3*2\n30/31,=B4*2") == "B3:B5!B3"
  expect found("1\n=A1+1\n=A2+1\n{odd}\n=A4+1\n=A5+1") == "A2:A6!A4"
}

test "tables of one column that share a formula stay apart" {
  expect found("1\n=A1+1\n=A2+1\n\nPot\n1\n=A6+1\n=A7+1") == "A2:A3 A7:A8"
  expect found("Pot\n=SUM(A1)\n=SUM(A2)\n\nPot\n=SUM(A5)\n=SUM(A6)") == "A2:A3 A6:A7"
  expect found("=$Z$1\n=$Z$1\nPot\n=$Z$1\n=$Z$1") == "A1:A2 A4:A5"
}

test "an edit in the last row is listed when the loop reads a running sum of its own cells" {
  rows = "Interest,Pot\n9,=SUM(A$2:A2)\n=B2/9,=SUM(A$2:A3)\n=B3/9,=SUM(A$2:A4)\n=B4/9,=SUM(A$2:A5)"
  expect found("{rows}\n7,=SUM(A$2:A6)") == "B2:B6 A3:A6!A6"
}

// Each word of `plan` is a row, from B2 on. A p, q or r reads the cell on its left, and _ is blank.
// Column A holds `first`.
fn found_in_rows(plan: Str, first: Str = "Pay") -> Text {
  var text = "\n"
  for index, word in plan.words().list() {
    text.add(first)
    for at, letter in word.bytes {
      text.add(match letter {
        'p' | 'q' | 'r' => ",={grid.column_letters(at + 1)}{index + 2}*{letter}"
        '_' => ","
        else => ",{Char(letter)}"
      })
    }

    text.add("\n")
  }

  found(text)
}

test "a row that's typed over counts towards a block's height, and a column towards its width" {
  expect found_in_rows("1ppp 1{each("777", "xxx")} 1ppp") == "C2:C4!C3 D2:D4!D3 E2:E4!E3"
  expect found_in_rows("1p7p 1p7p") == "C2:E2!D2 C3:E3!D3"
  expect found_in_rows("1pp 177 1pp 177 1pp", "2027") == "C2:C6!C3!C5 D2:D6!D3!D5"
  expect found_in_rows("1pppp 17777 1pppp") == "C2:F2 C4:F4"
}

test "inputs, subtotals and spacers between loops that go across don't turn them" {
  expect found_in_rows("1ppp 1777 1ppp 1777 1ppp") == "C2:E2 C4:E4 C6:E6"
  expect found_in_rows("1ppp 1ppp 1qqq 1ppp") == "C2:E2 C3:E3 C4:E4 C5:E5"
  expect found_in_rows("1ppp 1ppp ____ 1ppp", "") == "C2:E2 C3:E3 C5:E5"
}

// README.md gives this limit. The 999 is the only edit.
test "rows of inputs can turn a table of a few years, and hide its edit" {
  ann = "Ann pay,100,110,120,130\nAnn pot,1000,=B2+C1,=C2+D1,999"
  bob = "Bob pay,200,210,220,230\nBob pot,2000,=B4+C3,=C4+D3,=D4+E3"
  expect found(ann) == "C2:E2!E2"
  expect found("{ann}\n{bob}") == "C2:C4!C3 D2:D4!D3"
}

// The regions of a plan that go across.
fn found_across(plan: Str) -> Text {
  found_in_rows(plan).words().filter(word => word.cut(':').1?.get(0) != word.get(0)).join(" ")
}

test "a block follows a taller one only from three rows, if it touches it in just its columns" {
  tall = "1ppppp ".repeat(5)
  expect found_across(tall + "1qqqqq ".repeat(3)) == ""
  expect found_across(tall + "1qqqqq 177777 1qqqqq") == ""
  expect found_across(tall + "1qqqqq ".repeat(4) + "1rrrrr ".repeat(3)) == ""
  expect found_across(tall + "1qqqqq ".repeat(3) + "1rrrrr ".repeat(3)) == "C10:G10 C11:G11 C12:G12"
  expect found_across(tall + "_1qqqq ".repeat(3)) == "D7:G7 D8:G8 D9:G9"
  expect found_across(tall + "1qqqqqq ".repeat(3)) == "C7:H7 C8:H8 C9:H9"
  expect found_across(tall + "_ " + "1qqqqq ".repeat(3)) == "C8:G8 C9:G9 C10:G10"
}

test "a block that's turned doesn't turn its formula's other blocks" {
  expect found_across("1pppp ".repeat(4) + "1qqqq ".repeat(3) + "_ 1qqq 1qqq") == "C10:E10 C11:E11"
}

test "a number typed over a sum with a blank end is listed, even at the top of its column" {
  sums = "1,1,=SUM(A2:B2)\n1,1,=SUM(A3:B3)"
  expect found("{each("1,", ",1")},999\n{sums}") == "C1:C3!C1"
  expect found("{each(",", "Pay,")},2027\n{sums}") == "C2:C3"
}

test "a starting value isn't an edit, though the row before it has no payment" {
  pots = "1,100,1000\n2,100,=C2+B2\n3,100,=C3+B3\n4,100,=C4+B4"
  expect found("{each("", "0", "Year,,Pot", "0,,Pot")}\n{pots}") == "C3:C5"
}

test "a row holds results only if no formula carries on into it, even past an edit" {
  rows = "1,60,1000\n2,=B1+1,=C1*2\n3,=B2+1,=C2*2\n4,70,=C3*2"
  expect found("{rows}\nFinal,=C4/20,9999") == "B2:B4!B4 C2:C4"
  expect found("{rows}\nFinal,=B4+1,9999") == "B2:B5!B4 C2:C5!C5"
}

test "a row doesn't hold results if the loop's last row begins with text too" {
  expect found("Ann,1,=B1*2\nBob,1,=B2*2\nCy,1,9999") == "C1:C3!C3"
}

test "text that's typed over a loop's end isn't taken for its own row's label" {
  expect found(",100\n,Retired\n,=B2*2\n,=B3*2") == "B2:B4!B2"
}

test "a result under a loop that goes up doesn't make an edit of its starting value" {
  expect found("1,5,=C2+B2\n2,5,=C3+B3\n3,5,1000\nCost,,=C1/20") == "C1:C2"
}

test "other columns between like ones don't turn a table whose values run both ways" {
  rows = [2, 3, 4].map(row => {
    "1,=B{row - 1}+A{row},=A{row}*2,=D{row - 1}+C{row},=E{row - 1}+D{row}"
  })

  expect found("1,1,,1,1\n{rows.join("\n")}") == "B2:B4 C2:C4 D2:D4 E2:E4"
}
