import ./cell
import ./evaluate
import ./sheet { Sheet }

// What a formula shows in Z99 of this sheet.
fn shown(text: Str, typed: Str) -> Text {
  home = Address { row: 99, column: 26 }
  evaluate.value_of(cell.parse(typed, home), home, Sheet.parse(text).values).shown()
}

const factors = "1,2,3\n4,,#NUM!"

test "INDEX fetches one cell, and drops fractions" {
  expect shown(factors, each("=INDEX(A1:C2,2,1)", "=INDEX(C2:A1,2.9,1.9)", "=INDEX(A1:A2,2)"))
    == "4"
  expect shown(factors, each("=INDEX(B1:C1,2)", "=INDEX(B1:C1,1,2)", "=INDEX(C1:C1,1)")) == "3"
  expect shown(factors, "=INDEX(A1:C2,2,3)") == "#NUM!"
}

test "a fetched blank is 0, and equals empty text" {
  expect shown(factors, each("=INDEX(A1:C2,2,2)", "=INDEX(A1:Y1048576,1048576,25)")) == "0"
  expect shown(factors, each(`=INDEX(A1:C2,2,2)=""`, "=INDEX(A1:C2,2,2)=0")) == "1"
}

test "errors come first, then positions below 1, and then those beyond the table" {
  (positions, code) = each(
    (`"x",1/0`, "#DIV/0!"),
    ("0,1/0", "#DIV/0!"),
    (`9,"x"`, "#VALUE!"),
    ("0.9,1", "#VALUE!"),
    ("9,-1", "#VALUE!"),
    ("9,0", "#VALUE!"),
    ("0", "#VALUE!"),
    ("B2", "#VALUE!"),
    ("3,1", "#REF!"),
    ("1,9E12", "#REF!"),
    ("1", "#REF!"),
  )
  expect shown(factors, "=INDEX(A1:C2,{positions})") == code
}

// The numbers rise, and so do the texts.
const mixed = "0,',,Äb,5,äB,5,Öl,9"

test "a search sees only entries of its key's kind" {
  (arguments, position) = each(
    ("5,A1:I1", "7"),
    ("5,A1:I1,0", "5"),
    ("4.999999999999999999,A1:I1", "1"),
    (`"ÄB",A1:I1`, "6"),
    (`"äb",A1:I1,0`, "4"),
    (`"",A1:I1,0`, "2"),
    (`"",C1:I1,0`, "#N/A"),
    (`"5",A1:I1,0`, "#N/A"),
    ("C1,A1:I1,0", "1"),
    ("C1,B1:I1,0", "#N/A"),
    ("99,XFD1:B1", "8"),
  )
  expect shown(mixed, "=MATCH({arguments})") == position
}

test "bands that are out of order anywhere give no figure, and an error comes before that" {
  expect shown("1,2,4,3", "=MATCH(1,A1:D1)") == "#N/A"
  expect shown("4,3,1,2", "=MATCH(4,A1:D1,-1)") == "#N/A"
  expect shown("b,1,a,2", "=MATCH(1,A1:D1)") == "2"
  expect shown("2,1,#NUM!,#REF!", "=MATCH(1,A1:D1)") == "#NUM!"
}

test "only 0 or a blank asks for an exact search, and only MATCH has falling bands" {
  expect shown(mixed, "=HLOOKUP(6,A1:I1,1,{each("0.5", "-1")})") == "5"
  expect shown(mixed, each("=HLOOKUP(6,A1:I1,1,C1)", "=MATCH(6,A1:I1,-0.5)")) == "#N/A"
}

test "a search comes after errors in the arguments, and after bad positions" {
  expect shown(mixed, each(`=HLOOKUP(-1,A1:I1,"x",1/0)`, "=MATCH(1,A1:B2,1/0)")) == "#DIV/0!"
  expect shown(mixed, each("=HLOOKUP(#NUM!,A1:I1,1/0)", `=HLOOKUP(1,A1:I1,#NUM!,"x")`)) == "#NUM!"
  expect shown(mixed, each(`=HLOOKUP(-1,A1:I1,2,"x")`, "=HLOOKUP(-1,A1:I1,0)")) == "#VALUE!"
  expect shown("#NUM!", "=HLOOKUP(-1,A1:I1,2)") == "#REF!"
}
