import ./cell
import ./evaluate
import ./sheet { Sheet }

// What a formula shows in Z99 of this sheet.
fn shown(text: Str, typed: Str) -> Text {
  home = Address { row: 99, column: 26 }
  evaluate.value_of(cell.parse(typed, home), home, Sheet.parse(text).values).shown()
}

const factors = "1,2,3\n4,,#NUM!"

test "INDEX fetches one cell, and drops fractions" {
  expect shown(factors, each("=INDEX(A1:C2,2,1)", "=INDEX(C2:A1,2.9,1.9)", "=INDEX(A1:A2,2)"))
    == "4"
  expect shown(factors, each("=INDEX(B1:C1,2)", "=INDEX(B1:C1,1,2)", "=INDEX(C1:C1,1)")) == "3"
  expect shown(factors, "=INDEX(A1:C2,2,3)") == "#NUM!"
}

test "a fetched blank is 0, and equals empty text" {
  expect shown(factors, each("=INDEX(A1:C2,2,2)", "=INDEX(A1:Y1048576,1048576,25)")) == "0"
  expect shown(factors, each(`=INDEX(A1:C2,2,2)=""`, "=INDEX(A1:C2,2,2)=0")) == "1"
}

test "errors come first, then positions below 1, and then those beyond the table" {
  (positions, code) = each(
    (`"x",1/0`, "#DIV/0!"),
    ("0,1/0", "#DIV/0!"),
    (`9,"x"`, "#VALUE!"),
    ("0.9,1", "#VALUE!"),
    ("9,-1", "#VALUE!"),
    ("B2", "#VALUE!"),
    ("3,1", "#REF!"),
    ("1,9E12", "#REF!"),
    ("1", "#REF!"),
  )
  expect shown(factors, "=INDEX(A1:C2,{positions})") == code
}
