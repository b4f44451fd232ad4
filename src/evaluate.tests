import ./cell

// A1 to A5 hold 10, "Pay", nothing, -4 and #N/A.
fn shown(typed: Str) -> Text {
  var values = Map<Address, Value>()
  values[Address { row: 1, column: 1 }] = :number(Number { units: 10 * number.one.units })
  values[Address { row: 2, column: 1 }] = :text("Pay")
  values[Address { row: 4, column: 1 }] = :number(Number { units: -4 * number.one.units })
  values[Address { row: 5, column: 1 }] = :fault(:not_available)

  home = Address { row: 1, column: 2 }
  value_of(cell.parse(typed, home), home, values).shown()
}

test "arithmetic is exact" {
  expect shown("=0.1+0.2") == "0.3"
  expect shown("=A1-A4*2/8") == "11"
  expect shown("=-A4^2") == "16"
  expect shown("=1/3*3") == "0.999999999999999999"
  expect shown("=ABS(A4)+ABS(A1)") == "14"
}

test "rounding" {
  expect shown("=ROUND(2.675,2)") == "2.68"
  expect shown("=ROUNDDOWN(-2.679,2)") == "-2.67"
  expect shown("=ROUNDUP(-2.671,2.9)") == "-2.68"
}

// The figures are from Python's decimal module.
test "fractional powers at the ends of the range" {
  expect shown("=9999999999999.999999999999999999^0.999999999999999999")
    == "9999999999999.999700663937910773"
  expect shown("=1.000817^36599.999999999999999999") == "9573228304059.133028786261353455"
  expect shown("=1E-18^-0.72") == "9120108393559.097421209594079187"
  expect shown("=1E-18^1.01") == "0.000000000000000001"
  expect shown(each("=1E-18^1.02", "=1E-18^36599.5", "=9E12^-36599.5", "=A3^0.5")) == "0"
  expect shown(each("=1E-18^-36599.5", "=9E12^36599.5", "=1^-36600.5", "=0^36600.5")) == "#NUM!"
  expect shown(each("=0^-36600.5", "=0^-36601")) == "#DIV/0!"
}

test "lists leave out text and blanks" {
  expect shown(each("=SUM(A1:A4)", "=SUM(A4:A1)", "=SUM(A1,A2,A3,-4)")) == "6"
  expect shown("=AVERAGE(A1:A4)") == "3"
  expect shown("=MIN(A1:A3)") == "10"
  expect shown("=MAX(A2:A4,-7)") == "-4"
  expect shown("=SUM(9e12,9e12,-9e12)") == "9000000000000"
}

expect shown(each("=A3", "=A3*2", "=MAX(A2:A3)", "=SUM(C1:XFD1048576)")) == "0"

test "conditions" {
  expect shown(each("=A1>A4", "=A1>=10", "=A4<0", "=A1<=10", "=A1<>A2", "=A1<A2")) == "1"
  expect shown(each(`=A2="pAY"`, `=A3=""`, "=A3=0", "=AND(A1:A4)", "=OR(0,A4)", "=NOT(A3)")) == "1"
  expect shown(each("=A1>10", "=A4>=0", "=A1<10", "=A1<=A4", "=A1<>10", `=0=""`)) == "0"
  expect shown(each("=AND(1,0)", "=OR(0,0)", "=NOT(A1)", "=IF(0,5)")) == "0"
  expect shown(each("=IF(A1,A2,1/0)", "=IF(A3,A5,A2)")) == "Pay"
}

test "faults" {
  expect shown(each("=1/A3", "=0^-1", "=AVERAGE(A2:A3)")) == "#DIV/0!"
  expect shown(each("=A2+1", "=-A2", "=IF(A2,1,2)", "=AND(A2:A3)")) == "#VALUE!"
  expect shown(each("=9e12+9e12", "=SUM(9e12,9e12)", "=1e7*1e7", "=-2^0.5", "=2^99")) == "#NUM!"
  expect shown(each("=A5", "=SUM(A1:A5)", "=A5=A5", "=A5+1/0")) == "#N/A"
  expect shown("=#REF!*2") == "#REF!"
}

test "IFERROR gives its first argument, unless that's an error" {
  expect shown(each("=IFERROR(A2,1/0)", "=IFERROR(A5,A2)", "=IFERROR(A2+1,A2)")) == "Pay"
  expect shown(`=IFERROR(A3,7)=""`) == "1"
  expect shown("=IFERROR(1/0,A5)") == "#N/A"
}
