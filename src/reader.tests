import ./program { output }

test "cells, names and data" {
  expect output("rate @ B2 = 5%  // note\ndata A1:B1 = \"x//\", -2\nA2 = rate * b[1]")
    == "x//,-2\n-0.1,0.05\n"
}

test "each turn of a loop runs its lines in order, and an exception replaces one" {
  text = """
    a[1] = 1
    loop both: row 1 to 4
      a[row] = b[row - 1] for 2 to 4
      b[row] = sum(a[1]:a[row])
        except b[2] = a[2] * 10
        except b[4] = blank
    end
    """
  expect output(text) == "1,1\n1,10\n10,12\n12\n"
}

expect output("C1 = 8  loop back: col B to A  top[col] = top[col + 1] / 2  end") == "2,4,8\n"

test "mistakes are reported with their line" {
  expect output("pay = 1") == "line 2: expected a cell or a declared name"
  expect output("a @ A1 = 1") == "line 2: the name a is taken"
  expect output("A1 = b[row]") == "line 2: row can only be used in its loop's formulas"
  expect output("data A1:B2 = 1") == "line 2: data has to run down a column or along a row"

  start = "loop x: row 1 to 2"
  expect output("{start} a[row] = 1") == "line 2: expected a formula or end"
  expect output("{start} a[1] = 1 end") == "line 2: a loop's formula has to set name[row]"
  expect output("{start} a[row] = 1 for 2 to 3 end") == "line 2: the span is outside its loop"
  expect output("{start} a[row] = 1 except b[1] = 2 end")
    == "line 2: the formula above doesn't set B1"
}

test "a lookup's word may also be a name" {
  expect output("index @ A1 = 1  B1 = index (A1:A2, index) + index") == "1,2\n"
  expect output("column Index @ C  Index[1] = 7  A1 = Index(Index[1]:Index[2], 1)") == "7,,7\n"
}

// Every kind of statement, between the lines that it needs. It's unfinished at each |.
const breakable: List<(Text, Text, Text)> = [
  ("", "column| pay| @| C", ""),
  ("", "row| pay| @| 3", ""),
  ("", "rate| @| A2| =| -|(|1| +| 2|) *| sum|(|B1|:|b|[|2|]|,| 3|) <| 4", ""),
  ("", "data| A1|:|A3| =| 1|,| \"x//\n\"\"y\"|,| 3", ""),
  ("", "loop| x|:| col| A| to| B", "  top[col] = 1\nend"),
  ("loop x: row 1 to 3", "a[row]| =| 1 +| b[row| +| 1] for| 2| to| 3", "end"),
  ("loop x: row 1 to 3", "a[row] =| 1 *| 2", "      except a[2] = 5\nend"),
  ("loop x: row 1 to 3", "a[row] =| 1 *| 2", "b[row] = 5\nend"),
  ("loop x: row 1 to 3  a[row] = 1", "except| a[2]| =| 1 -| 2", "b[row] = 5\nend"),
]

test "any statement carries on only if it's indented further, or else is refused where it stops" {
  (above, marked, below) = each(breakable)
  indent = each("", "  ", "\t")
  pieces = marked.split('|').list()
  whole = output("{above}\n{pieces.join("")}\n{below}\nfee @ D1 = 9")
  expect whole.lines()[0].ends_with(",9")

  for at in 1..pieces.size {
    start = "{above}\n{indent}{pieces[..at].join("")}"
    rest = "{pieces[at..].join("").trim()}\n{below}\nfee @ D1 = 9"
    refusal = "line {start.count("\n") + 2}: "
    for gap in ["\n", "\r\n", "  // a \" mark\n\n// more\n"] {
      expect output("{start}{gap}{indent} {rest}") == whole
      for next in [rest, below, "D1 = 9", "b[row] = 9", ""] {
        expect output("{start}{gap}{indent}{next}\n").starts_with(refusal)
      }
    }
  }
}

test "a finished statement doesn't take in a line that isn't indented further" {
  expect output("A1 = 5\n  - 3") == "2\n"
  expect output("A1 = 5\n- 3") == "line 3: expected a cell or a declared name"
  expect output("loop x: row 1 to 2\n  a[row] = 1\n  for 1 to 1\nend")
    == "line 4: expected a formula or end"
}

test "an unfinished statement is refused with its last line" {
  expect output("data A1:A3 = 1,\n    2,\n  3") == "1\n2\n3\n"
  expect output("data A1:A3 = 1,\n  2,\nB1 = 5")
    == "line 3: expected a number, a cell or a function"
  expect output(
    each("\tA1 =\n    B1 = 5", "  A1 =\nB1 = 5", "A1 =\rB1 = 5", "C1 = 1  A1 =\nB1 = 5")
  ) == "line 2: expected a number, a cell or a function"
  expect output("loop x: row 1 to 2\n  a[row] = 1\n\n") == "line 3: expected a formula or end"
}
