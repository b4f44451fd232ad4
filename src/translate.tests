import csv
import random
import ./csv_text { as_csv }
import ./grid

// B2 and B4 are odd, though the pattern would give them the same values.
const doubles = "1,=A1*2\n2,4\n3,=A3*2\n4,=$A4*2\n5,=A5*2"
const doubles_program = """
  column a @ A  column b @ B  data A1:A5 = 1, 2, 3, 4, 5
  loop b: row 1 to 5  b[row] = a[row] * 2
    except B2 = 4  // B2: typed in; the loop would give the same
    except B4 = A4 * 2  // B4: another formula, giving 8; the loop would give the same
  end
  """

test "the check rejects a program that differs from its sheet in any way" {
  source = Sheet.parse(doubles)
  regions = finder.find_regions(source)
  expect is_faithful(doubles_program, source, regions)

  (good, bad) = each(
    ("4, 5", "4, 5.000000000000000001"),
    ("a[row] * 2", "a[row] + a[row]"),
    ("except B2 = 4", ""),
    ("except B4 = A4 * 2", ""),
    (
      "except B2",
      "except B3 = A3 * 2  // B3: another formula, giving 6; the loop would give the same\nexcept B2",
    ),
    ("1 to 5", "1 to 4"),
    ("1 to 5", "1 to 6"),
    ("end", ""),
  )
  expect not is_faithful(doubles_program.replace(good, bad), source, regions)
}

test "the check rejects a comment that's wrong or missing" {
  source = Sheet.parse("1,=A1*2\n2,5\n3,=A3*2\n4,=A4*3\n5,=A5*2\n6,\n7,=A7*2")
  regions = finder.find_regions(source)
  text = translate(source)
  (good, bad) = each(
    ("would give 4", "would give 4.000000000000000001"),
    ("would give 4", "would give the same"),
    ("giving 12", "giving 8"),
    ("would give 8", "would give 12"),
    ("B2: typed in", "B3: typed in"),
    ("left blank", "typed in"),
    ("// B6: left blank; the loop would give 12", ""),
  )
  expect not is_faithful(text.replace(good, bad), source, regions)
}

test "the check rejects a shortened constant, and a comment that's shortened wrongly" {
  source = Sheet.parse("1,=A1/3.001\n2,0.666\n3,=A3/3.001\n4,=A4/7\n5,=A5/3.001")
  regions = finder.find_regions(source)
  text = translate(source, 2)
  (good, bad) = each(
    ("= 0.666", "= 0.67"),
    ("/ 3.001", "/ 3"),
    ("would give 0.67", "would give the same"),
    ("would give 0.67", "would give 0.666"),
    ("giving 0.57", "giving 0.571428571428571429"),
  )
  expect not is_faithful(text.replace(good, bad), source, regions, 2)
}

test "the check doesn't take the regions' word for which cells are copies" {
  text = "column a @ A  loop a: row 1 to 2  a[row] = B1  end"
  expect is_faithful(text, Sheet.parse("=B$1\n=B$1"), [])
  expect not is_faithful(text, Sheet.parse("=B$1\n=B1"), [])
}

// Whether the check passes a program that's written from just these strips of column B.
fn passes_with(text: Str, spans: [(grid.Position, grid.Position)]) -> Bool {
  source = Sheet.parse(text)
  regions = spans.map(((first, last)) => {
    strip = grid.Strip { axis: :down, line: 2, first, last }
    Region.over(source, strip, source.at(strip.start()))
  })

  is_faithful(writer.write(source, regions), source, regions)
}

test "the check notices a finder that misses a loop, or steps around an edit" {
  expect not passes_with("1,=A1\n1,=A2", [])

  edited = "1,=A1\n1,=A2\n1,{each("7", "", "Retired", "=$A3")}\n1,=A4\n1,=A5"
  expect passes_with(edited, [(1, 5)])
  expect not passes_with(edited, [])
  expect not passes_with(edited, [(1, 2), (4, 5)])
  expect not passes_with("=A2,7,=C2", [])
}

fn expect_same_values(text: Str) {
  source = Sheet.parse(text)
  expect program.run(reader.parse(translate(source))) == source.values
}

test "awkward sheets" {
  expect_same_values(
    each(
      "",
      "'\n\"a\r\n\"\"b\"\" // c\",#N/A,=B2",
      "Row,Blank,True,E1,e\n1,=A2,=B2,=C2,=D2\n2,=A3,=B3,=C3,=D3",
      "1,=A1\n1,=#REF!*2\n1,=A3\n1,\"x\ny\"\n1,=A5\n1,\n1,=A7",
      "1,=A1\n1,\"a\"\" // b\n\"\n1,=A3\n1,\"=\"\"//\n\"\"=A4\"\n\"x\t//\",7\n1,=A6\n1,=A7",
      "1,=A1\n1,=-9999999999999.999999999999999999-A2/1e6\n1,=A3",
      "=SUM(B1:XFD1048576),1\n=XFD1048576,2",
      "={"B1+".repeat(4095)}B1,1",
      "={"ABS(".repeat(4095)}B1{")".repeat(4095)},1",
    )
  )
}

test "an exception may run before a named cell that its pattern uses" {
  expect_same_values("1,=A1*$D$1,Base,=B2+1\n2,5\n3,=A3*$D$1")
}

test "any text may be a heading, a label or an edit" (heading: Text, label: Text, typed: Text) {
  rows: List<List<Text>> = [
    ["'{label}", "5"],
    ["'{heading}", "'{label}"],
    ["1", "=A3*$B$1"],
    ["2", "'{typed}"],
    ["3", "=A5*$B$1"],
    ["'{typed}", "=A6"],
    ["5", "=A7*$B$1"],
  ]
  expect_same_values(as_csv(rows))
}

const side = 8

// Fills a random strip or block, as someone would by dragging a formula.
fn fill(edit rng: random.Rng, edit rows: List<List<Text>>) {
  (top, left) = (rng.below(side), rng.below(side))
  (height, width) = match rng.below(6) {
    0 | 1 => (1, 1)
    2 => (1, 2 + rng.below(side))
    3 => (2 + rng.below(2), 2 + rng.below(2))
    else => (2 + rng.below(side), 1)
  }

  shapes = ["x+y", "x*1.5-y", "SUM(x:y)", "x+1", "x/3", "IF(x>2,y,7)", "x-y"]
  shape = if rng.below(5) == 0 {
    ["", "3", "-0.25", "Fund"][rng.below(4)]
  } else {
    "={shapes[rng.below(shapes.size)]}"
  }

  coordinates =
    List.filled_by(4, _ => Coordinate { offset: rng.below(5) - 2, is_fixed: rng.below(5) == 0 })

  for row in top..min(top + height, side) {
    for column in left..min(left + width, side) {
      x = coordinates[0].typed(:across, left, column) + coordinates[1].typed(:down, top, row)
      y = coordinates[2].typed(:across, left, column) + coordinates[3].typed(:down, top, row)
      rows[row][column] = shape.replace("x", x).replace("y", y)
    }
  }
}

// The row or the column of a reference, by how far it is from the first cell of its fill.
data Coordinate { offset: Int, is_fixed: Bool }

fn Coordinate.typed(self, axis: grid.Axis, start: Int, here: Int) -> Text {
  position = max(1, (if @is_fixed { start } else { here }) + @offset + 1)
  "{if @is_fixed { "$" } else { "" }}{axis.position_text(position)}"
}

test "any sheet of overlapping fills is translated" (seed: u64) {
  var rng = random.new(seed), rows = List.filled(side, List.filled(side, Text()))
  for _ in 0..30 {
    var next = copy rows
    fill(edit rng, edit next)
    _ = Sheet.parse(as_csv(next)) catch e {
      expect e.message.starts_with("circular reference")
      continue
    }

    rows = next
  }

  expect_same_values(as_csv(rows))
}

// With so few kinds of cell, regions cross, touch and compete far more than in a real sheet.
test "any patchwork of a few formulas passes the check" (seed: u64) {
  var rng = random.new(seed)
  kinds = ["=$Z$1", "=$Z$2", "=Zn", "=Zn+Yn", "7", "", "Pay"]
  weights = kinds.map(_ => rng.float().powi(3) + 0.01)
  width = rng.between(1, side)
  rows = List.filled_by(side, row => {
    var cells = List.filled_by(
      width,
      _ => kinds[rng.weighted(weights) else panic("they're positive")].replace("n", "{row + 1}"),
    )
    cells.grow_to(25, "")
    cells.push(if rng.below(4) == 0 { "" } else { "3" })
    cells
  })

  expect_same_values(as_csv(rows))
}

const pension: [u8] = embed "../examples/pension.csv"

type CopiedRow = Int where 8 <= it <= 46
type CopiedColumn = Int where 1 <= it <= 6

test "hand edits to the example are all listed, and nothing else is" (
  edits: [(CopiedRow, CopiedColumn, Bool); 2],
) {
  var input = csv.reader_with_blank_lines(pension.utf8() else panic("it's ASCII"), ',')
  var rows = input.read_all(), expected = Set<Text>()
  expected.extend(["B19", "D25", "F33"])
  for (row, column, is_typed_over) in edits {
    if is_typed_over { rows[row - 1][column - 1] = "7" } else { rows[row - 1][column - 1] += "+0" }

    _ = expected.add("{Address { row, column }}")
  }

  steps = reader.parse(translate(Sheet.parse(as_csv(rows))))
  expect Set.of(steps.filter(step => step.origin is :exception).map(step => "{step.cell}"))
    == expected
}

test "a damaged sheet or program is used or refused, and never panics" (at: u16, choice: u8) {
  damage = `0A$:(),"=-[]@ #%e.`
  var typed = copy pension, listing = translate(Sheet.parse(doubles)).into_bytes()
  typed[Int(at) % typed.size] = damage[Int(choice) % damage.size]
  listing[Int(at) % listing.size] = damage[Int(choice) % damage.size]
  _ = translate(Sheet.parse(typed.utf8_lossy())) catch Refusal(_) {}
  _ = program.run(reader.parse(listing.utf8_lossy())) catch Refusal(_) {}
}
