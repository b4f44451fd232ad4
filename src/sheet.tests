import random { Rng }
import ./csv_text { as_csv }
import ./grid { Address }

fn calculated(text: Str) -> Text {
  to_csv(Sheet.parse(text).values) catch e { e.message }
}

test "a cell may depend on cells in any direction" {
  expect calculated("=B2+1,=A1*2\n=B1+A1,4") == "5,10\n15,4\n"
}

test "blank lines and quoted cells keep their places" {
  expect calculated("\"Pay,\nyearly\"\r\n\r\n,3,,\r\n\"=MAX(B3,2)\"")
    == "\"Pay,\nyearly\"\n\n,3\n3\n"
  expect calculated(each("", "\n", " , ")) == ""
}

test "a circular reference is refused with its path" {
  expect calculated("=B1,=C1,=A1+1") == "circular reference: A1 -> B1 -> C1 -> A1"
  expect calculated("1\n=SUM(A1:A2)") == "circular reference: A2 -> A2"
}

test "a cell that can't be read is named" {
  expect calculated("1\n2,=A1+") == "B2: expected a number, a cell or a function"
  expect calculated("{",".repeat(16_384)}1") == "row 1 has a cell beyond XFD1048576"
  expect calculated("1\n\"2").contains("line 2")
}

const plain_cells: List<Text> = ["", "Pay", "a=b", "it's", "a; b", "7", "=2", "=1+1", "=MAX(1,2)"]

fn refusal_at(row_index: Int, column_index: Int) -> Text {
  cell = Address { row: row_index + 1, column: column_index + 1 }
  "{cell}: = follows a semicolon or a tab, but cells must be separated by commas"
}

fn draw_row(edit rng: Rng, cells: [Text]) -> List<Text> {
  List.filled_by(rng.between(1, 4), _ => rng.choice(cells) else panic("there are cells"))
}

test "a table without commas is refused at its first formula beyond column A" (seed: u64) {
  var rng = random.new(seed)
  rows = List.filled_by(rng.between(1, 5), _ => draw_row(edit rng, plain_cells))
  separator = each(";", "\t")
  lines = rows.map(row => row.join(separator))
  outcome = calculated(lines.join("\n"))
  if rows.find_where(row => row[1..].any(typed => typed.starts_with("="))) is some(row_index) {
    // Only the comma of a MAX can start another column before that formula.
    before = rows[row_index][1..].find_where(typed => typed.starts_with("=")) else panic("found")
    commas = rows[row_index][..=before].count(typed => typed.has(','))
    expect outcome == refusal_at(row_index, commas)
  } else {
    expect not outcome.contains("commas")
  }
}

test "with commas, only = straight after a bare semicolon or tab is refused" (seed: u64) {
  var rng = random.new(seed)
  mark = each(";=", "\t=")
  allowed: List<Text> = [
    "'{mark}",
    "'a{mark}1",
    "=\"{mark}\"",
    " =\"a\"\"{mark}\"",
    "=\"a\"=\"{mark}\"",
  ]
  harmless: List<Text> = ["; =1", "a=;", "a;", "=1\t+1"]
  bare: List<Text> = [
    "{mark}1",
    "a{mark}1",
    "=1{mark}1",
    "=\"a\"{mark}1",
    "\"a{mark}\"",
    " 'a{mark}",
    "1'{mark}",
  ]
  var cells = allowed + plain_cells + harmless
  if rng.below(2) == 0 { cells = cells + bare }
  rows = List.filled_by(rng.between(1, 4), _ => draw_row(edit rng, cells))

  text = as_csv(rows, :lf)
  if rows.find_where(row => row.any(typed => bare.has(typed))) is some(row_index) {
    column_index = rows[row_index].find_where(typed => bare.has(typed)) else panic("found")
    expect calculated(text) == refusal_at(row_index, column_index)
  } else {
    expect Sheet.parse(text).cells.size == rows.sum(row => row.count(typed => typed != ""))
  }
}
