// Edits drawn tables by hand, and expects the program to list those cells and no others.
import random { Rng }
import ./drawn
import ./model { Cells, Mark, Spot, Term, one }
import ./reader
import ./sheet { Sheet }
import ./translate

// Tables are made running down, and are then turned if they're to run across.
const first_row = 5

type Table { cells: Cells, last_row: Int, last_column: Int }

fn amount(whole: Int) -> Term { :constant(:amount(whole * one)) }

fn label(text: Str) -> Term { :constant(:words(text)) }

fn mark(row: Int, column: Int, is_fixed: Bool = false) -> Mark {
  Mark { spot: Spot { row, column }, is_row_fixed: is_fixed, is_column_fixed: is_fixed }
}

// A formula for the first row, and whether it needs a starting value there instead.
fn draw_rule(edit rng: Rng, column: Int) -> (Term, Bool) {
  input = mark(first_row, rng.between(1, column - 1))
  above = Term.mark(mark(first_row - 1, column))
  rate = Term.mark(mark(rng.between(1, 2), 2, is_fixed: true))
  (rule, needs_start): (Term, Bool) = match rng.below(4) {
    0 => (:function("ROUND", [:operation("*", :mark(input), rate), amount(2)]), false)
    1 => (
      :operation(
        "*",
        :function("SUM", [:range(Mark { ..input, is_row_fixed: true }, input)]),
        rate,
      ),
      false,
    )
    2 => (:operation("*", above, :operation("+", amount(1), rate)), true)
    else => (:operation("+", :operation("*", above, rate), :mark(input)), true)
  }

  // The fee keeps each column's formula apart from the others.
  (:operation("-", rule, amount(column)), needs_start)
}

fn rates() -> Cells {
  var cells = Cells()
  for row in 1..=2 {
    cells[Spot { row, column: 1 }] = label("Rate {row}")
    cells[Spot { row, column: 2 }] = :constant(:amount(row * one * 35 / 1000))
  }

  cells
}

// Two rates, headings, a column of data, some filled columns and perhaps a row of totals.
fn draw_table(edit rng: Rng) -> Table {
  var cells = rates()
  (last_row, last_column) = (first_row + rng.between(7, 14), rng.between(2, 5))
  has_totals = rng.below(2) == 0
  cells[Spot { row: first_row - 1, column: 1 }] = label("Pay")
  for row in first_row..=last_row {
    cells[Spot { row, column: 1 }] = amount(rng.between(100, 999))
  }

  if has_totals {
    cells[Spot { row: last_row + 1, column: 1 }] = label("Total")
  }

  for column in 2..=last_column {
    top = Spot { row: first_row, column }
    (rule, needs_start) = draw_rule(edit rng, column)
    cells[Spot { row: first_row - 1, column }] = label("Fund {column}")
    for row in first_row..=last_row {
      cells[Spot { row, column }] = rule.pasted(top, Spot { row, column })
    }

    if needs_start { cells[top] = amount(1000) }
    if has_totals {
      cells[Spot { row: last_row + 1, column }] =
        :function("SUM", [:range(mark(first_row, column), mark(last_row, column))])
    }
  }

  Table { cells, last_row, last_column }
}

type Edit = typed_over | own_value | text | cleared | lost_dollar | wrong_rate | adjusted

// What's left in a cell that held `term` and showed `shown`.
fn Edit.applied(self, term: Term, shown: model.Shown) -> Term? {
  match self {
    :typed_over => amount(7)
    :own_value => Term.constant(shown)
    :text => label("Retired")
    :cleared => none
    :lost_dollar => term.with_marks(each => Mark { ..each, is_row_fixed: false })
    :wrong_rate => term.with_marks(each => {
      if each.spot.row > 2 { each } else { mark(3 - each.spot.row, 2, is_fixed: true) }
    })
    :adjusted => Term.operation("+", term, amount(0))
  }
}

fn turned(spot: Spot) -> Spot { Spot { row: spot.column, column: spot.row } }

fn turned_cells(cells: Cells) -> Cells {
  Map.of_pairs(
    cells.map(
      (spot, term) => (
        turned(spot),
        term.with_marks(each => Mark {
          spot: turned(each.spot),
          is_row_fixed: each.is_column_fixed,
          is_column_fixed: each.is_row_fixed,
        }),
      )
    )
  )
}

// The comment for an edited cell. What the loop would give is what the cell shows once its formula
// has been put back, and the whole sheet has been calculated again.
fn expected_comment(spot: Spot, before: Cells, after: Cells, places: Int) -> Text {
  var mended = copy after
  mended[spot] = before.get(spot) else panic("only filled cells are edited")
  (actual, usual) = (shown_at(spot, after), shown_at(spot, mended))
  what = match after.get(spot) {
    none => "left blank"
    some(:constant(_)) => "typed in"
    some(_) => "another formula, giving {actual.shortened(places).printed()}"
  }

  instead = if usual == actual { "the same" } else { usual.shortened(places).printed() }
  "{drawn.address(spot)}: {what}; the loop would give {instead}"
}

fn shown_at(spot: Spot, cells: Cells) -> model.Shown {
  answers = model.calculate(cells) else panic("a table has no cycle")
  answers.get(spot) else :nothing
}

// Expects the exceptions to be just the cells that were edited, each with its true figures.
fn expect_listed(edit rng: Rng, made: Cells, edited: Cells) {
  (before, after) = if rng.below(2) == 0 {
    (turned_cells(made), turned_cells(edited))
  } else {
    (made, edited)
  }

  odd = before.keys().filter(spot => after.get(spot) != before.get(spot))

  source = Sheet.parse(drawn.typed_sheet(edit rng, after))
  for places in [18, rng.below(18)] {
    listing = reader.parse_listing(translate.translate(source, places))
    expect listing.exceptions.map(each => (each.cell, each.comment)).sorted()
      == odd
        .map(spot => (drawn.address(spot), expected_comment(spot, before, after, places)))
        .sorted()
  }
}

fn Table.edited(self, edits: [(Spot, Edit)]) -> Cells {
  answers = model.calculate(@cells) else panic("a table has no cycle")
  var cells = copy @cells
  for (spot, change) in edits {
    (some(term), some(shown)) =
      (@cells.get(spot), answers.get(spot)) else panic("the table is full")
    if change.applied(term, shown) is some(left) {
      cells[spot] = left
    } else {
      _ = cells.swap_remove(spot)
    }
  }

  cells
}

test "hand edits inside a table are all listed, and nothing else is" (seed: u64, edits: [Edit; 3]) {
  var rng = random.new(seed)
  made = draw_table(edit rng)
  placed = edits.map(change => {
    (
      Spot {
        row: rng.between(first_row + 2, made.last_row - 1),
        column: rng.between(2, made.last_column),
      },
      change,
    )
  })

  // Three copies of another formula in one column may be a change of rule, as NOTES.md says.
  is_new_rule = edits[0] is :lost_dollar | :wrong_rate | :adjusted
    and placed.all(((spot, change)) => spot.column == placed[0].0.column and change == edits[0])
  expect_listed(edit rng, made.cells, made.edited(placed[..if is_new_rule { 2 } else { 3 }]))
}

test "a formula that's dragged over the columns beside it is listed in each" (seed: u64) {
  var rng = random.new(seed)
  made = draw_table(edit rng)
  var cells = copy made.cells
  for _ in 0..2 {
    from = Spot { row: rng.between(first_row + 2, made.last_row - 1), column: 2 }
    for column in 3..=rng.between(2, made.last_column) {
      to = Spot { ..from, column }
      cells[to] = made.cells.get(from)?.pasted(from, to) else panic("the table is full")
    }
  }

  expect_listed(edit rng, made.cells, cells)
}

test "a hand edit in a loop's first or last row is listed" (
  seed: u64,
  change: Edit,
  is_last: Bool,
) {
  var rng = random.new(seed)
  made = draw_table(edit rng)
  column = rng.between(2, made.last_column)
  has_start = made.cells.get(Spot { row: first_row, column }) is some(:constant(_))
  row = if is_last { made.last_row } else if has_start { first_row + 1 } else { first_row }

  // A row of starting values is often left empty beside them. README.md gives this limit.
  is_by_start = row == first_row
    and made.cells.any(
      (spot, term) => spot.row == row and 1 < spot.column < column and term is :constant(_)
    )
  if is_by_start and change is :cleared | :text { return }

  expect_listed(edit rng, made.cells, made.edited([(Spot { row, column }, change)]))
}

// A running value with no other figure beside it. It reads the cell that's `step` rows away.
fn draw_lone_column(edit rng: Rng, step: Int) -> Table {
  var cells = rates()
  last_row = first_row + rng.between(8, 14)
  has_years = rng.below(2) == 0
  cells[Spot { row: first_row - 1, column: 2 }] = label("Fund 2")
  for row in first_row..=last_row {
    if has_years { cells[Spot { row, column: 1 }] = label("Year {row}") }
    cells[Spot { row, column: 2 }] = if first_row <= row + step <= last_row {
      :operation("*", :mark(mark(row + step, 2)), :mark(mark(1, 2, is_fixed: true)))
    } else {
      amount(1000)
    }
  }

  Table { cells, last_row, last_column: 2 }
}

test "a hand edit that a running value reads is listed, with no other figure in its row" (
  seed: u64,
  change: Edit,
  is_backward: Bool,
) {
  var rng = random.new(seed)
  made = draw_lone_column(edit rng, if is_backward { 1 } else { -1 })
  row = rng.between(first_row + 1, made.last_row - 1)
  expect_listed(edit rng, made.cells, made.edited([(Spot { row, column: 2 }, change)]))

  upper = rng.between(first_row + 2, made.last_row - 3)
  pair = [upper, upper + 1].map(each => (Spot { row: each, column: 2 }, change))
  expect_listed(edit rng, made.cells, made.edited(pair))
}

// Interest is paid on a pot, which is the sum of the interest so far. Either of the two may be the
// one that looks back to the row that's `step` away.
fn draw_summed_pot(edit rng: Rng, step: Int) -> Table {
  var cells = rates()
  last_row = first_row + rng.between(7, 14)
  start = if step < 0 { first_row } else { last_row }
  lag = step * rng.below(2)
  for row in first_row..=last_row {
    cells[Spot { row, column: 2 }] =
      :operation("*", :mark(mark(row + lag, 3)), :mark(mark(1, 2, is_fixed: true)))
    cells[Spot { row, column: 3 }] =
      :function("SUM", [:range(mark(start, 2, is_fixed: true), mark(row + step - lag, 2))])
  }

  for column in 2..=3 {
    cells[Spot { row: first_row - 1, column }] = label("Fund {column}")
  }

  cells[Spot { row: start, column: if lag == 0 { 3 } else { 2 } }] = amount(1000)
  Table { cells, last_row, last_column: 3 }
}

test "a hand edit on the last turn of a loop that feeds on its own sum is listed" (
  seed: u64,
  change: Edit,
  is_backward: Bool,
) {
  var rng = random.new(seed)
  made = draw_summed_pot(edit rng, if is_backward { 1 } else { -1 })
  spot = Spot { row: if is_backward { first_row } else { made.last_row }, column: 2 }
  expect_listed(edit rng, made.cells, made.edited([(spot, change)]))
}

test "every column is named from its heading, whatever text is in the table" (
  seed: u64,
  is_turned: Bool,
  has_rate_beside: Bool,
) {
  var rng = random.new(seed)
  made = draw_table(edit rng)
  var cells = copy made.cells
  if has_rate_beside {
    cells[Spot { row: first_row - 1, column: made.last_column + 2 }] = amount(3)
  }

  // Each row keeps a figure, since a row of nothing but text is a row of headings.
  for row in first_row..=made.last_row {
    kept = rng.between(1, made.last_column)
    for column in 1..=made.last_column {
      if column != kept and rng.below(3) == 0 { cells[Spot { row, column }] = label("Retired") }
    }
  }

  if is_turned { cells = turned_cells(cells) }
  keyword = if is_turned { "row " } else { "column " }
  expected = List.filled_by(made.last_column, index => {
    name = if index == 0 { "pay" } else { "fund_{index + 1}" }
    "{keyword}{name} @ {Char((if is_turned { "12345" } else { "ABCDE" })[index])}"
  })

  lines = translate.translate(Sheet.parse(drawn.typed_sheet(edit rng, cells))).lines()
  expect lines.filter(line => line.starts_with(keyword) and not expected.has(line)) == []
}

// Years beside members who all share one formula, in a block whose first row is `first_row + 1`.
// Each cell either grows from the one above, or multiplies its year's factor by its starting value.
fn draw_block(edit rng: Rng, height: Int, width: Int, is_running: Bool) -> Table {
  var cells = rates()
  (last_row, last_column) = (first_row + height, 2 + width)
  has_text_years = rng.below(2) == 0
  for row in first_row..=last_row {
    cells[Spot { row, column: 1 }] = if has_text_years { label("Year {row}") } else { amount(row) }
    cells[Spot { row, column: 2 }] = amount(rng.between(1, 9))
  }

  for column in 3..=last_column {
    cells[Spot { row: first_row - 1, column }] = label("Member {column}")
    cells[Spot { row: first_row, column }] = amount(rng.between(100, 999))
    start = Mark { ..mark(first_row, column), is_row_fixed: true }
    for row in first_row + 1..=last_row {
      base: Term = if is_running {
        :mark(mark(row - 1, column))
      } else {
        :operation("*", :mark(Mark { ..mark(row, 2), is_column_fixed: true }), :mark(start))
      }

      cells[Spot { row, column }] = :operation("*", base, :mark(mark(1, 2, is_fixed: true)))
    }
  }

  Table { cells, last_row, last_column }
}

// The same edit in each member's cell of these rows.
fn Table.edited_across(self, rows: [Int], change: Edit) -> Cells {
  spots = rows.flat_map(row => List.filled_by(@last_column - 2, at => Spot { row, column: at + 3 }))
  @edited(spots.map(spot => (spot, change)))
}

test "any rows that are typed over inside a block are listed, even if it's nearly square" (
  seed: u64,
  is_running: Bool,
) {
  var rng = random.new(seed)
  width = rng.between(2, 5)
  height = width + rng.between(1, 2)
  made = draw_block(edit rng, height, width, is_running)

  // Two copies are left together at one end, since README.md excuses scattered ones.
  top = first_row + rng.between(2, 3)
  rows = List.filled_by(height - 3, at => top + at).filter(_ => rng.below(2) == 0)
  expect_listed(edit rng, made.cells, made.edited_across(rows, :typed_over))
}

test "any edit across a row of running values is listed, even if their block is nearly square" (
  seed: u64,
  change: Edit,
) {
  var rng = random.new(seed)
  width = rng.between(2, 5)

  // The copies left in a column outnumber the row's, as README.md asks of a dragged formula.
  made = draw_block(edit rng, width + 2, width, is_running: true)
  row = rng.between(first_row + 2, made.last_row - 1)
  expect_listed(edit rng, made.cells, made.edited_across([row], change))
}

test "a new formula in a block's first or last rows has a comment in each column, however short" (
  seed: u64,
  is_running: Bool,
  is_last: Bool,
  is_turned: Bool,
) {
  var rng = random.new(seed)
  (width, changed) = (rng.between(2, 7), rng.between(3, 5))
  kept = max(width, changed) + rng.between(1, 2)
  made = draw_block(edit rng, kept + changed, width, is_running)
  top = first_row + 1 + if is_last { kept } else { 0 }
  cells = made.edited_across(List.filled_by(changed, at => top + at), :wrong_rate)

  typed = drawn.typed_sheet(edit rng, if is_turned { turned_cells(cells) } else { cells })
  text = translate.translate(Sheet.parse(typed))
  expect text.lines()[0].ends_with(" {2 * width} copied regions, 0 exceptions")
  for column in 3..=made.last_column {
    spot = Spot { row: if is_last { top } else { top + changed }, column }
    cell = drawn.address(if is_turned { turned(spot) } else { spot })
    expect text.contains("the formula changes at {cell}:")
  }
}

// The ways to read the payments in columns 2 to 4.
type Payments = one_by_one | summed | summed_so_far

fn Payments.in_row(self, row: Int) -> Term {
  match self {
    :one_by_one => :operation("+", :mark(mark(row, 2)), :mark(mark(row, 4)))
    :summed => :function("SUM", [:range(mark(row, 2), mark(row, 4))])
    :summed_so_far => :function("SUM", [:range(mark(first_row, 2, is_fixed: true), mark(row, 4))])
  }
}

test "a number typed over either end of a loop is listed, whichever of its payments are blank" (
  seed: u64,
  payments: Payments,
  is_running: Bool,
  is_last: Bool,
) {
  var rng = random.new(seed), cells = rates()
  last_row = first_row + rng.between(4, 8)
  lag = if is_running { rng.below(2) } else { 0 }
  top = if is_running { first_row + 1 } else { first_row }
  spot = Spot { row: if is_last { last_row } else { top }, column: 5 }
  for column in 1..=5 {
    cells[Spot { row: first_row - 1, column }] = label("Fund {column}")
    for row in first_row..=last_row {
      is_blank = row == spot.row - lag and 2 <= column <= 4 and rng.below(2) == 0
      if not is_blank { cells[Spot { row, column }] = amount(rng.between(100, 999)) }
    }
  }

  for row in top..=last_row {
    before = if is_running { Term.mark(mark(row - 1, 5)) } else { amount(0) }
    cells[Spot { row, column: 5 }] = :operation("+", before, payments.in_row(row - lag))
  }

  made = Table { cells, last_row, last_column: 5 }
  expect_listed(edit rng, made.cells, made.edited([(spot, :typed_over)]))
}

fn with_margin(cells: Cells, width: Int) -> Cells {
  Map.of_pairs(
    cells.map(
      (spot, term) => (
        Spot { ..spot, column: spot.column + width },
        term.with_marks(each => Mark {
          ..each,
          spot: Spot { ..each.spot, column: each.spot.column + width },
        }),
      )
    )
  )
}

test "nothing in a labeled row under a table is listed, though an edit just above it is" (
  seed: u64,
  change: Edit?,
) {
  var rng = random.new(seed)
  var made = draw_table(edit rng)
  for row in made.last_row + 1..=made.last_row + rng.between(1, 2) {
    made.cells[Spot { row, column: 1 }] = label("Pension")
    for column in 2..=made.last_column {
      last = Term.mark(mark(made.last_row, rng.between(1, made.last_column)))
      spot = Spot { row, column }
      match rng.below(4) {
        0 => _ = made.cells.swap_remove(spot)
        1 => made.cells[spot] = amount(20)
        2 => made.cells[spot] = label("a year")
        else => made.cells[spot] = :operation("/", last, amount(10 * row + column))
      }
    }
  }

  above = Spot { row: made.last_row, column: rng.between(2, made.last_column) }
  edited = if change is some(chosen) { made.edited([(above, chosen)]) } else { made.cells }
  margin = rng.below(3)
  expect_listed(edit rng, with_margin(made.cells, margin), with_margin(edited, margin))
}
