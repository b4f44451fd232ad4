// Compares the program with the model, on sheets of drawn formulas.
import big { Integer }
import random { Rng }
import ./csv_text { as_csv }
import ./grid { Address }
import ./model { Cells, Mark, Shown, Spot, Term, one }
import ./program
import ./reader
import ./sheet { Sheet }
import ./translate

// The drawn cells are X7:AC12, so that references cross from Z to AA, and from 9 to 10.
const corner = Spot { row: 7, column: 24 }
const side = 6

fn pick(edit rng: Rng, words: Str) -> Text {
  rng.choice(words.words().list()) else panic("it has words")
}

fn draw_digits(edit rng: Rng, count: Int) -> i128 {
  var drawn: i128 = 0
  for _ in 0..count { drawn = drawn * 10 + rng.below(10) }
  drawn
}

fn draw_amount(edit rng: Rng) -> i128 {
  size: i128 = match rng.below(24) {
    0 => model.largest - rng.below(3)
    1..=3 => rng.below(4)
    4..=9 => rng.below(6) * one
    10..=15 => rng.below(4000) * one / 200  // Half of these are ties at two places.
    else => draw_digits(edit rng, rng.between(1, 31))
  }

  if rng.below(4) == 0 { -size } else { size }
}

fn draw_constant(edit rng: Rng) -> Term {
  :constant(match rng.below(60) {
    0 => Shown.error(pick(edit rng, "#DIV/0! #VALUE! #NUM! #REF! #N/A"))
    1..=4 => :words(pick(edit rng, `Pay pAY active Retired a"//b`))
    else => :amount(draw_amount(edit rng))
  })
}

fn draw_mark(edit rng: Rng, spot: Spot) -> Mark {
  Mark { spot, is_row_fixed: rng.below(3) == 0, is_column_fixed: rng.below(3) == 0 }
}

fn draw_near(edit rng: Rng, home: Spot) -> Mark {
  spot = Spot { row: home.row + rng.between(-2, 2), column: home.column + rng.between(-2, 2) }
  draw_mark(edit rng, spot)
}

fn draw_term(edit rng: Rng, home: Spot, depth: Int) -> Term {
  if depth == 0 or rng.below(8) == 0 {
    return if rng.below(3) == 0 {
      draw_constant(edit rng)
    } else {
      :mark(draw_near(edit rng, home))
    }
  }

  first = draw_term(edit rng, home, depth - 1)
  match rng.below(19) {
    0 => if first is :constant(_) { first } else { :minus(first) }
    1 | 2 => {
      fraction: i128 = match rng.below(10) {
        0 => 1
        1 => one / 2
        2 => draw_digits(edit rng, 18)
        else => 0
      }

      :operation("^", first, :constant(:amount(rng.between(-6, 8) / 2 * one + fraction)))
    }
    3 | 4 =>
      :operation(pick(edit rng, "= <> < <= > >="), first, draw_term(edit rng, home, depth - 1))
    5..=9 => :operation(pick(edit rng, "+ - * /"), first, draw_term(edit rng, home, depth - 1))
    10 | 11 => {
      digits = if rng.below(8) == 0 { draw_amount(edit rng) } else { rng.between(-3, 19) * one }
      :function(pick(edit rng, "ROUND ROUNDUP ROUNDDOWN"), [first, :constant(:amount(digits))])
    }
    12 => :function("IFERROR", [first, draw_term(edit rng, home, depth - 1)])
    13 | 14 => {
      from = draw_near(edit rng, home)
      range = Term.range(from, draw_near(edit rng, from.spot))
      draw_lookup(edit rng, first, range)
    }
    else => draw_call(edit rng, home, depth - 1, first)
  }
}

fn draw_call(edit rng: Rng, home: Spot, depth: Int, first: Term) -> Term {
  name = pick(edit rng, "IF IF NOT ABS SUM SUM AVERAGE MIN MAX AND OR")
  var terms: List<Term> = [first]
  if name is not "NOT" | "ABS" {
    for _ in 0..rng.between(if name == "IF" { 1 } else { 0 }, 2) {
      terms.push(draw_term(edit rng, home, depth))
    }
  }

  if model.takes_list(name) and rng.below(3) != 0 {
    from = draw_near(edit rng, home)
    terms[rng.below(terms.size)] = :range(from, draw_near(edit rng, from.spot))
  }

  :function(name, terms)
}

// A position, or a kind of search. It's mostly a whole number from `low` to `high`.
fn draw_setting(edit rng: Rng, low: Int, high: Int) -> Term {
  match rng.below(12) {
    0 => draw_constant(edit rng)
    1 => :constant(:amount(rng.between(-3, 9) * one / 2))
    else => :constant(:amount(rng.between(low, high) * one))
  }
}

fn draw_lookup(edit rng: Rng, key: Term, range: Term) -> Term {
  name = pick(edit rng, "INDEX MATCH VLOOKUP HLOOKUP")
  var terms: List<Term> = match name {
    "INDEX" => [range, key, draw_setting(edit rng, 1, 2)]
    "MATCH" => [key, range, draw_setting(edit rng, -1, 1)]
    else => [key, range, draw_setting(edit rng, 1, 2), draw_setting(edit rng, 0, 1)]
  }

  if rng.below(4) == 0 { _ = terms.pop() }
  :function(name, terms)
}

// Fills a strip by pasting. Now and then a copy's dollar signs are changed, but not its cells.
fn fill(edit rng: Rng, edit cells: Cells) {
  home = Spot { row: corner.row + rng.below(side), column: corner.column + rng.below(side) }
  term = draw_term(edit rng, home, rng.between(1, 3))
  is_down = rng.below(2) == 0
  for step in 0..rng.between(1, side) {
    spot = if is_down {
      Spot { ..home, row: home.row + step }
    } else {
      Spot { ..home, column: home.column + step }
    }

    pasted = term.pasted(home, spot)
    cells[spot] = if rng.below(6) == 0 {
      pasted.with_marks(mark => draw_mark(edit rng, mark.spot))
    } else {
      pasted
    }
  }
}

// A higher level binds tighter, and a sign binds tightest of all.
fn level(term: Term) -> Int {
  match term {
    :operation("^", _, _) => 4
    :operation("*" | "/", _, _) => 3
    :operation("+" | "-", _, _) => 2
    :operation(_, _, _) => 1
    else => 5
  }
}

fn in_any_case(edit rng: Rng, word: Str) -> Text {
  if rng.below(4) == 0 { word.lower_ascii() } else { word }
}

fn typed_mark(edit rng: Rng, mark: Mark) -> Text {
  column = mark.spot.column - 1
  letters = "{if column >= 26 { "A" } else { "" }}{Char(u8(column % 26) + 'A')}"
  signs = [mark.is_column_fixed, mark.is_row_fixed].map(
    is_fixed => "$".repeat(if is_fixed { 1 } else { 0 })
  )
  "{signs[0]}{in_any_case(edit rng, letters)}{signs[1]}{mark.spot.row}"
}

fn typed_amount(edit rng: Rng, units: i128) -> Text {
  match rng.below(6) {
    0 => "{units}{in_any_case(edit rng, "E")}-18"
    1 if units.abs() <= model.largest / 100 => "{Shown.amount(units * 100).printed()}%"
    2 if units == 0 or units == one =>
      in_any_case(edit rng, if units == 0 { "FALSE" } else { "TRUE" })
    else => Shown.amount(units).printed()
  }
}

// Parentheses are written where the term binds looser than `lowest`, and seldom elsewhere.
fn typed(edit rng: Rng, term: Term, lowest: Int = 1) -> Text {
  gap = " ".repeat(rng.below(4) / 3)
  text = match term {
    :constant(:amount(units)) => typed_amount(edit rng, units)
    :constant(:words(words)) => "\"{words.replace(`"`, `""`)}\""
    :constant(shown) => shown.printed()
    :mark(mark) => typed_mark(edit rng, mark)
    :range(from, to) => return "{typed_mark(edit rng, from)}:{typed_mark(edit rng, to)}"
    :minus(inner) => "-{typed(edit rng, inner, 5)}"
    :operation(symbol, left, right) => "{typed(edit rng, left, level(term))}{gap}{symbol}{gap}{typed(edit rng, right, level(term) + 1)}"
    :function(name, terms) =>
      "{in_any_case(edit rng, name)}({terms.map(each => typed(edit rng, each)).join(",{gap}")})"
  }

  if level(term) < lowest or rng.below(20) == 0 {
    "{pick(edit rng, "( ( +(")}{text})"
  } else {
    text
  }
}

// The CSV that has each text at its spot.
fn laid_out(texts: [(Spot, Text)]) -> Text {
  var rows = List<List<Text>>()
  for (spot, field) in texts {
    rows.grow_to(spot.row, [])
    rows[spot.row - 1].grow_to(spot.column, "")
    rows[spot.row - 1][spot.column - 1] = field
  }

  as_csv(rows, :lf)
}

pub fn typed_sheet(edit rng: Rng, cells: Cells) -> Text {
  laid_out(
    cells.map(
      (spot, term) => (
        spot,
        match term {
          :constant(:amount(units)) => typed_amount(edit rng, units)
          :constant(shown) => shown.printed()
          else => "={typed(edit rng, term)}"
        },
      )
    )
  )
}

// A fill that makes a cell depend on itself is undone, and the program has to refuse it.
fn draw_sheet(edit rng: Rng) -> Cells {
  var cells = Cells()
  for row in corner.row..corner.row + side {
    for column in corner.column..corner.column + side {
      if rng.below(8) != 0 { cells[Spot { row, column }] = draw_constant(edit rng) }
    }
  }

  for _ in 0..12 {
    var next = copy cells
    fill(edit rng, edit next)
    if model.calculate(next) is not none {
      cells = next
    } else {
      complaint = {
        _ = Sheet.parse(typed_sheet(edit rng, next))
        Text()
      } catch e {
        e.message
      }

      expect complaint.starts_with("circular reference")
    }
  }

  cells
}

fn expect_model_values(edit rng: Rng, cells: Cells) {
  answers = model.calculate(cells) else panic("a drawn sheet has no cycle")
  expected = laid_out(answers.map((spot, shown) => (spot, shown.printed())))

  source = Sheet.parse(typed_sheet(edit rng, cells))
  expect sheet.to_csv(source.values) == expected
  expect sheet.to_csv(program.run(reader.parse(translate.translate(source)))) == expected

  for places in 0..=18 {
    expect sheet.to_csv(source.values, places)
      == laid_out(answers.map((spot, shown) => (spot, shown.shortened(places).printed())))
  }

  shortened = translate.translate(source, rng.below(18))
  expect sheet.to_csv(program.run(reader.parse(shortened))) == expected
}

test "the sheet and its program both give the model's values" (seed: u64) {
  var rng = random.new(seed)
  cells = draw_sheet(edit rng)
  expect_model_values(edit rng, cells)
}

// A number or a letter that's about this far up its order, or now and then a blank or an error.
fn draw_entry(edit rng: Rng, edit cells: Cells, spot: Spot, height: Int) {
  step = height + rng.below(2)
  cells[spot] = :constant(match rng.below(30) {
    0..=2 => return
    3 => Shown.error(pick(edit rng, "#DIV/0! #NUM! #N/A"))
    4..=12 => :words(in_any_case(edit rng, "{Char(u8(step) + 'A')}"))
    else => :amount(step * one)
  })
}

// A table that rises, or falls, both down and across, apart from a few of its entries.
fn draw_bands(edit rng: Rng) -> Cells {
  var cells = Cells()
  is_falling = rng.below(3) == 0
  for row in 1..=side {
    for column in 1..=side {
      usual = if is_falling { 2 * side - row - column } else { row + column - 2 }
      height = if rng.below(15) == 0 { rng.below(2 * side) } else { usual }
      draw_entry(edit rng, edit cells, Spot { row, column }, height)
    }
  }

  cells
}

test "lookups in bands with ties, gaps, text and errors give the model's values" (seed: u64) {
  var rng = random.new(seed)
  var cells = draw_bands(edit rng)
  for row in 10..70 {
    key = Spot { row, column: 1 }
    draw_entry(edit rng, edit cells, key, rng.below(9))

    from = Spot { row: rng.between(1, 3), column: rng.between(1, 3) }
    to = Spot {
      row: if rng.below(3) == 0 { from.row } else { rng.between(1, side + 1) },
      column: if rng.below(3) == 0 { from.column } else { rng.between(1, side + 1) },
    }

    marks = [key, from, to].map(spot => draw_mark(edit rng, spot))
    cells[Spot { row, column: 2 }] =
      draw_lookup(edit rng, :mark(marks[0]), :range(marks[1], marks[2]))
  }

  expect_model_values(edit rng, cells)
}

fn shown_by(formula: Str) -> Text {
  Sheet.parse(formula).value(Address { row: 1, column: 1 }).shown()
}

// Whether the formula comes within a thousandth of a penny of `above / below`.
fn is_close(formula: Str, above: Integer, below: Integer) -> Bool {
  truth = above.divide_to_float(below) else panic("it's an ordinary amount")
  shown_by(formula).to_float() is some(found) and (found - truth).abs() < 0.00001
}

// This knows nothing of decimal places, and works with exact fractions.
test "rounding a rate along the way doesn't move a pension or a pot" (seed: u64) {
  var rng = random.new(seed)
  (pay, years, accrual) = (rng.between(1, 1_000_000), rng.between(1, 50), rng.between(30, 120))
  expect is_close(
    "=1/{accrual}*{pay}*{years}",
    Integer.from_int(pay * years),
    Integer.from_int(accrual),
  )

  (percent, months) = (rng.between(1, 12), 12 * years)
  expect is_close(
    "={pay}*(1+{percent}%/12)^{months}",
    Integer.from_int(1200 + percent).pow(months).mul_int(pay),
    Integer.from_int(1200).pow(months),
  )
}

// Most exponents give an answer that's in range or just outside it, even if the base is very
// near 1.
fn expect_power(edit rng: Rng, fraction: i128, max_exponent: Int) {
  base = match rng.below(3) {
    0 => draw_amount(edit rng)
    1 => one + draw_digits(edit rng, rng.between(1, 18))
    else => one - draw_digits(edit rng, rng.between(1, 18))
  }

  reach = (45.0 / (F64(base.abs()) / 1e18).ln().abs()).to_int_clamped(1, max_exponent)
  exponent = rng.between(-reach, reach) * one + fraction
  term = Term.operation("^", :constant(:amount(base)), :constant(:amount(exponent)))
  expect shown_by("={typed(edit rng, term)}") == model.cell_answer(term, Map()).printed()
}

test "any base to any fractional power gives the model's value" (seed: u64) {
  var rng = random.new(seed)
  fraction = max(1, draw_digits(edit rng, 18))
  expect_power(edit rng, fraction, 36_601)
}

// The model multiplies a whole power out, which is slow for a larger exponent.
test "any base to a whole power gives the model's value" (seed: u64) {
  var rng = random.new(seed)
  expect_power(edit rng, 0, 600)
}

pub fn address(spot: Spot) -> Address { Address { row: spot.row, column: spot.column } }

test "two formulas count as copies exactly when pasting one gives the other" (seed: u64) {
  var rng = random.new(seed)
  cells = draw_sheet(edit rng)
  source = Sheet.parse(typed_sheet(edit rng, cells))
  for from, term in cells {
    for to, other in cells {
      expect (source.at(address(from)) == source.at(address(to)))
        == (term.pasted(from, to) == other)
    }
  }
}
