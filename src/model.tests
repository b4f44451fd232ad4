// A slow spreadsheet, written from README.md and NOTES.md. It imports none of the program, so that
// a slip there can't also be here. Its formulas are trees, which it writes out but never reads.
import big { Integer }

// Rows and columns count from 1.
pub data Spot { row: Int, column: Int }

pub data Mark { spot: Spot, is_row_fixed: Bool, is_column_fixed: Bool }

// An amount counts units of the eighteenth decimal place.
pub type Shown = nothing | amount(i128) | words(Text) | error(Text)

pub type Term =
  | constant(Shown)
  | mark(Mark)
  | range(Mark, Mark)
  | minus(Term)
  | operation(Text, Term, Term)
  | function(Text, List<Term>)

pub type Cells = Map<Spot, Term>
pub type Answers = Map<Spot, Shown>

pub const one: i128 = 1_000_000_000_000_000_000
pub const largest: i128 = 10_000_000_000_000 * one - 1

pub fn Term.with_marks(self, change: fn(Mark) -> Mark) -> Term {
  match self {
    :constant(_) => self
    :mark(mark) => :mark(change(mark))
    :range(from, to) => :range(change(from), change(to))
    :minus(inner) => :minus(inner.with_marks(change))
    :operation(symbol, left, right) =>
      :operation(symbol, left.with_marks(change), right.with_marks(change))
    :function(name, terms) => :function(name, terms.map(term => term.with_marks(change)))
  }
}

// What pasting does to a formula.
pub fn Term.pasted(self, from: Spot, to: Spot) -> Term {
  @with_marks(mark => {
    down = if mark.is_row_fixed { 0 } else { to.row - from.row }
    right = if mark.is_column_fixed { 0 } else { to.column - from.column }
    Mark { ..mark, spot: Spot { row: mark.spot.row + down, column: mark.spot.column + right } }
  })
}

fn Term.mentions(self) -> List<Spot> {
  match self {
    :constant(_) => []
    :mark(mark) => [mark.spot]
    :range(from, to) => {
      var spots = List<Spot>()
      for row in min(from.spot.row, to.spot.row)..=max(from.spot.row, to.spot.row) {
        for column in min(from.spot.column, to.spot.column)..=max(
          from.spot.column, to.spot.column,
        ) {
          spots.push(Spot { row, column })
        }
      }

      spots
    }
    :minus(inner) => inner.mentions()
    :operation(_, left, right) => left.mentions() + right.mentions()
    :function(_, terms) => terms.flat_map(term => term.mentions())
  }
}

// Returns none if a cell depends on itself.
pub fn calculate(cells: Cells) -> Answers? {
  var answers = Answers()
  while answers.size < cells.size {
    before = answers.size
    for spot, term in cells {
      if not answers.has(spot)
          and term.mentions().all(each => answers.has(each) or not cells.has(each)) {
        answers[spot] = cell_answer(term, answers)
      }
    }

    if answers.size == before { return none }
  }

  answers
}

type Failed { code: Text }

pub fn cell_answer(term: Term, answers: Answers) -> Shown {
  found = answer(term, answers) catch failed { Shown.error(failed.code) }
  if found is :nothing { :amount(0) } else { found }
}

fn answer(term: Term, answers: Answers) -> Shown fails Failed {
  found: Shown = match term {
    :constant(shown) => shown
    :mark(mark) => answers.get(mark.spot) else :nothing
    :range(_, _) => panic("a range is only drawn in a list, or as a table")
    :minus(inner) => :amount(fitted(figure(answer(inner, answers)).neg()))
    :operation(symbol, left, right) =>
      :amount(operate(symbol, answer(left, answers), answer(right, answers)))
    :function("IF", terms) => {
      chosen = if figure(answer(terms[0], answers)).is_zero() { 2 } else { 1 }
      if chosen < terms.size { answer(terms[chosen], answers) } else { :amount(0) }
    }
    :function("IFERROR", terms) => answer(terms[0], answers) catch _ { answer(terms[1], answers) }
    :function(name, terms) if name is "INDEX" | "MATCH" | "VLOOKUP" | "HLOOKUP" =>
      looked_up(name, terms, answers)
    :function(name, terms) => :amount(
      if takes_list(name) {
        of_list(name, listed(terms, answers))
      } else {
        of_figures(name, terms.map(each => figure(answer(each, answers))))
      }
    )
  }

  if found is :error(code) { fail Failed { code } }
  found
}

pub fn takes_list(name: Str) -> Bool { name is "SUM" | "AVERAGE" | "MIN" | "MAX" | "AND" | "OR" }

fn figure(shown: Shown) -> Integer {
  if shown is :words(_) { fail Failed { code: "#VALUE!" } }
  Integer.from_i128(if shown is :amount(units) { units } else { 0 })
}

fn fitted(units: Integer) -> i128 {
  if units.to_i128() is some(found) and -largest <= found <= largest { return found }
  fail Failed { code: "#NUM!" }
}

fn flag(holds: Bool) -> i128 {
  if holds { one } else { 0 }
}

// Long division, with a half going away from zero.
fn quotient(above: Integer, below: Integer) -> Integer {
  doubled = above.abs().mul_int(2).add(below.abs()).div_rem_floor(below.abs().mul_int(2))
    else fail Failed { code: "#DIV/0!" }
  doubled.quotient.mul_int(above.sign() * below.sign())
}

fn operate(symbol: Str, left: Shown, right: Shown) -> i128 {
  if symbol is not "+" | "-" | "*" | "/" | "^" {
    (a, b) = (rank(left, right), rank(right, left))
    return flag(symbol.contains(if a < b { "<" } else if a > b { ">" } else { "=" }))
  }

  (a, b, unit) = (figure(left), figure(right), Integer.from_i128(one))
  fitted(match symbol {
    "+" => a.add(b)
    "-" => a.sub(b)
    "*" => quotient(a.mul(b), unit)
    "/" => quotient(a.mul(unit), b)
    else => raised(a, fitted(b))
  })
}

// The order of comparisons. A blank takes the kind of what it's compared with.
fn rank(shown: Shown, other: Shown) -> (Bool, i128, Text) {
  match shown {
    :amount(units) => (false, units, "")
    :words(words) => (true, 0, words.lower_ascii())
    else => (other is :words(_), 0, "")
  }
}

fn raised(base: Integer, exponent: i128) -> Integer {
  if base.is_zero() and exponent < 0 { fail Failed { code: "#DIV/0!" } }
  if exponent.abs() > 36_600 * one { fail Failed { code: "#NUM!" } }
  if exponent % one != 0 { return raised_by_roots(base, exponent) }

  var above = Integer.from_i128(one), below = Integer.from_int(1)
  for _ in 0..Int(exponent / one).abs() {
    above = if exponent > 0 { above.mul(base) } else { above.mul_int(Int(one)) }
    below = if exponent > 0 { below.mul_int(Int(one)) } else { below.mul(base) }
  }

  quotient(above, below)
}

// Each binary digit of the exponent stands for a repeated square, or a repeated square root.
// They're worked out to 150 places, which leaves no doubt about the eighteenth unless it's an exact
// half.
fn raised_by_roots(base: Integer, exponent: i128) -> Integer {
  if base.sign() < 0 { fail Failed { code: "#NUM!" } }
  if base.is_zero() { return base }

  (unit, fine) = (Integer.from_i128(one), Integer.from_int(10).pow(150))
  start = if exponent > 0 { quotient(base.mul(fine), unit) } else { quotient(unit.mul(fine), base) }
  var product = copy fine, square = copy start, whole = exponent.abs() / one
  while whole > 0 {
    if square.compare(fine.mul(unit)) > 0 { fail Failed { code: "#NUM!" } }
    if whole % 2 == 1 { product = quotient(product.mul(square), fine) }
    square = quotient(square.mul(square), fine)
    whole /= 2
  }

  var root = start, fraction = exponent.abs() % one
  for _ in 0..250 {
    root = root.mul(fine).magnitude.sqrt().to_integer()
    if 2 * fraction >= one { product = quotient(product.mul(root), fine) }
    fraction = 2 * fraction % one
    if fraction == 0 { break }
  }

  quotient(product.mul(unit), fine)
}

fn listed(terms: [Term], answers: Answers) -> List<i128> fails Failed {
  var amounts = List<i128>()
  for term in terms {
    if term is not :mark(_) | :range(_, _) {
      amounts.push(fitted(figure(answer(term, answers))))
      continue
    }

    for spot in term.mentions() {
      if answers.get(spot) is some(:error(code)) { fail Failed { code } }
      if answers.get(spot) is some(:amount(units)) { amounts.push(units) }
    }
  }

  amounts
}

fn of_list(name: Str, amounts: [i128]) -> i128 {
  var total = Integer.from_int(0)
  for units in amounts { total = total.add(Integer.from_i128(units)) }
  if amounts.is_empty() and name is "AND" | "OR" { fail Failed { code: "#VALUE!" } }

  match name {
    "SUM" => fitted(total)
    "AVERAGE" => fitted(quotient(total, Integer.from_int(amounts.size)))
    "MIN" => amounts.sorted().first() else 0
    "MAX" => amounts.sorted().last() else 0
    "AND" => flag(not amounts.has(0))
    else => flag(amounts.any(units => units != 0))
  }
}

fn of_figures(name: Str, figures: [Integer]) -> i128 {
  if name == "NOT" { return flag(figures[0].is_zero()) }
  if name == "ABS" { return fitted(figures[0].abs()) }

  // As on paper: the last digits are struck out, and what they were decides whether to carry.
  digits = figures[0].abs().decimal().pad_start(40, '0')
  struck = (18 - Int(fitted(figures[1]) / one)).clamp(0, 35)
  (kept, lost) = (digits[..40 - struck], digits[40 - struck..])
  carries = match name {
    "ROUNDDOWN" => false
    "ROUNDUP" => lost.bytes.any(digit => digit != '0')
    else => struck > 0 and lost[0] >= '5'
  }

  whole = Integer.parse_decimal(kept) else panic("they're digits")
  scale = Integer.from_int(10).pow(struck).mul_int(figures[0].sign())
  fitted(whole.add_int(if carries { 1 } else { 0 }).mul(scale))
}

fn looked_up(name: Str, terms: [Term], answers: Answers) -> Shown fails Failed {
  given = terms.filter(term => term is not :range(_, _)).map(term => answer(term, answers))
  spots = terms[if name == "INDEX" { 0 } else { 1 }].mentions()
  rows = spots
    .group_by(spot => if name == "HLOOKUP" { spot.column } else { spot.row })
    .map((_, row) => row.map(spot => answers.get(spot) else Shown.nothing))
  is_line = rows.size == 1 or rows[0].size == 1

  if name == "INDEX" {
    positions = given.map(shown => counted(shown))
    if positions is [row, column] { return nth(nth(rows, row), column) }
    if not is_line { fail Failed { code: "#REF!" } }
    return nth(rows.flat_map(row => row), positions[0])
  }

  if name == "MATCH" {
    direction = figure(given.get(1) else :amount(one)).sign()
    if not is_line { fail Failed { code: "#N/A" } }
    return :amount(searched(given[0], rows.flat_map(row => row), direction) * one)
  }

  direction = figure(given.get(2) else :amount(one)).sign().abs()
  fetched = rows.map(row => nth(row, counted(given[1])))
  nth(fetched, searched(given[0], rows.map(row => row[0]), direction))
}

fn counted(shown: Shown) -> Int {
  units = fitted(figure(shown))
  if units < one { fail Failed { code: "#VALUE!" } }
  Int(units / one)
}

fn nth<T: Copy>(items: [T], position: Int) -> T {
  items.get(position - 1) else fail Failed { code: "#REF!" }
}

// The direction is 1 for rising bands, -1 for falling ones and 0 for an exact search.
fn searched(sought: Shown, line: [Shown], direction: Int) -> Int {
  key = rank(sought, :nothing)
  var ranks = List<(Bool, i128, Text)>(), hits = List<Int>()
  for index, entry in line {
    if direction != 0 and entry is :error(code) { fail Failed { code } }
    own = rank(entry, :nothing)
    if entry is :nothing | :error(_) or own.0 != key.0 { continue }

    ranks.push(own)
    if own == key or direction == (if own < key { 1 } else { -1 }) { hits.push(index + 1) }
  }

  if direction < 0 { ranks.reverse() }
  if hits.is_empty() or (direction != 0 and ranks != ranks.sorted()) {
    fail Failed { code: "#N/A" }
  }

  hits[if direction == 0 { 0 } else { hits.size - 1 }]
}

// As on paper: the digits after `places` are struck out, and the first of them may carry.
pub fn Shown.shortened(self, places: Int) -> Shown {
  :amount(units) = self else return self
  var kept = units.abs(), first_struck: i128 = 0
  for _ in places..18 {
    first_struck = kept % 10
    kept /= 10
  }

  if first_struck >= 5 { kept += 1 }
  for _ in places..18 { kept *= 10 }
  :amount(if units < 0 { -kept } else { kept })
}

pub fn Shown.printed(self) -> Text {
  match self {
    :nothing => ""
    :words(text) | :error(text) => text
    :amount(units) => {
      var fraction = Int(units % one).abs().zero_pad(18)
      while fraction.ends_with("0") { _ = fraction.pop() }
      point = if fraction.is_empty() { "" } else { "." }
      "{if units < 0 { "-" } else { "" }}{(units / one).abs()}{point}{fraction}"
    }
  }
}
