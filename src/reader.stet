// Reads a program. It works from the text alone, and knows nothing of the sheet.
import scan { Scanner }
import ./formula { Formula, Index, Offset, Reference }
import ./grid { Address, Axis, Position, Strip }
import ./layout { Statements }
import ./parser
import ./program { Assignment, Exception, Listing, Origin }
import ./sheet { Refusal }
import ./words { counter, eat_keyword, is_reserved, line_word, next_word, read_word }

pub fn parse(text: Str) -> List<Assignment> { parse_listing(text).assignments }

pub fn parse_listing(text: Str) -> Listing {
  var statements = Statements.new(text), reader = Reader {}
  while not statements.is_finished() {
    reader.read_statement(edit statements) catch e {
      fail Refusal { message: "line {e.line}: {e.message}" }
    }
  }

  Listing { assignments: take reader.assignments, exceptions: take reader.exceptions }
}

type Meaning = cell(Address) | line(Axis, Position)

type Reader {
  names: Map<Text, Meaning> = Map(),
  assignments: List<Assignment> = [],
  exceptions: List<Exception> = [],
  loop_formulas: Int = 0,
}

fn Reader.read_statement(edit self, edit statements: Statements) {
  if statements.next_word() == "loop" { return @read_loop(edit statements) }
  statements.read_next(begins_statement, own => @read_simple_statement(edit own))
}

fn begins_statement(code: Str) -> Bool { words.statement_keywords.has(next_word(scan.new(code))) }

// A loop's formulas are indented, but are never the rest of its first line.
fn begins_loop_body(code: Str) -> Bool {
  var input = scan.new(code)
  _ = read_word(edit input)
  input.eat_token("[") or begins_statement(code)
}

fn Reader.read_simple_statement(edit self, edit input: Scanner) {
  if eat_keyword(edit input, "data") { return @read_data(edit input) }
  for axis in Axis.all {
    if eat_keyword(edit input, line_word(axis)) { return @read_line_name(edit input, axis) }
  }

  cell = @read_target(edit input)
  @assignments.push(@read_assignment(edit input, cell))
}

// column name @ B
fn Reader.read_line_name(edit self, edit input: Scanner, axis: Axis) {
  name = read_word(edit input)
  input.expect_token("@")
  line = read_position(edit input, axis.other())
  @declare(input, name, :line(axis, line))
}

// A cell, or "name @ B2", which also names it.
fn Reader.read_target(edit self, edit input: Scanner) -> Address {
  var ahead = copy input
  name = read_word(edit ahead)
  if not ahead.eat_token("@") { return @read_cell(edit input) }

  input = ahead
  cell = @read_cell(edit input)
  @declare(input, name, :cell(cell))
  cell
}

fn Reader.declare(edit self, input: Scanner, name: Str, meaning: Meaning) {
  if name.is_empty() or name[0].is_digit() { fail input.error("expected a name") }
  if @names.has(name) or is_reserved(name) or as_address(name) is not none {
    fail input.error("the name {name} is taken")
  }

  @names[name] = meaning
}

fn Reader.read_assignment(self, edit input: Scanner, cell: Address) -> Assignment {
  input.expect_token("=")
  Assignment { cell, written: @read_formula(edit input, none) }
}

// data A1:C1 = 1, 2, 3
fn Reader.read_data(edit self, edit input: Scanner) {
  start = @read_cell(edit input)
  input.expect_token(":")
  end = @read_cell(edit input)
  axis = Axis.all.first_where(each => start <= end and start.line(each) == end.line(each))
    else fail input.error("data has to run down a column or along a row")

  for index, cell in Strip.spanning(axis, [start, end]).cells() {
    input.expect_token(if index == 0 { "=" } else { "," })
    @assignments.push(Assignment { cell, written: @read_formula(edit input, none) })
  }
}

// A loop's first line, each of its formulas and exceptions, and its `end` are separate statements.
fn Reader.read_loop(edit self, edit statements: Statements) {
  (axis, span) = statements.read_next(begins_loop_body, read_loop_heading)
  var body = List<Assignment>()
  while not statements.eat_keyword("end") {
    if statements.is_finished() { fail statements.error_at_end("expected a formula or end") }

    (strip, written) =
      statements.read_next(begins_statement, own => @read_loop_formula(edit own, axis, span))
    body.append(@read_exceptions(edit statements, strip, written))
  }

  // The sort is stable, so each turn keeps the order of the loop's lines.
  direction = if span.from <= span.to { 1 } else { -1 }
  body.sort_by_int(step => direction * step.cell.position(axis))
  @assignments.append(body)
}

// loop name: row 2 to 9
fn read_loop_heading(edit input: Scanner) -> (Axis, Span) {
  input.expect_token("loop")
  _ = read_word(edit input)
  input.expect_token(":")
  word = read_word(edit input)
  axis =
    Axis.all.first_where(each => counter(each) == word) else fail input.error("expected row or col")
  (axis, read_span(edit input, axis))
}

// name[row] = formula, and then perhaps "for 3 to 9".
fn Reader.read_loop_formula(
  edit self,
  edit input: Scanner,
  axis: Axis,
  whole: Span,
) -> (Strip, Formula) {
  target = @read_reference(edit input, axis) else fail input.error("expected a formula or end")
  (:relative(0), :fixed(line)) = (target.index(axis), target.index(axis.other()))
    else fail input.error("a loop's formula has to set name[{counter(axis)}]")
  input.expect_token("=")
  written = @read_formula(edit input, axis)

  span = if eat_keyword(edit input, "for") { read_span(edit input, axis) } else { whole }
  if not whole.has(span.from) or not whole.has(span.to) {
    fail input.error("the span is outside its loop")
  }

  (Strip { axis, line, first: min(span.from, span.to), last: max(span.from, span.to) }, written)
}

// The steps of a loop's formula, with any exceptions that come after it.
fn Reader.read_exceptions(
  edit self,
  edit statements: Statements,
  strip: Strip,
  written: Formula,
) -> List<Assignment> {
  @loop_formulas += 1
  origin = Origin.loop_formula(@loop_formulas, strip.axis)
  var steps = Map.of(strip.cells(), cell => (cell, Assignment { cell, written, origin }))
  while statements.next_word() == "except" {
    start = statements.offset()
    step = statements.read_next(begins_statement, own => @read_exception(edit own, steps))
    @exceptions.push(Exception {
      cell: step.cell,
      written: step.written,
      replaced: written,
      comment: statements.comment_since(start),
    })

    steps[step.cell] = step
  }

  steps.values()
}

// except name[7] = formula
fn Reader.read_exception(self, edit input: Scanner, steps: Map<Address, Assignment>) -> Assignment {
  input.expect_token("except")
  cell = @read_cell(edit input)
  replaced = steps.get(cell) else fail input.error("the formula above doesn't set {cell}")
  if replaced.origin is :exception { fail input.error("{cell} is set twice") }

  Assignment { ..@read_assignment(edit input, cell), origin: :exception }
}

fn Reader.read_formula(self, edit input: Scanner, loop_axis: Axis?) -> Formula {
  if eat_keyword(edit input, "blank") { return :literal(:blank) }
  parser.read_formula(edit input, ahead => @read_reference(edit ahead, loop_axis))
}

fn Reader.read_cell(self, edit input: Scanner) -> Address {
  some(Reference { row: :fixed(row), column: :fixed(column) }) =
    @read_reference(edit input, none) else fail input.error("expected a cell or a declared name")
  Address { row, column }
}

// B2, name, name[7] or name[row - 1]
fn Reader.read_reference(self, edit input: Scanner, loop_axis: Axis?) -> Reference? {
  word = read_word(edit input)
  if is_call(word, input) { return none }

  match @names.get(word) else Meaning.cell(try as_address(word)) {
    :cell(cell) => Reference { row: :fixed(cell.row), column: :fixed(cell.column) }
    :line(axis, line) => {
      input.expect_token("[")
      index = read_index(edit input, axis, loop_axis)
      input.expect_token("]")
      if axis is :down {
        Reference { row: index, column: :fixed(line) }
      } else {
        Reference { row: :fixed(line), column: index }
      }
    }
  }
}

// A word that may be a name or a function is the function if a parenthesis comes next.
fn is_call(word: Str, input: Scanner) -> Bool {
  var ahead = copy input
  ahead.eat_token("(") and words.shared_words.has(word.lower_ascii())
}

fn read_index(edit input: Scanner, axis: Axis, loop_axis: Axis?) -> Index {
  if not eat_keyword(edit input, counter(axis)) { return :fixed(read_position(edit input, axis)) }
  if loop_axis != axis {
    fail input.error("{counter(axis)} can only be used in its loop's formulas")
  }

  sign = if input.eat_token("-") {
    -1
  } else if input.eat_token("+") {
    1
  } else {
    return :relative(0)
  }

  distance = grid.read_row(read_word(edit input)) else fail input.error("expected a distance")
  :relative(Offset.of(sign * distance) else fail input.error("that's farther than a sheet is long"))
}

// It runs backward if `from` is the larger.
data Span { from: Position, to: Position }

fn Span.has(self, position: Position) -> Bool { min(@from, @to) <= position <= max(@from, @to) }

fn read_span(edit input: Scanner, axis: Axis) -> Span {
  from = read_position(edit input, axis)
  if not eat_keyword(edit input, "to") { fail input.error("expected to") }
  Span { from, to: read_position(edit input, axis) }
}

fn read_position(edit input: Scanner, axis: Axis) -> Position {
  word = read_word(edit input)
  match axis {
    :down => grid.read_row(word) else fail input.error("expected a row's number")
    :across => grid.read_column(word) else fail input.error("expected a column's letters")
  }
}

// Addresses are in capitals, which leaves names such as q1 free.
const capitals = ascii_set_where(c => c is 'A'..='Z')

fn as_address(word: Str) -> Address? {
  split = word.skip(0, capitals)
  Address { row: try grid.read_row(word[split..]), column: try grid.read_column(word[..split]) }
}
