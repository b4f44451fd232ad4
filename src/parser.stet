// Reads the operators, functions and literals of a formula. The caller reads its references.
import scan { ParseError, Scanner }
import ./formula { Formula, Function, Operator, Reference }
import ./number
import ./value { Fault, Value }

pub const digits = ascii_set("0123456789")
pub const letters = ascii_set_where(c => c is 'a'..='z' | 'A'..='Z')

// This bounds the depth of every recursion over a formula.
const max_operands = 4096

// `reference` returns none if no reference comes next, and may leave its scanner anywhere then.
pub fn read_formula(
  edit input: Scanner,
  reference: fn(edit Scanner) -> Reference? fails ParseError,
) -> Formula {
  var operands = 0
  read_operation(edit input, edit operands, 1, reference)
}

// As in a spreadsheet, every operator groups to the left, and a sign binds tighter than `^`.
fn read_operation(
  edit input: Scanner,
  edit operands: Int,
  lowest_precedence: Int,
  reference: fn(edit Scanner) -> Reference? fails ParseError,
) -> Formula {
  var left = read_operand(edit input, edit operands, reference)
  while eat_operator(edit input, lowest_precedence) is some(operator) {
    right = read_operation(edit input, edit operands, operator.precedence + 1, reference)
    left = :binary(operator, left, right)
  }

  left
}

fn eat_operator(edit input: Scanner, lowest_precedence: Int) -> Operator? {
  for operator in Operator.all {
    if operator.precedence >= lowest_precedence and input.eat_token(operator.symbol) {
      return operator
    }
  }

  none
}

fn read_operand(
  edit input: Scanner,
  edit operands: Int,
  reference: fn(edit Scanner) -> Reference? fails ParseError,
) -> Formula {
  operands += 1
  if operands > max_operands {
    fail input.error("the formula has more than {max_operands} parts")
  }

  if input.eat_token("+") { return read_operand(edit input, edit operands, reference) }
  if input.eat_token("-") {
    operand = read_operand(edit input, edit operands, reference)
    return if operand is :literal(:number(amount)) {
      :literal(:number(number.negate(amount)))
    } else {
      :negate(operand)
    }
  }

  if input.eat_token("(") {
    inner = read_operation(edit input, edit operands, 1, reference)
    input.expect_token(")")
    return inner
  }

  if eat_literal(edit input) is some(literal) { return :literal(literal) }
  if eat_reference(edit input, reference) is some(cell) { return :cell(cell) }

  word = input.eat_word(letters)
  lowered = word.lower_ascii()
  if lowered == "true" { return :literal(:number(number.one)) }
  if lowered == "false" { return :literal(:number(number.zero)) }
  if word.is_empty() { fail input.error("expected a number, a cell or a function") }

  function = Function.all.first_where(known => known.word == lowered)
    else fail input.error("{word} isn't a known cell or function")
  :call(function, read_arguments(edit input, edit operands, function, reference))
}

fn read_arguments(
  edit input: Scanner,
  edit operands: Int,
  function: Function,
  reference: fn(edit Scanner) -> Reference? fails ParseError,
) -> List<Formula> {
  input.expect_token("(")
  var arguments = List<Formula>()
  loop {
    is_table = function.table_at == arguments.size
    range = if is_table or function.most is none { eat_range(edit input, reference) } else { none }
    if is_table and range is none {
      fail input.error("the table of {function.word.upper_ascii()} must be a range, such as D2:E5")
    }

    arguments.push(range else read_operation(edit input, edit operands, 1, reference))
    if not input.eat_token(",") { break }
  }

  input.expect_token(")")
  if arguments.size < function.fewest or (function.most is some(most) and arguments.size > most) {
    count = arguments.size.with_noun("argument", "arguments")
    fail input.error("{function.word.upper_ascii()} can't take {count}")
  }

  arguments
}

fn eat_reference(
  edit input: Scanner,
  reference: fn(edit Scanner) -> Reference? fails ParseError,
) -> Reference? {
  var ahead = copy input
  found = try reference(edit ahead)
  input = ahead
  found
}

fn eat_range(
  edit input: Scanner,
  reference: fn(edit Scanner) -> Reference? fails ParseError,
) -> Formula? {
  var ahead = copy input
  from = try reference(edit ahead)
  if not ahead.eat_token(":") { return none }
  to = reference(edit ahead) else fail ahead.error("expected a cell after the colon")
  input = ahead
  :range(from, to)
}

fn eat_literal(edit input: Scanner) -> Value? {
  for fault in Fault.all {
    if input.eat_token(fault.code) { return :fault(fault) }
  }

  if input.eat_token(`"`) { return :text(read_quoted(edit input)) }

  numeral = try eat_numeral(edit input)
  :number(number.parse(numeral) else fail input.error(misfit(numeral)))
}

pub fn misfit(numeral: Str) -> Text {
  "{numeral} is too large, or has more than eighteen decimal places"
}

// Reads up to the closing quote. Two quotes together stand for one.
fn read_quoted(edit input: Scanner) -> Text {
  var text = ""
  loop {
    text.add(input.eat_until('"'))
    if not input.eat(`"`) { fail input.error("a quote is never closed") }
    if not input.eat(`"`) { return text }
    text.push('"')
  }
}

// Consumes an unsigned number, whether or not it fits, and returns it as it's written.
pub fn eat_numeral(edit input: Scanner) -> Text? {
  var ahead = copy input
  whole = ahead.eat_while(digits).size
  fraction = if ahead.eat(".") { ahead.eat_while(digits).size } else { 0 }
  if whole + fraction == 0 { return none }

  start = input.offset()
  input = ahead
  if ahead.eat("E") or ahead.eat("e") {
    _ = ahead.eat("-") or ahead.eat("+")
    if not ahead.eat_while(digits).is_empty() { input = ahead }
  }

  _ = input.eat("%")
  input.text_since(start)
}
