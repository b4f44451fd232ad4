// Reads what's typed in one cell of a sheet.
import scan { Scanner }
import ./formula { Formula, Index, Reference }
import ./grid { Address }
import ./number
import ./parser
import ./value { Fault, Value }

// A cell that isn't a formula gives a literal.
pub fn parse(typed: Str, home: Address) -> Formula {
  source = typed.trim().strip_prefix("=") else return :literal(parse_constant(typed))
  var input = scan.new(source)
  parsed = parser.read_formula(edit input, ahead => read_reference(edit ahead, home))
  input.expect_end()
  parsed
}

// Whether `=` comes straight after a semicolon or a tab, as it does when they separate an export's
// cells. Text after a leading `'`, and quoted text in a formula, may hold anything.
pub fn hides_formula(typed: Str) -> Bool {
  if typed.starts_with("'") { return false }

  is_formula = typed.trim().starts_with("=")
  var is_quoted = false
  for at, byte in typed.bytes {
    if is_formula and byte == '"' { is_quoted = not is_quoted }
    if not is_quoted and byte == '=' and at > 0 and typed.bytes[at - 1] is ';' | '\t' {
      return true
    }
  }

  false
}

fn parse_constant(typed: Str) -> Value {
  text = typed.trim()
  if text.is_empty() { return :blank }
  if typed.strip_prefix("'") is some(label) { return :text(label) }
  if text.equals_no_case_ascii("true") { return :number(number.one) }
  if text.equals_no_case_ascii("false") { return :number(number.zero) }
  if Fault.all.first_where(known => known.code == text) is some(fault) { return :fault(fault) }

  var input = scan.new(text)
  _ = input.eat("-") or input.eat("+")
  numeral = parser.eat_numeral(edit input) else return :text(typed)
  if not input.is_at_end() { return :text(typed) }

  amount = number.parse(numeral) else fail input.error(parser.misfit(numeral))
  :number(if text.starts_with("-") { number.negate(amount) } else { amount })
}

fn read_reference(edit input: Scanner, home: Address) -> Reference? {
  is_column_fixed = input.eat_token("$")
  column = try grid.read_column(input.eat_while(parser.letters))
  is_row_fixed = input.eat("$")
  row = try grid.read_row(input.eat_while(parser.digits))
  Reference {
    row: Index.to(row, home.row, is_row_fixed),
    column: Index.to(column, home.column, is_column_fixed),
  }
}
