// Hands out a program's text a statement at a time. A statement may go to the end of its line, and
// of any lines straight after it that are indented further.
import scan { ParseError, Scanner }
import ./words

const comment_mark = "//"
const comments = scan.Comments { line: comment_mark }
const line_breaks = ascii_set("\r\n")
const marks = ascii_set("\r\n\"/")

// `code` leaves out any comment, and ends at the offset `end`. It takes in the line breaks of its
// quoted text.
data CodeLine { indent: Str, code: Str, end: Size }

// `input` is always at the start of a statement, or at the end of the text.
pub type Statements { input: Scanner, code_lines: List<CodeLine> }

pub fn Statements.new(text: Str) -> Statements {
  var input = scan.new(text, comments)
  _ = input.skip_to_token()
  Statements { input, code_lines: find_code_lines(text) }
}

pub fn Statements.is_finished(self) -> Bool { @input.is_at_end() }

pub fn Statements.next_word(self) -> Text { words.next_word(@input) }

// Reads the next statement, if it's just this word.
pub fn Statements.eat_keyword(edit self, keyword: Str) -> Bool {
  is_next = words.eat_keyword(edit @input, keyword)
  _ = @input.skip_to_token()
  is_next
}

// Reads the statement that comes next with `parse`, which is shown only the lines that it may go on
// to. A line that passes `is_fresh` is never one of those, however it's indented.
pub fn Statements.read_next<T>(
  edit self,
  is_fresh: fn(Str) -> Bool,
  parse: fn(edit Scanner) -> T fails ParseError,
) -> T {
  start = @input.offset()
  first = @code_lines.partition_point(each => each.end <= start)
  var last = first
  while @code_lines.get(last + 1) is some(next)
      and next.is_further_in(@code_lines[first])
      and not is_fresh(next.code) {
    last += 1
  }

  var own = scan.new(@input.text[start..@code_lines[last].end], comments)
  parsed = parse(edit own) catch e { fail @input.error_at(start + e.offset, e.message) }
  _ = @input.eat(own.text_since(0))
  _ = @input.skip_to_token()
  parsed
}

// Where the next statement starts.
pub fn Statements.offset(self) -> Size { @input.offset() }

// The first comment between an earlier offset and the next statement, or "" if there's none.
pub fn Statements.comment_since(self, start: Size) -> Text {
  var passed = scan.new(@input.text_since(start))
  loop {
    skip_code(edit passed)
    if passed.eat(comment_mark) { return passed.eat_until('\n').trim() }
    if passed.next() is none { return "" }
  }
}

// An error at the place where the program's last statement stops.
pub fn Statements.error_at_end(self, message: Str) -> ParseError {
  @input.error_at(@code_lines[@code_lines.size - 1].end, message)
}

fn find_code_lines(text: Str) -> List<CodeLine> {
  var input = scan.new(text, comments), found = List<CodeLine>()
  while input.skip_to_token() is not none {
    start = input.offset()
    last_break = text.bytes[..start].find_last_where(byte => line_breaks.has(byte))
    indent = if last_break is some(at) { text[at + 1..start] } else { text[..start] }
    skip_code(edit input)
    found.push(CodeLine { indent, code: text[start..input.offset()], end: input.offset() })
  }

  found
}

// Stops at a comment or a line break, unless that's inside quotes.
fn skip_code(edit input: Scanner) {
  loop {
    _ = input.eat_until_one_of(marks)
    if input.eat(`"`) {
      _ = input.eat_until('"')
      _ = input.eat(`"`)
    } else if input.rest.starts_with(comment_mark) or not input.eat("/") {
      return
    }
  }
}

// A tab has no set width, so it's neither more nor less than some spaces.
fn CodeLine.is_further_in(self, other: CodeLine) -> Bool {
  @indent.size > other.indent.size and @indent.starts_with(other.indent)
}
