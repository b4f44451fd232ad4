// How far a statement of a program may go: to the end of its line, and of any lines straight after
// it that are indented further.
import scan { ParseError, Scanner }

pub const comments = scan.Comments { line: "//" }

const line_breaks = ascii_set("\r\n")
const marks = ascii_set("\r\n\"/")

// `code` leaves out any comment, and ends at the offset `end`. It takes in the line breaks of its
// quoted text.
data Line { indent: Str, code: Str, end: Size }

// The lines that have code.
pub type Layout { lines: List<Line> }

pub fn Layout.new(text: Str) -> Layout {
  var input = scan.new(text, comments), lines = List<Line>()
  while input.skip_to_token() is not none {
    start = input.offset()
    last_break = text.bytes[..start].find_last_where(byte => line_breaks.has(byte))
    indent = if last_break is some(at) { text[at + 1..start] } else { text[..start] }
    skip_code(edit input)
    lines.push(Line { indent, code: text[start..input.offset()], end: input.offset() })
  }

  Layout { lines }
}

fn skip_code(edit input: Scanner) {
  loop {
    _ = input.eat_until_one_of(marks)
    if input.eat(`"`) {
      _ = input.eat_until('"')
      _ = input.eat(`"`)
    } else if input.rest.starts_with(comments.line) or not input.eat("/") {
      return
    }
  }
}

// Reads the statement that comes next with `parse`, which is shown only the lines that it may go on
// to. A line that passes `is_fresh` is never one of those, however it's indented.
pub fn Layout.read_next<T>(
  self,
  edit input: Scanner,
  is_fresh: fn(Str) -> Bool,
  parse: fn(edit Scanner) -> T fails ParseError,
) -> T {
  _ = input.skip_to_token()
  start = input.offset()
  first = @lines.partition_point(line => line.end <= start)
  var last = first
  while @lines.get(last + 1) is some(next)
      and next.is_further_in(@lines[first])
      and not is_fresh(next.code) {
    last += 1
  }

  var own = scan.new(input.text[start..@lines[last].end], comments)
  parsed = parse(edit own) catch e { fail input.error_at(start + e.offset, e.message) }
  _ = input.eat(own.text_since(0))
  parsed
}

// The offset where the last statement stops.
pub fn Layout.end(self) -> Size { @lines[@lines.size - 1].end }

// A tab has no set width, so it's neither more nor less than some spaces.
fn Line.is_further_in(self, other: Line) -> Bool {
  @indent.size > other.indent.size and @indent.starts_with(other.indent)
}
