// The warnings that a program begins with. Each is one line.
import unicode
import ./evaluate
import ./formula { Call, Formula }
import ./grid { Address, Area }
import ./region { Region }
import ./remarks { quoted }
import ./sheet { Sheet }

// The cells where a fault begins or is hidden, and amounts and dates that would be misread because
// they're text. Then the regions whose tables slide.
pub fn for_sheet(source: Sheet, regions: [Region]) -> List<Text> {
  amounts = amounts_as_text(source).union(text_used_as_figures(source))
  var found = List<Text>()
  for cell, written in source.cells {
    shown = source.value(cell)
    if shown is :fault(fault) and begins_fault(source, cell) {
      found.push("Warning: {cell} gives {fault.code}")
    } else if amounts.has(cell) {
      found.push("Warning: {cell} holds {quoted(shown)}, which is text and not a number")
    }

    if evaluate.hidden_fault(written, cell, source.values) is some(fault) {
      found.push("Warning: {cell} hides {fault.code} with IFERROR")
    }
  }

  for sliding in regions.filter(has_sliding_table) {
    cells = "{sliding.strip.start()}:{sliding.strip.end()}"
    found.push("Warning: {cells} looks up a table that moves as it's copied")
  }

  found
}

// A table that's one cell long that way, such as each member's own row, is meant to move.
fn has_sliding_table(found: Region) -> Bool {
  found.pattern.lookups().any(call => {
    ends = call.table_corners().map(corner => corner.index(found.strip.axis))
    ends is [:relative(from), :relative(to)] and from != to
  })
}

// A lookup or IFERROR often mentions a fault without passing it on, so there it has to be traced.
fn begins_fault(source: Sheet, cell: Address) -> Bool {
  written = source.at(cell)
  if written.calls().any(call => call.function.is_lookup() or call.function is :if_error) {
    return evaluate.makes_fault(written, cell, source.values)
  }

  shown = source.value(cell)
  source.sources(cell).all(other => source.value(other) != shown)
}

// Text with words in it may be a label such as "Year 1", so it only counts if a range takes it in.
fn amounts_as_text(source: Sheet) -> Set<Address> {
  var amounts = Set<Address>(), doubtful = Map<Address, Text>()
  for cell, written in source.cells {
    :literal(:text(text)) = written else continue
    if has_digit(text) and text.chars.all(c => may_be_in_amount(c)) {
      _ = amounts.add(cell)
    } else if has_digit(text) or text.starts_with("#") {
      doubtful[cell] = text
    }
  }

  for cell, written in source.cells {
    for call in written.calls() {
      for area in ranges_of_amounts(source, call, cell) { amounts.extend(area.filled(doubtful)) }
    }
  }

  amounts
}

// Where a call would pass over an amount that's text. The rest of a table may hold keys like M001.
fn ranges_of_amounts(source: Sheet, call: Call, home: Address) -> List<Area> {
  if evaluate.banded_line(call, home, source.values) is some(line) { return [line.area()] }
  if call.function.is_lookup() { return [] }

  areas = call.arguments.flat_map(argument => if argument is :range(_, _) {
    argument.areas(home)
  } else {
    []
  })

  areas.filter(area => not area.is_one_cell())
}

// The cells that show text with a digit, such as a date, and that are put in order or added up.
// `amounts_as_text` has searched the longer ranges for typed text, which is slow to do twice.
fn text_used_as_figures(source: Sheet) -> Set<Address> {
  var shown = Map<Address, Text>(), worked_out = Map<Address, Text>()
  for cell, found in source.values {
    if found is :text(text) and has_digit(text) {
      shown[cell] = text
      if source.kind(cell) is :formula { worked_out[cell] = text }
    }
  }

  var used = Set<Address>()
  for cell, written in source.cells {
    for area in read_as_figures(written, cell) {
      used.extend(if area.is_one_cell() { area.filled(shown) } else { area.filled(worked_out) })
    }
  }

  used
}

// The cells and ranges that are themselves a side of `<` or its kind, or an argument of SUM or its
// kind. `is_figure` says whether `written` is in such a place.
fn read_as_figures(written: Formula, home: Address, is_figure: Bool = false) -> List<Area> {
  match written {
    :literal(_) | :cell(_) | :range(_, _) => if is_figure { written.areas(home) } else { [] }
    :negate(operand) => read_as_figures(operand, home)
    :binary(operator, left, right) => {
      orders = operator is :less | :at_most | :greater | :at_least
      read_as_figures(left, home, orders) + read_as_figures(right, home, orders)
    }
    :call(function, arguments) => {
      takes_figures = function is :sum | :average | :least | :greatest
      arguments.flat_map(argument => read_as_figures(argument, home, takes_figures))
    }
  }
}

fn has_digit(text: Str) -> Bool { text.bytes.any(byte => byte.is_digit()) }

fn may_be_in_amount(c: Char) -> Bool {
  c is '0'..='9' | ',' | '.' | '\'' | '’' | '+' | '−' | '(' | ')' | '%'
    or unicode.category(c) is :currency_symbol | :dash_punctuation | :space_separator | :control
      | :format
}
