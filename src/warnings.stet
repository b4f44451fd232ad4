// The warnings that a program begins with. Each is one line.
import ./evaluate
import ./grid { Address }
import ./misread
import ./region { Region }
import ./remarks { quoted }
import ./sheet { Sheet }

// The cells where a fault begins or is hidden, and amounts and dates that would be misread because
// they're text. Then the regions whose tables slide.
pub fn for_sheet(source: Sheet, regions: [Region]) -> List<Text> {
  misread_cells = misread.cells(source)
  var found = List<Text>()
  for cell, written in source.cells {
    shown = source.value(cell)
    if shown is :fault(fault) and begins_fault(source, cell) {
      found.push("Warning: {cell} gives {fault.code}")
    } else if misread_cells.has(cell) {
      found.push("Warning: {cell} holds {quoted(shown)}, which is text and not a number")
    }

    if evaluate.hidden_fault(written, cell, source.values) is some(fault) {
      found.push("Warning: {cell} hides {fault.code} with IFERROR")
    }
  }

  for sliding in regions.filter(has_sliding_table) {
    cells = "{sliding.strip.start()}:{sliding.strip.end()}"
    found.push("Warning: {cells} looks up a table that moves as it's copied")
  }

  found
}

// A table that's one cell long that way, such as each member's own row, is meant to move.
fn has_sliding_table(found: Region) -> Bool {
  found.pattern.lookups().any(call => {
    ends = call.table_corners().map(corner => corner.index(found.strip.axis))
    ends is [:relative(from), :relative(to)] and from != to
  })
}

// A lookup or IFERROR often mentions a fault without passing it on, so there it has to be traced.
fn begins_fault(source: Sheet, cell: Address) -> Bool {
  written = source.at(cell)
  if written.calls().any(call => call.function.is_lookup() or call.function is :if_error) {
    return evaluate.makes_fault(written, cell, source.values)
  }

  shown = source.value(cell)
  source.sources(cell).all(other => source.value(other) != shown)
}
