// A formula, a strip that it seems to have been filled along, and where else it would make sense.
import ./closing
import ./formula { Formula, Reference }
import ./grid { Address, Strip }
import ./sheet { Sheet }

pub data Fill { pattern: read Formula, strip: Strip }

// Whether a copy of the pattern would make sense in this cell of the strip's line.
pub fn Fill.would_fit(self, source: Sheet, cell: Address, excused: List<Reference> = []) -> Bool {
  if @pattern.areas(cell).any(area => area.has(cell)) { return false }

  @pattern.references().all(input => excused.has(input) or @finds_input(source, cell, input))
}

// A heading is no input, and nor is a total beyond the table, though a running sum inside it is.
// Other text, or a blank, is one only if a real copy reads the like.
fn Fill.finds_input(self, source: Sheet, cell: Address, reference: Reference) -> Bool {
  if reference.index(@strip.axis) is :fixed(_) { return true }

  target = reference.resolve(cell) else return false
  if source.is_divider(target, @strip.axis) { return false }

  kind = source.kind(target)
  if kind.is_figure() {
    return not (@is_farther_out(target, cell) and closing.is_total(source, target, @strip))
  }

  @strip.cells()
    .any(member => reference.resolve(member) is some(usual) and source.kind(usual) == kind)
}

pub fn Fill.is_farther_out(self, target: Address, cell: Address) -> Bool {
  (there, here) = (target.position(@strip.axis), cell.position(@strip.axis))
  if here < @strip.first { there < here } else { there > here }
}
