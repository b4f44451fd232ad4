// Recognizes the totals and results that close a table, so that they aren't taken for hand edits.
// For a strip that goes across, swap "row" and "column".
import ./grid { Address, Axis, Position, Strip }
import ./sheet { Sheet }

pub type ClosingRows {
  source: read Sheet,
  carried_into: Set<(Axis, Position)>,  // The rows that a copied formula carries on down into.
}

// `filled` has the strips through the copies of every formula on the sheet.
pub fn ClosingRows.new(source: Sheet, filled: [Strip]) -> ClosingRows {
  var carried_into = Set<(Axis, Position)>()
  for strip in filled {
    for position in strip.first + 1..=strip.last { _ = carried_into.add((strip.axis, position)) }
  }

  ClosingRows { source, carried_into }
}

// Whether a cell past the strip is its total, or is in a row of results such as `Pension,=C5/20`.
pub fn ClosingRows.has(self, cell: Address, strip: Strip) -> Bool {
  is_total(@source, cell, strip) or @is_result(cell, strip)
}

// A weaker sign, which outweighs only a weak sign of an edit: a label such as "Total" in column A.
// It's still there when a formula carries on into the row, as in `Retires,=B5+1,`, whose blank is
// no edit. The first filled cell wouldn't do here, since that may be the very text that was typed
// over a copy.
pub fn ClosingRows.may_have(self, cell: Address, strip: Strip) -> Bool {
  @has_label_in_first_line(cell, strip.axis)
    and not @has_label_in_first_line(strip.inward_from(cell), strip.axis)
}

// Whether the cell's formula reads both ends of the strip.
pub fn is_total(source: Sheet, cell: Address, strip: Strip) -> Bool {
  areas = source.at(cell).areas(cell)
  areas.any(area => area.has(strip.start())) and areas.any(area => area.has(strip.end()))
}

// This goes by the row's first filled cell, so that an empty margin makes no difference.
fn ClosingRows.is_result(self, cell: Address, strip: Strip) -> Bool {
  position = cell.position(strip.axis)
  position > strip.last
    and @source.begins_with_text(cell, strip.axis)
    and not @source.begins_with_text(strip.inward_from(cell), strip.axis)
    and not @carried_into.has((strip.axis, position))
}

fn ClosingRows.has_label_in_first_line(self, cell: Address, axis: Axis) -> Bool {
  @source.kind(axis.address(1, cell.position(axis))) is :label
}
