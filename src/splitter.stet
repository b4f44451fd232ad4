// Splits the copies of one formula into strips that each look as if they were filled in one go.
import ./blocks { rule_change_copies }
import ./fill { Fill }
import ./formula { Formula }
import ./grid { Address, Axis, Strip }
import ./sheet { Sheet }

// `taken` has the cells that are in a region already. No strip includes any of them.
pub data Splitter {
  source: read Sheet,
  pattern: read Formula,
  axis: Axis,
  taken: read Set<Address>,
}

// `span` runs from one copy to the next, and includes both.
data Gap { span: Strip, copies_before: Int, shorter_side: Int }

// The copies are in reading order. Each strip begins with one of them, and ends with another.
pub fn Splitter.strips(self, copies: [Address]) -> List<Strip> {
  free = copies.filter(cell => not @taken.has(cell))
  var strips = List<Strip>()
  for _, in_line in free.group_by(cell => cell.line(@axis)) { strips.append(@split_line(in_line)) }

  strips
}

fn Splitter.split_line(self, copies: [Address]) -> List<Strip> {
  if copies.size < 2 { return [] }

  cut = @split_point(copies) else return [Strip.spanning(@axis, copies)]
  @split_line(copies[..cut]) + @split_line(copies[cut..])
}

// The index of the first copy after the split. Ties go to the middle, to keep the recursion
// shallow.
fn Splitter.split_point(self, copies: [Address]) -> Int? {
  if Strip.spanning(@axis, copies).length() == copies.size { return none }

  gaps = List.filled_by(copies.size - 1, at => Gap {
    span: Strip.spanning(@axis, copies[at..at + 2]),
    copies_before: at + 1,
    shorter_side: min(at + 1, copies.size - at - 1),
  })

  if @are_scattered(copies, gaps) {
    return gaps.max_by(gap => (gap.span.length(), gap.shorter_side))?.copies_before
  }

  walls = gaps.filter(gap => @is_wall(gap))
  walls.max_by(gap => gap.shorter_side)?.copies_before
}

// Copies have to outnumber the cells between them. But two that touch were surely filled, and then
// any amount of the rest may have been typed over with numbers.
fn Splitter.are_scattered(self, copies: [Address], gaps: [Gap]) -> Bool {
  strip = Strip.spanning(@axis, copies)
  if gaps.all(gap => gap.span.length() > 2) { return strip.length() - copies.size >= copies.size }

  // This stops early, since a few copies may be a whole sheet apart.
  var others = 0
  for gap in gaps {
    for position in gap.span.first + 1..gap.span.last {
      if @source.kind(strip.at(position)) is not :constant { others += 1 }
      if others >= copies.size { return true }
    }
  }

  false
}

// Whether the gap holds another region, the end of a table or a change of rule.
fn Splitter.is_wall(self, gap: Gap) -> Bool {
  inside = gap.span.inner_cells()
  if inside.any(cell => @taken.has(cell)) or @ends_table(inside, gap.span) { return true }

  rivals = inside.filter(cell => @source.kind(cell) is :formula).group_by(cell => @source.at(cell))
  rivals.any((_, rival) => rival.size >= rule_change_copies and rival.size > gap.shorter_side)
}

// A row with no figures ends a table, unless the formula would still make sense there, and so an
// edit took its only figure. A mix of blanks, text and numbers looks like the top of a new table.
fn Splitter.ends_table(self, inside: [Address], span: Strip) -> Bool {
  dividers = inside.filter(cell => @source.is_divider(cell, @axis))
  if dividers.is_empty() { return false }

  bridge = Fill { pattern: @pattern, strip: span }
  are_edits = inside.all(cell => @source.kind(cell) == @source.kind(dividers[0]))
    and @pattern.references().any(reference => reference.index(@axis) is :relative(_))
    and [dividers[0], dividers[dividers.size - 1]].any(cell => bridge.would_fit(@source, cell))
  not are_edits
}
