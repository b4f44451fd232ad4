// Guesses where formulas were copied. A poor guess makes a longer program, but never a wrong one,
// since a Region keeps whatever doesn't match.
import ./formula { Formula }
import ./grid { Address, Axis, Position, Strip }
import ./region { Region }
import ./sheet { Sheet }

// This many copies of another formula look like a change of rule, and fewer like hand edits.
const rule_change_copies = 3

type Finder { source: read Sheet, taken: Set<Address> = Set(), regions: List<Region> = [] }

// The regions don't overlap, and come in reading order.
pub fn find_regions(source: Sheet) -> List<Region> {
  var copies = Map<Formula, List<Address>>()
  for cell, written in source.cells {
    if written is not :literal(_) { copies.get_or_insert(written, []).push(cell) }
  }

  // The commonest formula chooses first, so that a rare one is the exception.
  var finder = Finder { source }
  for group in copies.entry_list().sorted_by(entry => -entry.value.size) {
    axis = main_axis(group.value)
    finder.add_regions(group.key, group.value, axis)
    finder.add_regions(group.key, group.value, axis.other())
  }

  finder.regions.sorted_by(found => found.strip.start())
}

// The direction in which more of the copies are neighbors.
fn main_axis(copies: [Address]) -> Axis {
  cells = Set.of(copies)
  below = copies.count(cell => cell.moved(:down, 1) is some(next) and cells.has(next))
  beside = copies.count(cell => cell.moved(:across, 1) is some(next) and cells.has(next))
  if beside > below { :across } else { :down }
}

fn Finder.add_regions(edit self, pattern: Formula, copies: [Address], axis: Axis) {
  free = copies.filter(cell => not @taken.has(cell))
  for _, in_line in free.group_by(cell => cell.line(axis)) {
    for strip in @strips_through(in_line, axis) {
      @taken.extend(strip.cells())
      @regions.push(Region.over(@source, strip, pattern))
    }
  }
}

// Splits the copies in one line until each part looks as if it was filled in one go.
fn Finder.strips_through(self, copies: [Address], axis: Axis) -> List<Strip> {
  if copies.size < 2 { return [] }

  cut = @split_point(copies, axis) else return [spanning(copies, axis)]
  @strips_through(copies[..cut], axis) + @strips_through(copies[cut..], axis)
}

fn spanning(copies: [Address], axis: Axis) -> Strip {
  Strip { ..Strip.single(axis, copies[0]), last: copies[copies.size - 1].position(axis) }
}

// The index of the first copy after the split. Ties go to the middle, to keep the recursion
// shallow.
fn Finder.split_point(self, copies: [Address], axis: Axis) -> Int? {
  gaps = List.filled_by(copies.size - 1, at => Gap {
    span: spanning(copies[at..at + 2], axis),
    copies_before: at + 1,
    shorter_side: min(at + 1, copies.size - at - 1),
  })

  if @are_scattered(copies, gaps, axis) {
    return gaps.max_by(gap => (gap.span.length(), gap.shorter_side))?.copies_before
  }

  walls = gaps.filter(gap => @is_wall(gap))
  walls.max_by(gap => gap.shorter_side)?.copies_before
}

// `span` runs from one copy to the next, and includes both.
data Gap { span: Strip, copies_before: Int, shorter_side: Int }

// Copies have to outnumber the cells between them. But two that touch were surely filled, and then
// any amount of the rest may have been typed over with numbers.
fn Finder.are_scattered(self, copies: [Address], gaps: [Gap], axis: Axis) -> Bool {
  strip = spanning(copies, axis)
  var others = strip.length() - copies.size
  if gaps.any(gap => gap.span.length() == 2) {
    others -= strip.cells().count(cell => @source.kind(cell) is :constant)
  }

  others >= copies.size
}

// Whether the gap holds another region, the end of a table or a change of rule.
fn Finder.is_wall(self, gap: Gap) -> Bool {
  cells = gap.span.cells()
  inside = cells[1..cells.size - 1]
  if inside.any(cell => @taken.has(cell) or @source.is_divider(cell, gap.span.axis)) { return true }

  rivals = inside.filter(cell => @source.kind(cell) is :formula).group_by(cell => @source.at(cell))
  rivals.any((_, rival) => rival.size >= rule_change_copies and rival.size > gap.shorter_side)
}
