// Measures the blocks that each formula fills, and so chooses whether its loops go down or across.
import ./formula { Formula }
import ./grid { Address, Area, Axis, Position, Strip }
import ./sheet { Sheet }

// This many copies of another formula look like a change of rule, and fewer like hand edits.
pub const rule_change_copies = 3

// All the cells that hold one formula. `strips` are those through them, both down and across, as if
// no other formula competed for any cell.
pub data Copies { pattern: Formula, cells: List<Address>, strips: List<Strip> }

// A formula's cells go along `by_shape`, apart from those in a block that a neighbor has turned.
pub type Direction { by_shape: Axis, turned: Set<Address> = Set() }

pub fn Direction.axes(self) -> List<Axis> {
  if @turned.is_empty() { [@by_shape] } else { [@by_shape, @by_shape.other()] }
}

// Whether a strip from one copy to another goes the way of the block at either end.
pub fn Direction.allows(self, strip: Strip) -> Bool {
  [strip.start(), strip.end()].any(cell => @turned.has(cell) == (strip.axis != @by_shape))
}

// Cells of one footprint that touch, and the rectangle around them.
data Block { footprint: Int, cells: List<Address>, area: Area }

// The direction of each of the formulas, in the same order.
pub fn directions(source: Sheet, formulas: [Copies]) -> List<Direction> {
  footprints = formulas.map(copies => footprint_of(source, copies))
  var chosen = footprints.map(cells => Direction { by_shape: main_axis(cells) })
  var blocks = List<Block>()
  for footprint, cells in footprints {
    for part in touching(copy cells) {
      blocks.push(Block { footprint, cells: part, area: Area.around(part) })
    }
  }

  // A block follows only a larger one, which is then settled already.
  blocks.sort_by(block => -block.area.length(:down) * block.area.length(:across))
  var leaders = Leaders()
  for block in blocks {
    edit direction = chosen[block.footprint]
    axis = Axis.all.first_where(each => follows(block.area, each, leaders)) else direction.by_shape
    if axis != direction.by_shape { direction.turned.extend(block.cells) }
    for end in ends(block.area, axis, 0) { leaders[end] = block.area.length(axis) }
  }

  chosen
}

// A footprint is all the cells that one formula seems to have been filled into: its copies, and the
// edits between them.
fn footprint_of(source: Sheet, copies: Copies) -> Set<Address> {
  var footprint = Set.of(copies.cells)
  for strip in copies.strips {
    footprint.extend(edits_inside(source, copies.pattern, strip))
  }

  footprint
}

// The strip may lie across the real loops. So another formula or a blank in it may be a subtotal or
// a spacer, unless a value runs just this way. Labeled rows that alternate are inputs and results.
fn edits_inside(source: Sheet, pattern: Formula, strip: Strip) -> List<Address> {
  cells = strip.cells()
  copies = cells.filter(cell => source.at(cell) == pattern)
  if copies.size == cells.size { return [] }

  gaps = List.filled_by(copies.size - 1, at => {
    Strip.spanning(strip.axis, copies[at..at + 2]).inner_cells()
  })

  alternates = gaps.size > 1 and gaps.all(gap => not gap.is_empty())
  if alternates and cells.any(cell => source.begins_with_text(cell, strip.axis)) { return [] }

  runs_through = runs_along(source, pattern, copies, strip.axis)
    and not runs_along(source, pattern, copies, strip.axis.other())
  gaps
    .filter(gap => runs_through or gap.all(cell => source.kind(cell) is :constant | :label))
    .flat_map(gap => gap)
}

// Whether one of the copies reads another in its own column, or going across, in its own row.
fn runs_along(source: Sheet, pattern: Formula, copies: [Address], axis: Axis) -> Bool {
  pattern.references().any(reference => copies.any(cell => {
    target = reference.resolve(cell) else return false
    target.line(axis) == cell.line(axis) and source.at(target) == pattern
  }))
}

// The direction in which more of the cells are neighbors.
fn main_axis(cells: Set<Address>) -> Axis {
  below = cells.count(cell => cell.moved(:down, 1) is some(next) and cells.has(next))
  beside = cells.count(cell => cell.moved(:across, 1) is some(next) and cells.has(next))
  if beside > below { :across } else { :down }
}

// The height of each block that goes down, by its first and last rows. Going across, it's the width
// and the columns.
type Leaders = Map<Strip, Int>

// Whether the area looks like a change of rule at one end of a longer block that goes along `axis`.
fn follows(area: Area, axis: Axis, leaders: Leaders) -> Bool {
  length = area.length(axis)
  length >= rule_change_copies
    and ends(area, axis, 1).any(end => leaders.get(end) is some(longer) and longer > length)
}

// The rows, or going across the columns, that lie this far outside the area's first and last.
fn ends(area: Area, axis: Axis, distance: Int) -> List<Strip> {
  along = area.first_line(axis)
  [along.first - distance, along.last + distance].filter_map(position => {
    Strip { ..area.first_line(axis.other()), line: try Position.of(position) }
  })
}

// Splits the cells into groups that are joined by their sides.
fn touching(take cells: Set<Address>) -> List<List<Address>> {
  var parts = List<List<Address>>()
  for first in cells.keys() {
    if not cells.swap_remove(first) { continue }

    var part = List<Address>(), pending: List<Address> = [first]
    while pending.pop() is some(cell) {
      part.push(cell)
      for axis in Axis.all {
        for step in [-1, 1] {
          if cell.moved(axis, step) is some(next) and cells.swap_remove(next) { pending.push(next) }
        }
      }
    }

    parts.push(part)
  }

  parts
}
