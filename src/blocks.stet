// Chooses whether each formula's loops go down or across, from the shapes that it fills.
import ./grid { Address, Area, Axis, Position, Strip }

// This many copies of another formula look like a change of rule, and fewer like hand edits.
pub const rule_change_copies = 3

// A formula's cells go along `by_shape`, apart from those in a block that a neighbor has turned.
pub type Direction { by_shape: Axis, turned: Set<Address> = Set() }

pub fn Direction.axes(self) -> List<Axis> {
  if @turned.is_empty() { [@by_shape] } else { [@by_shape, @by_shape.other()] }
}

// Whether a strip from one copy to another goes the way of the block at either end.
pub fn Direction.allows(self, core: Strip) -> Bool {
  [core.start(), core.end()].any(cell => @turned.has(cell) == (core.axis != @by_shape))
}

// Cells of one footprint that touch, and the rectangle around them.
data Block { footprint: Int, cells: List<Address>, area: Area }

// A footprint is all the cells that one formula seems to have been filled into.
pub fn directions(footprints: [Set<Address>]) -> List<Direction> {
  var chosen = footprints.map(cells => Direction { by_shape: main_axis(cells) })
  var blocks = List<Block>()
  for footprint, cells in footprints {
    for part in touching(copy cells) {
      blocks.push(Block { footprint, cells: part, area: Area.around(part) })
    }
  }

  // A block follows only a larger one, which is then settled already.
  blocks.sort_by(block => -block.area.length(:down) * block.area.length(:across))
  var leaders = Leaders()
  for block in blocks {
    edit direction = chosen[block.footprint]
    axis = Axis.all.first_where(each => follows(block.area, each, leaders)) else direction.by_shape
    if axis != direction.by_shape { direction.turned.extend(block.cells) }
    for end in ends(block.area, axis, 0) { leaders[end] = block.area.length(axis) }
  }

  chosen
}

// The direction in which more of the cells are neighbors.
fn main_axis(cells: Set<Address>) -> Axis {
  below = cells.count(cell => cell.moved(:down, 1) is some(next) and cells.has(next))
  beside = cells.count(cell => cell.moved(:across, 1) is some(next) and cells.has(next))
  if beside > below { :across } else { :down }
}

// The height of each block that goes down, by its first and last rows. Going across, it's the width
// and the columns.
type Leaders = Map<Strip, Int>

// Whether the area looks like a change of rule at one end of a longer block that goes along `axis`.
fn follows(area: Area, axis: Axis, leaders: Leaders) -> Bool {
  length = area.length(axis)
  length >= rule_change_copies
    and ends(area, axis, 1).any(end => leaders.get(end) is some(longer) and longer > length)
}

// The rows, or going across the columns, that lie this far outside the area's first and last.
fn ends(area: Area, axis: Axis, distance: Int) -> List<Strip> {
  along = area.first_line(axis)
  [along.first - distance, along.last + distance].filter_map(position => {
    Strip { ..area.first_line(axis.other()), line: try Position.of(position) }
  })
}

// Splits the cells into groups that are joined by their sides.
fn touching(take cells: Set<Address>) -> List<List<Address>> {
  var parts = List<List<Address>>()
  for first in cells.keys() {
    if not cells.swap_remove(first) { continue }

    var part = List<Address>(), pending: List<Address> = [first]
    while pending.pop() is some(cell) {
      part.push(cell)
      for axis in Axis.all {
        for step in [-1, 1] {
          if cell.moved(axis, step) is some(next) and cells.swap_remove(next) { pending.push(next) }
        }
      }
    }

    parts.push(part)
  }

  parts
}
