// Where the tables of a sheet's lookups lie, so that the lines at their corners can be named.
import ./formula { Call, Formula, Reference }
import ./grid { Address, Area, Axis, Strip }
import ./region { Region }
import ./sheet { Sheet }

// The column or the row at a table's corner. Any headings come before the position `first_entry`.
pub data Edge { strip: Strip, first_entry: Int }

pub fn edges(source: Sheet, regions: [Region]) -> List<Edge> {
  loops = regions.filter(found => not found.pattern.lookups().is_empty())
  var placed = Set.of(loops.flat_map(found => edges_in(found.pattern, found.strip)))
  copies = Set.of(
    loops.flat_map(found => found.strip.cells().filter(cell => not found.is_exception(cell)))
  )
  for cell, written in source.cells {
    if not copies.has(cell) { placed.extend(edges_in(written, Strip.single(:down, cell))) }
  }

  placed.map(((area, strip)) => Edge { strip, first_entry: first_entry(source, area, strip) })
}

fn edges_in(written: Formula, home: Strip) -> List<(Area, Strip)> {
  written.lookups().flat_map(call => {
    call.table_corners().filter_map(corner => (extent(call, home), try edge_at(corner, call, home)))
  })
}

// All that a lookup's table covers, as its formula is copied along `home`.
fn extent(call: Call, home: Strip) -> Area {
  cells = call.table_corners().flat_map(corner => [
    corner.resolve_on_sheet(home.start()),
    corner.resolve_on_sheet(home.end()),
  ])
  Area.around(cells)
}

// The line that names a table's corner, or none if each copy has that corner in another line.
pub fn edge_at(corner: Reference, call: Call, home: Strip) -> Strip? {
  area = extent(call, home)
  axis: Axis = if call.function is :lookup_across or area.top == area.bottom {
    :across
  } else {
    :down
  }

  line = corner.resolve_on_sheet(home.start()).line(axis)
  if corner.resolve_on_sheet(home.end()).line(axis) != line { return none }
  Strip { ..area.first_line(axis), line }
}

// A range may take in its headings, and then its entries begin with its first figure. If it has
// nothing but text, only its first row can be taken for a heading.
fn first_entry(source: Sheet, area: Area, edge: Strip) -> Int {
  (axis, start) = (edge.axis, edge.start())
  if is_under_heading(source, start, axis) { return edge.first }

  figures = area.filled(source.cells).filter(cell => source.kind(cell).is_figure())
  if figures.map(cell => cell.position(axis)).min() is some(first) { return first }
  if source.is_divider(start, axis) { edge.first + 1 } else { edge.first }
}

// A label with none beside it may instead be a title, over a cell that's itself a heading.
fn is_under_heading(source: Sheet, cell: Address, axis: Axis) -> Bool {
  above = cell.moved(axis, -1) else return false
  if source.kind(above) is not :label { return false }
  if has_label_beside(source, above, axis) { return true }

  tops_figure = source.is_divider(cell, axis)
    and cell.moved(axis, 1) is some(below)
    and source.kind(below).is_figure()
  not tops_figure and not has_label_beside(source, cell, axis)
}

fn has_label_beside(source: Sheet, cell: Address, axis: Axis) -> Bool {
  [-1, 1].any(side => cell.moved(axis.other(), side) is some(next) and source.kind(next) is :label)
}

// A range may run on past its table, so a row of labels after a gap isn't taken for an entry.
pub fn Edge.entries(self, source: Sheet) -> List<Address> {
  axis = @strip.axis
  @strip.area().filled(source.cells).filter(cell => {
    follows_gap = cell.moved(axis, -1) is some(above) and source.kind(above) is :blank
    cell.position(axis) >= @first_entry and not (follows_gap and source.is_divider(cell, axis))
  })
}
