// Names a sheet's columns, rows and lone cells after its headings.
import unicode
import ./formula { Reference }
import ./grid { Address, Axis, Position, Strip }
import ./region { Region }
import ./sheet { Sheet }
import ./tables { Edge }
import ./words

// A column or a row that a loop goes along, or that's at a corner of a lookup's table. Two tables
// in one column make two series.
pub data Series { name: Text, axis: Axis, line: Position }

pub type Names {
  by_strip: Map<Strip, Series> = Map(),
  by_heading: Map<(Axis, Position, Address?), Series> = Map(),
  by_member: Map<Address, Series> = Map(),
  lone_cells: Map<Address, Text> = Map(),
  uses: Map<Text, Int> = Map(),
}

pub fn Names.new(source: Sheet, regions: [Region]) -> Names {
  var strips = Set.of(regions.map(found => found.strip))
  for found in regions {
    strips.extend(found.pattern.references().filter_map(reference => swept(reference, found.strip)))
  }

  var names = Names {}
  names.name_series(source, regions, strips.keys())
  names.name_lone_cells(source)
  names
}

// The cells that a reference names as its formula is copied along a strip, or none if it stays put.
pub fn swept(reference: Reference, strip: Strip) -> Strip? {
  if reference.index(strip.axis) is :fixed(_) { return none }

  ends = [strip.start(), strip.end()].map(cell => reference.resolve_on_sheet(cell))
  Strip.spanning(strip.axis, ends)
}

// Columns come first, and each kind is in the sheet's order.
pub fn Names.all_series(self) -> List<Series> {
  Set.of(@by_strip.values()).keys().sorted_by(series => (series.axis is :across, series.line))
}

pub fn Names.of_strip(self, strip: Strip) -> Text {
  @by_strip.get(strip)?.name else panic("a region's strips and a table's edges all have names")
}

pub fn Names.series_with(self, cell: Address) -> Series? { @by_member.get(cell) }

pub fn Names.of_lone_cell(self, cell: Address) -> Text? { @lone_cells.get(cell) }

// A cell by its position, as salary[7] or B7.
pub fn Names.place(self, cell: Address) -> Text {
  series = @by_member.get(cell) else return "{cell}"
  "{series.name}[{series.axis.position_text(cell.position(series.axis))}]"
}

fn Names.name_series(edit self, source: Sheet, regions: [Region], strips: [Strip]) {
  edges = tables.edges(source, regions)
  headings = find_headings(source, regions, strips, edges)
  for strip in strips {
    // A sweep may start or end on a heading, so look back from its middle.
    series = @name_strip(source, headings, strip, (strip.first + strip.last) / 2)
    for cell in strip.cells() { _ = @by_member.get_or_insert(cell, series) }
  }

  // A table's range may reach far beyond its entries.
  for edge in edges {
    series = @name_strip(source, headings, edge.strip, edge.first_entry - 1)
    for cell in edge.strip.area().filled(source.cells) {
      _ = @by_member.get_or_insert(cell, series)
    }
  }
}

// The name comes from the last heading in the strip's line, up to the position `limit`.
fn Names.name_strip(
  edit self,
  source: Sheet,
  headings: Headings,
  strip: Strip,
  limit: Int,
) -> Series {
  if @by_strip.get(strip) is some(known) { return known }

  Strip { axis, line, .. } = strip
  in_line = headings.get((axis, line)) else []
  heading = in_line[..in_line.partition_point(cell => cell.position(axis) <= limit)].last()
  series = @by_heading.get((axis, line, heading)) else {
    plain = "{words.line_word(axis)}_{axis.other().position_text(line).lower_ascii()}"
    wanted = if heading is some(cell) { name_from(source, cell) } else { none }
    Series { name: @unused(wanted else plain), axis, line }
  }

  @by_heading[(axis, line, heading)] = series
  @by_strip[strip] = series
  series
}

type Headings = Map<(Axis, Position), List<Address>>

// The labels in each line, apart from hand edits, a table's entries and what a loop reads as data.
fn find_headings(source: Sheet, regions: [Region], strips: [Strip], edges: [Edge]) -> Headings {
  var headings = Headings()
  for axis in Axis.all {
    filled = cells_along(axis, regions.map(found => found.strip))
    passed = cells_along(axis, strips)
    entries =
      Set.of(edges.filter(edge => edge.strip.axis == axis).flat_map(edge => edge.entries(source)))
    for cell in labels_outside_tables(source, axis) {
      tops_region = cell.moved(axis, 1) is some(next) and filled.has(next)
      is_data = entries.has(cell) or (passed.has(cell) and not source.is_divider(cell, axis))
      if not filled.has(cell) and (tops_region or not is_data) {
        headings.get_or_insert((axis, cell.line(axis)), []).push(cell)
      }
    }
  }

  headings
}

fn cells_along(axis: Axis, strips: [Strip]) -> Set<Address> {
  Set.of(strips.filter(strip => strip.axis == axis).flat_map(strip => strip.cells()))
}

// The labels that could give a name, from the top down. One is left out if it and a figure in its
// row are under the same run of headings, as "n/a" may be. Going across, swap rows and columns.
fn labels_outside_tables(source: Sheet, axis: Axis) -> List<Address> {
  cells = source.cells.keys().sorted_by(cell => cell.position(axis))
  var labels = List<Address>()
  var table_by_line = Map<Position, Address>()  // A table is known by its first heading.
  for row in cells.chunks_by(cell => cell.position(axis)) {
    figures = row.filter(cell => source.kind(cell).is_figure())
    tables = Set.of(figures.filter_map(cell => table_by_line.get(cell.line(axis))))
    var first_heading = row[0]
    for cell in row.filter(each => source.kind(each) is :label) {
      if not (cell.moved(axis.other(), -1) is some(before) and source.kind(before) is :label) {
        first_heading = cell
      }

      is_entry = table_by_line.get(cell.line(axis)) is some(own) and tables.has(own)
      if is_entry or name_from(source, cell) is none { continue }

      labels.push(cell)
      table_by_line[cell.line(axis)] = first_heading
    }

    if not tables.is_empty()
        and row[0].moved(axis, 1) is some(below)
        and source.is_divider(below, axis) {
      table_by_line = Map()
    }
  }

  labels
}

// A lone cell is named for the label before it in its row, or else for one just above it.
fn Names.name_lone_cells(edit self, source: Sheet) {
  cells = source.cells.keys()
  for index, cell in cells {
    if source.kind(cell) is :label or @by_member.has(cell) { continue }

    beside = if index > 0 and cells[index - 1].row == cell.row {
      name_from(source, cells[index - 1])
    } else {
      none
    }

    wanted = beside else name_from_above(source, cell)
    if wanted is some(name) { @lone_cells[cell] = @unused(name) }
  }
}

// A label over several figures names them all, and not just the first.
fn name_from_above(source: Sheet, cell: Address) -> Text? {
  if cell.moved(:down, 1) is some(below) and source.kind(below).is_figure() { return none }

  name_from(source, try cell.moved(:down, -1))
}

// Adds a number to a name that's reserved or has been given out.
fn Names.unused(edit self, wanted: Str) -> Text {
  claim not (old @uses).has(result) and @uses.has(result)
  claim every name, _ in old @uses { @uses.has(name) }

  var name: Text = wanted, count = @uses.get(wanted) else 1
  while @uses.has(name) or words.is_reserved(name) {
    count += 1
    name = "{wanted}_{count}"
  }

  @uses[name] = 1
  @uses[wanted] = count
  name
}

// Turns the label "Pay (yearly)" into pay_yearly.
fn name_from(source: Sheet, cell: Address) -> Text? {
  :literal(:text(label)) = source.at(cell) else return none
  var spaced = ""
  for c in unicode.lower(label).replace("%", " percent ").chars {
    spaced.push_char(if words.is_name_char(c) { c } else { ' ' })
  }

  name = spaced.words().list().join("_")
  if (try name.get(0)).is_digit() { "_{name}" } else { name }
}
