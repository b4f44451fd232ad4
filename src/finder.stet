// Guesses where formulas were copied. A poor guess makes a longer program, but never a wrong one,
// since a Region keeps whatever doesn't match.
import ./blocks { Copies, Direction, rule_change_copies }
import ./closing { ClosingRows }
import ./fill { Fill }
import ./formula { Formula, Reference }
import ./grid { Address, Axis, Position, Strip }
import ./region { Region }
import ./sheet { Sheet }
import ./splitter { Splitter }

type Finder {
  source: read Sheet,
  closing_rows: ClosingRows,
  taken: Set<Address> = Set(),
  regions: List<Region> = [],
}

// The copies that the formula at this index has in one column, or in one row.
data Contender { index: Int, axis: Axis, cells: List<Address> }

// The regions don't overlap, and come in reading order.
pub fn find_regions(source: Sheet) -> List<Region> {
  formulas = survey(source)
  directions = blocks.directions(source, formulas)
  closing_rows = ClosingRows.new(source, formulas.flat_map(copies => copies.strips))
  var finder = Finder { source, closing_rows }
  for contender in ranked_contenders(formulas, directions) {
    pattern = formulas[contender.index].pattern
    for strip in finder.free_strips(pattern, contender.cells, contender.axis) {
      if directions[contender.index].allows(strip) { finder.add_region(pattern, strip) }
    }
  }

  // A formula's blocks are measured together, so some of its copies may lie only the other way, as
  // a short row of `=$B$1` does on a sheet with a longer column of it. Those still get a loop, but
  // only from the cells that are left.
  for index, copies in formulas {
    for axis in directions[index].axes() {
      for strip in finder.free_strips(copies.pattern, copies.cells, axis.other()) {
        finder.add_region(copies.pattern, strip)
      }
    }
  }

  finder.add_doubtful_ends()
  finder.regions.sorted_by(found => found.strip.start())
}

// The copies of each formula, with the commonest first.
fn survey(source: Sheet) -> List<Copies> {
  var by_formula = Map<Formula, List<Address>>()
  for cell, written in source.cells {
    if written is not :literal(_) { by_formula.get_or_insert(written, []).push(cell) }
  }

  taken = Set<Address>()
  var formulas = by_formula.map((pattern, cells) => {
    strips = Axis.all.flat_map(axis => Splitter { source, pattern, axis, taken }.strips(cells))
    Copies { pattern, cells, strips }
  })

  formulas.sort_by(copies => -copies.cells.size)
  formulas
}

// The formula with the most copies in a line chooses first, so that a rare one is the exception,
// however common it is elsewhere.
fn ranked_contenders(formulas: [Copies], directions: [Direction]) -> List<Contender> {
  var contenders = List<Contender>()
  for index, copies in formulas {
    for axis in directions[index].axes() {
      for _, cells in copies.cells.group_by(cell => cell.line(axis)) {
        if cells.size >= 2 { contenders.push(Contender { index, axis, cells }) }
      }
    }
  }

  contenders.sort_by(contender => -contender.cells.size)
  contenders
}

// The strips through the copies that no region has taken yet.
fn Finder.free_strips(self, pattern: Formula, copies: [Address], axis: Axis) -> List<Strip> {
  Splitter { source: @source, pattern, axis, taken: @taken }.strips(copies)
}

fn Finder.add_region(edit self, pattern: Formula, core: Strip) {
  strip = Strip {
    ..core,
    first: core.first - @edits_beyond(core, pattern, -1),
    last: core.last + @edits_beyond(core, pattern, 1),
  }

  @taken.extend(strip.cells())
  @regions.push(Region.over(@source, strip, pattern))
}

// Counts the cells past one end of the copies that look like copies edited by hand. They have to
// be told from starting values, totals, results, a run of data and a change of rule.
fn Finder.edits_beyond(self, core: Strip, pattern: Formula, step: Int) -> Int {
  var edits = 0, edge = if step < 0 { core.start() } else { core.end() }
  while edge.moved(core.axis, step) is some(cell) {
    is_edit = not @taken.has(cell)
      and @may_be_edit(cell, edge, core.axis)
      and @source.at(cell) != pattern
      and not @closing_rows.has(cell, core)
      and not @starts_rule(cell, core.axis, step)
      and Fill { pattern, strip: core }.would_fit(@source, cell)
    if not is_edit { break }

    edits += 1
    if edits >= core.length() { return 0 }
    edge = cell
  }

  edits
}

// Text past the edge is usually a heading or "Total", unless the fill beside it goes that far.
fn Finder.may_be_edit(self, cell: Address, edge: Address, axis: Axis) -> Bool {
  kind = @source.kind(cell)
  kind.is_figure() or (kind is :label and @is_filled_beside(cell, edge, axis))
}

fn Finder.is_filled_beside(self, cell: Address, edge: Address, axis: Axis) -> Bool {
  [-1, 1].any(side => {
    beside = cell.moved(axis.other(), side) else return false
    inward = edge.moved(axis.other(), side) else return false
    @source.kind(beside) is :formula and @source.at(beside) == @source.at(inward)
  })
}

// Gives each region one more cell at either end, where there's some sign of a hand edit. This comes
// last, so that weak evidence never takes a cell from another region.
fn Finder.add_doubtful_ends(edit self) {
  for index in 0..@regions.size {
    core = @regions[index].strip
    ends = [-1, 1].filter_map(step => @doubtful_end(core, @regions[index].pattern, step))
    if ends.is_empty() { continue }

    @taken.extend(ends)
    strip = Strip.spanning(core.axis, (ends + [core.start(), core.end()]).sorted())
    @regions[index] = Region.over(@source, strip, @regions[index].pattern)
  }
}

// Two such cells in a row look like a column that was meant to stop.
fn Finder.doubtful_end(self, core: Strip, pattern: Formula, step: Int) -> Address? {
  edge = if step < 0 { core.start() } else { core.end() }
  cell = try edge.moved(core.axis, step)
  is_edit = not @taken.has(cell)
    and not @may_be_heading(cell, core.axis, pattern)
    and not @closing_rows.may_have(cell, core)
    and @looks_edited(cell, edge, core, pattern)
  if not is_edit { return none }

  is_run = cell.moved(core.axis, step) is some(next)
    and @source.kind(next) == @source.kind(cell)
    and @looks_edited(next, cell, core, pattern)
  if is_run { none } else { cell }
}

// A blank or text looks edited where the table or its running value goes on, and a number where its
// input is missing.
fn Finder.looks_edited(self, cell: Address, edge: Address, core: Strip, pattern: Formula) -> Bool {
  is_in_table = not @closing_rows.has(cell, core)
  match @source.kind(cell) {
    :formula => false
    :blank | :label => ((is_in_table and @table_goes_on(cell, edge, core.axis, pattern))
        or @cuts_off_start(cell, edge, pattern))
      and Fill { pattern, strip: core }.would_fit(@source, cell)
    :constant => {
      missing = @missing_inputs(pattern, cell, core)
      is_in_table
        and not missing.is_empty()
        and Fill { pattern, strip: core }.would_fit(@source, cell, excused: missing)
    }
  }
}

// Whether the cell lies between a running value and the figure that it would start from.
fn Finder.cuts_off_start(self, cell: Address, edge: Address, pattern: Formula) -> Bool {
  pattern.references().any(reference => {
    start = reference.resolve(cell) else return false
    reference.resolve(edge) == cell and @source.kind(start).is_figure()
  })
}

// The moving references that would find a blank from this cell. Those farther out count only if
// another finds something there, since a number with nothing before it is a starting value.
fn Finder.missing_inputs(self, pattern: Formula, cell: Address, core: Strip) -> List<Reference> {
  var missing = List<Reference>(), missing_beyond = List<Reference>(), has_start = false
  for reference in pattern.references() {
    if reference.index(core.axis) is :fixed(_) { continue }

    target = reference.resolve(cell) else continue
    match (@source.kind(target), Fill { pattern, strip: core }.is_farther_out(target, cell)) {
      (:blank, false) => missing.push(reference)
      (:blank, true) => missing_beyond.push(reference)
      (_, true) if not @closing_rows.has(target, core) => has_start = true
      else => {}
    }
  }

  if has_start { missing + missing_beyond } else { missing }
}

// What a formula reads in its own row, or going across, in its own column. A range that lies wholly
// there is left out, since a row of totals often skips a column on purpose.
fn level_inputs(pattern: Formula, axis: Axis) -> List<Reference> {
  pattern.corners().flat_map(((from, to)) => {
    level = [from, to].filter(reference => reference.is_level(axis))
    if level.size == 2 and from != to { [] } else { level }
  })
}

// A running value that reads nothing in its own row goes as far as any data beside it.
fn Finder.table_goes_on(self, cell: Address, edge: Address, axis: Axis, pattern: Formula) -> Bool {
  if @is_filled_beside(cell, edge, axis) { return true }

  if pattern.references().any(reference => reference.is_level(axis)) {
    level_inputs(pattern, axis).any(input => @goes_on(input.resolve(edge), input.resolve(cell)))
  } else {
    [-1, 1].any(side => @goes_on(edge.moved(axis.other(), side), cell.moved(axis.other(), side)))
  }
}

// Whether these neighbors are both data, or copies of one formula.
fn Finder.goes_on(self, inward: Address?, outward: Address?) -> Bool {
  (some(from), some(to)) = (inward, outward) else return false
  match @source.kind(to) {
    :constant => @source.kind(from) is :constant
    :formula => @source.at(from) == @source.at(to)
    :blank | :label => false
  }
}

// The first cell in a column may be, unless it's a number in a row that has figures to add up.
fn Finder.may_be_heading(self, cell: Address, axis: Axis, pattern: Formula) -> Bool {
  if cell.moved(axis, -1) is some(above) and @source.kind(above) is not :blank { return false }

  ranges = pattern.areas(cell).filter(area => {
    area.length(axis) == 1
      and area.first_line(axis).first == cell.position(axis)
      and not area.is_one_cell()
  })

  parts = ranges.flat_map(area => area.filled(@source.cells))
  @source.kind(cell) is not :constant or parts.all(part => @source.kind(part) is :label)
}

// This allows for one exception among the new rule's first copies.
fn Finder.starts_rule(self, cell: Address, axis: Axis, step: Int) -> Bool {
  ahead = List.filled_by(rule_change_copies + 1, distance => cell.moved(axis, step * distance))
  copies = ahead.count(next => next is some(other) and @source.at(other) == @source.at(cell))
  @source.kind(cell) is :formula and copies >= rule_change_copies
}
