// Guesses where formulas were copied. A poor guess makes a longer program, but never a wrong one,
// since a Region keeps whatever doesn't match.
import ./blocks { rule_change_copies }
import ./formula { Formula, Reference }
import ./grid { Address, Axis, Position, Strip }
import ./region { Region }
import ./sheet { Sheet }

type Finder {
  source: read Sheet,
  // The rows that a copied formula carries on down into, and likewise the columns.
  carried_into: Set<(Axis, Position)> = Set(),
  taken: Set<Address> = Set(),
  regions: List<Region> = [],
}

// The copies of one formula that are in one column, or in one row.
data Line { group: Int, axis: Axis, copies: List<Address> }

// The regions don't overlap, and come in reading order.
pub fn find_regions(source: Sheet) -> List<Region> {
  var copies = Map<Formula, List<Address>>()
  for cell, written in source.cells {
    if written is not :literal(_) { copies.get_or_insert(written, []).push(cell) }
  }

  var finder = Finder { source }
  groups = copies.entry_list().sorted_by(entry => -entry.value.size)
  directions = blocks.directions(groups.map(group => finder.survey(group.key, group.value)))
  var lines = List<Line>()
  for index, group in groups {
    for axis in directions[index].axes() {
      for _, in_line in group.value.group_by(cell => cell.line(axis)) {
        if in_line.size >= 2 { lines.push(Line { group: index, axis, copies: in_line }) }
      }
    }
  }

  // The formula with the most copies in a line chooses first, so that a rare one is the exception,
  // however common it is elsewhere.
  lines.sort_by(line => -line.copies.size)
  for line in lines {
    pattern = groups[line.group].key
    for core in finder.free_strips(pattern, line.copies, line.axis) {
      if directions[line.group].allows(core) { finder.add_region(pattern, core) }
    }
  }

  for index, group in groups {
    for axis in directions[index].axes() {
      for core in finder.free_strips(group.key, group.value, axis.other()) {
        finder.add_region(group.key, core)
      }
    }
  }

  finder.add_doubtful_ends()
  finder.regions.sorted_by(found => found.strip.start())
}

// Follows a formula both ways, before any cell is taken, and notes how far it's carried. Returns
// its copies and the edits between them, which give its blocks the shapes that they were filled in.
fn Finder.survey(edit self, pattern: Formula, copies: [Address]) -> Set<Address> {
  var footprint = Set.of(copies)
  for fill in Axis.all.flat_map(axis => @free_strips(pattern, copies, axis)) {
    for position in fill.first + 1..=fill.last { _ = @carried_into.add((fill.axis, position)) }
    footprint.extend(@edits_inside(fill, pattern))
  }

  footprint
}

// The strip may lie across the real loops. So another formula or a blank in it may be a subtotal or
// a spacer, unless a value runs just this way. Labeled rows that alternate are inputs and results.
fn Finder.edits_inside(self, core: Strip, pattern: Formula) -> List<Address> {
  cells = core.cells()
  copies = cells.filter(cell => @source.at(cell) == pattern)
  if copies.size == cells.size { return [] }

  gaps = List.filled_by(copies.size - 1, at => {
    Strip.spanning(core.axis, copies[at..at + 2]).inner_cells()
  })

  alternates = gaps.size > 1 and gaps.all(gap => not gap.is_empty())
  if alternates and cells.any(cell => @source.begins_with_text(cell, core.axis)) { return [] }

  runs_through =
    @runs_along(core.axis, pattern, copies) and not @runs_along(core.axis.other(), pattern, copies)
  gaps
    .filter(gap => runs_through or gap.all(cell => @source.kind(cell) is :constant | :label))
    .flat_map(gap => gap)
}

// Whether one of the copies reads another in its own column, or going across, in its own row.
fn Finder.runs_along(self, axis: Axis, pattern: Formula, copies: [Address]) -> Bool {
  pattern.references().any(reference => copies.any(cell => {
    target = reference.resolve(cell) else return false
    target.line(axis) == cell.line(axis) and @source.at(target) == pattern
  }))
}

// The strips through the copies that no region has taken yet.
fn Finder.free_strips(self, pattern: Formula, copies: [Address], axis: Axis) -> List<Strip> {
  free = copies.filter(cell => not @taken.has(cell))
  var strips = List<Strip>()
  for _, in_line in free.group_by(cell => cell.line(axis)) {
    strips.append(@strips_through(pattern, in_line, axis))
  }

  strips
}

fn Finder.add_region(edit self, pattern: Formula, core: Strip) {
  strip = Strip {
    ..core,
    first: core.first - @edits_beyond(core, pattern, -1),
    last: core.last + @edits_beyond(core, pattern, 1),
  }

  @taken.extend(strip.cells())
  @regions.push(Region.over(@source, strip, pattern))
}

// Splits the copies in one line until each part looks as if it was filled in one go.
fn Finder.strips_through(self, pattern: Formula, copies: [Address], axis: Axis) -> List<Strip> {
  if copies.size < 2 { return [] }

  cut = @split_point(pattern, copies, axis) else return [Strip.spanning(axis, copies)]
  @strips_through(pattern, copies[..cut], axis) + @strips_through(pattern, copies[cut..], axis)
}

// The index of the first copy after the split. Ties go to the middle, to keep the recursion
// shallow.
fn Finder.split_point(self, pattern: Formula, copies: [Address], axis: Axis) -> Int? {
  if Strip.spanning(axis, copies).length() == copies.size { return none }

  gaps = List.filled_by(copies.size - 1, at => Gap {
    span: Strip.spanning(axis, copies[at..at + 2]),
    copies_before: at + 1,
    shorter_side: min(at + 1, copies.size - at - 1),
  })

  if @are_scattered(copies, gaps, axis) {
    return gaps.max_by(gap => (gap.span.length(), gap.shorter_side))?.copies_before
  }

  walls = gaps.filter(gap => @is_wall(gap, pattern))
  walls.max_by(gap => gap.shorter_side)?.copies_before
}

// `span` runs from one copy to the next, and includes both.
data Gap { span: Strip, copies_before: Int, shorter_side: Int }

// Copies have to outnumber the cells between them. But two that touch were surely filled, and then
// any amount of the rest may have been typed over with numbers.
fn Finder.are_scattered(self, copies: [Address], gaps: [Gap], axis: Axis) -> Bool {
  strip = Strip.spanning(axis, copies)
  if gaps.all(gap => gap.span.length() > 2) { return strip.length() - copies.size >= copies.size }

  // This stops early, since a few copies may be a whole sheet apart.
  var others = 0
  for gap in gaps {
    for position in gap.span.first + 1..gap.span.last {
      if @source.kind(strip.at(position)) is not :constant { others += 1 }
      if others >= copies.size { return true }
    }
  }

  false
}

// Whether the gap holds another region, the end of a table or a change of rule.
fn Finder.is_wall(self, gap: Gap, pattern: Formula) -> Bool {
  inside = gap.span.inner_cells()
  if inside.any(cell => @taken.has(cell)) or @ends_table(inside, gap.span, pattern) { return true }

  rivals = inside.filter(cell => @source.kind(cell) is :formula).group_by(cell => @source.at(cell))
  rivals.any((_, rival) => rival.size >= rule_change_copies and rival.size > gap.shorter_side)
}

// A row with no figures ends a table, unless the formula would still make sense there, and so an
// edit took its only figure. A mix of blanks, text and numbers looks like the top of a new table.
fn Finder.ends_table(self, inside: [Address], span: Strip, pattern: Formula) -> Bool {
  dividers = inside.filter(cell => @source.is_divider(cell, span.axis))
  if dividers.is_empty() { return false }

  are_edits = inside.all(cell => @source.kind(cell) == @source.kind(dividers[0]))
    and pattern.references().any(reference => reference.index(span.axis) is :relative(_))
    and [dividers[0], dividers[dividers.size - 1]].any(cell => @would_fit(pattern, cell, span))
  not are_edits
}

// Counts the cells past one end of the copies that look like copies edited by hand. They have to
// be told from starting values, totals, results, a run of data and a change of rule.
fn Finder.edits_beyond(self, core: Strip, pattern: Formula, step: Int) -> Int {
  var edits = 0, edge = if step < 0 { core.start() } else { core.end() }
  while edge.moved(core.axis, step) is some(cell) {
    is_edit = not @taken.has(cell)
      and @may_be_edit(cell, edge, core.axis)
      and @source.at(cell) != pattern
      and not @is_total(cell, core)
      and not @is_result(cell, core)
      and not @starts_rule(cell, core.axis, step)
      and @would_fit(pattern, cell, core)
    if not is_edit { break }

    edits += 1
    if edits >= core.length() { return 0 }
    edge = cell
  }

  edits
}

// Text past the edge is usually a heading or "Total", unless the fill beside it goes that far.
fn Finder.may_be_edit(self, cell: Address, edge: Address, axis: Axis) -> Bool {
  kind = @source.kind(cell)
  kind.is_figure() or (kind is :label and @is_filled_beside(cell, edge, axis))
}

fn Finder.is_filled_beside(self, cell: Address, edge: Address, axis: Axis) -> Bool {
  [-1, 1].any(side => {
    beside = cell.moved(axis.other(), side) else return false
    inward = edge.moved(axis.other(), side) else return false
    @source.kind(beside) is :formula and @source.at(beside) == @source.at(inward)
  })
}

// Gives each region one more cell at either end, where there's some sign of a hand edit. This comes
// last, so that weak evidence never takes a cell from another region.
fn Finder.add_doubtful_ends(edit self) {
  for index in 0..@regions.size {
    core = @regions[index].strip
    ends = [-1, 1].filter_map(step => @doubtful_end(core, @regions[index].pattern, step))
    if ends.is_empty() { continue }

    @taken.extend(ends)
    strip = Strip.spanning(core.axis, (ends + [core.start(), core.end()]).sorted())
    @regions[index] = Region.over(@source, strip, @regions[index].pattern)
  }
}

// Two such cells in a row look like a column that was meant to stop.
fn Finder.doubtful_end(self, core: Strip, pattern: Formula, step: Int) -> Address? {
  edge = if step < 0 { core.start() } else { core.end() }
  cell = try edge.moved(core.axis, step)
  is_edit = not @taken.has(cell)
    and not @may_be_heading(cell, core.axis, pattern)
    and not @may_be_total(cell, edge, core.axis)
    and @looks_edited(cell, edge, core, pattern)
  if not is_edit { return none }

  is_run = cell.moved(core.axis, step) is some(next)
    and @source.kind(next) == @source.kind(cell)
    and @looks_edited(next, cell, core, pattern)
  if is_run { none } else { cell }
}

// A blank or text looks edited where the table or its running value goes on, and a number where its
// input is missing.
fn Finder.looks_edited(self, cell: Address, edge: Address, core: Strip, pattern: Formula) -> Bool {
  is_in_table = not @is_result(cell, core)
  match @source.kind(cell) {
    :formula => false
    :blank | :label => ((is_in_table and @table_goes_on(cell, edge, core.axis, pattern))
        or @cuts_off_start(cell, edge, pattern))
      and @would_fit(pattern, cell, core)
    :constant => {
      missing = @missing_inputs(pattern, cell, core)
      is_in_table and not missing.is_empty() and @would_fit(pattern, cell, core, excused: missing)
    }
  }
}

// Whether the cell lies between a running value and the figure that it would start from.
fn Finder.cuts_off_start(self, cell: Address, edge: Address, pattern: Formula) -> Bool {
  pattern.references().any(reference => {
    start = reference.resolve(cell) else return false
    reference.resolve(edge) == cell and @source.kind(start).is_figure()
  })
}

// The moving references that would find a blank from this cell. Those farther out count only if
// another finds something there, since a number with nothing before it is a starting value.
fn Finder.missing_inputs(self, pattern: Formula, cell: Address, core: Strip) -> List<Reference> {
  var missing = List<Reference>(), missing_beyond = List<Reference>(), has_start = false
  for reference in pattern.references() {
    if reference.index(core.axis) is :fixed(_) { continue }

    target = reference.resolve(cell) else continue
    match (@source.kind(target), is_farther_out(target, cell, core)) {
      (:blank, false) => missing.push(reference)
      (:blank, true) => missing_beyond.push(reference)
      (_, true) if not @is_result(target, core) => has_start = true
      else => {}
    }
  }

  if has_start { missing + missing_beyond } else { missing }
}

// What a formula reads in its own row, or going across, in its own column. A range that lies wholly
// there is left out, since a row of totals often skips a column on purpose.
fn level_inputs(pattern: Formula, axis: Axis) -> List<Reference> {
  pattern.corners().flat_map(((from, to)) => {
    level = [from, to].filter(reference => reference.is_level(axis))
    if level.size == 2 and from != to { [] } else { level }
  })
}

// A running value that reads nothing in its own row goes as far as any data beside it.
fn Finder.table_goes_on(self, cell: Address, edge: Address, axis: Axis, pattern: Formula) -> Bool {
  if @is_filled_beside(cell, edge, axis) { return true }

  if pattern.references().any(reference => reference.is_level(axis)) {
    level_inputs(pattern, axis).any(input => @goes_on(input.resolve(edge), input.resolve(cell)))
  } else {
    [-1, 1].any(side => @goes_on(edge.moved(axis.other(), side), cell.moved(axis.other(), side)))
  }
}

// Whether these neighbors are both data, or copies of one formula.
fn Finder.goes_on(self, inward: Address?, outward: Address?) -> Bool {
  (some(from), some(to)) = (inward, outward) else return false
  match @source.kind(to) {
    :constant => @source.kind(from) is :constant
    :formula => @source.at(from) == @source.at(to)
    :blank | :label => false
  }
}

// The first cell in a column may be, unless it's a number in a row that has figures to add up.
fn Finder.may_be_heading(self, cell: Address, axis: Axis, pattern: Formula) -> Bool {
  if cell.moved(axis, -1) is some(above) and @source.kind(above) is not :blank { return false }

  ranges = pattern.areas(cell).filter(area => {
    area.length(axis) == 1
      and area.first_line(axis).first == cell.position(axis)
      and not area.is_one_cell()
  })

  parts = ranges.flat_map(area => area.filled(@source.cells))
  @source.kind(cell) is not :constant or parts.all(part => @source.kind(part) is :label)
}

// Whether the cell's row has a label such as "Total" in the first column.
fn Finder.may_be_total(self, cell: Address, edge: Address, axis: Axis) -> Bool {
  @is_labeled(cell, axis) and not @is_labeled(edge, axis)
}

fn Finder.is_labeled(self, cell: Address, axis: Axis) -> Bool {
  @source.kind(axis.address(1, cell.position(axis))) is :label
}

// Whether the cell is in a row of results below the strip, such as `Pension,=C5/20`.
fn Finder.is_result(self, cell: Address, core: Strip) -> Bool {
  position = cell.position(core.axis)
  position > core.last
    and @source.begins_with_text(cell, core.axis)
    and not @source.begins_with_text(core.at(position - 1), core.axis)
    and not @carried_into.has((core.axis, position))
}

fn Finder.is_total(self, cell: Address, core: Strip) -> Bool {
  areas = @source.at(cell).areas(cell)
  areas.any(area => area.has(core.start())) and areas.any(area => area.has(core.end()))
}

// This allows for one exception among the new rule's first copies.
fn Finder.starts_rule(self, cell: Address, axis: Axis, step: Int) -> Bool {
  ahead = List.filled_by(rule_change_copies + 1, distance => cell.moved(axis, step * distance))
  copies = ahead.count(next => next is some(other) and @source.at(other) == @source.at(cell))
  @source.kind(cell) is :formula and copies >= rule_change_copies
}

// Whether a copy of the pattern would make sense in this cell.
fn Finder.would_fit(
  self,
  pattern: Formula,
  cell: Address,
  core: Strip,
  excused: List<Reference> = [],
) -> Bool {
  if pattern.areas(cell).any(area => area.has(cell)) { return false }

  pattern.references().all(input => excused.has(input) or @finds_input(input, cell, core))
}

fn is_farther_out(target: Address, cell: Address, core: Strip) -> Bool {
  (there, here) = (target.position(core.axis), cell.position(core.axis))
  if here < core.first { there < here } else { there > here }
}

// A heading is no input, and nor is a total beyond the table, though a running sum inside it is.
// Other text, or a blank, is one only if a real copy reads the like.
fn Finder.finds_input(self, reference: Reference, cell: Address, core: Strip) -> Bool {
  if reference.index(core.axis) is :fixed(_) { return true }

  target = reference.resolve(cell) else return false
  if @source.is_divider(target, core.axis) { return false }

  kind = @source.kind(target)
  if kind.is_figure() {
    return not (is_farther_out(target, cell, core) and @is_total(target, core))
  }

  core.cells()
    .any(member => reference.resolve(member) is some(usual) and @source.kind(usual) == kind)
}
