// Judges whether the cells past a loop's ends are copies that were edited by hand. They have to be
// told from headings, starting values, totals, results, a run of data and a change of rule. For a
// loop that goes across, swap "row" and "column".
import ./blocks { rule_change_copies }
import ./closing { ClosingRows }
import ./fill { Fill }
import ./formula { Reference }
import ./grid { Address, Axis, Strip }
import ./sheet { Sheet }

// `taken` has the cells that are in a region already. In these methods, `cell` is always in the
// fill's line and past one of its ends, and `step` is -1 for its start or 1 for its end.
pub data Ends {
  source: read Sheet,
  closing_rows: read ClosingRows,
  taken: read Set<Address>,
  fill: Fill,
}

// The fill's strip, with the run of cells at either end that clearly look edited.
pub fn Ends.with_clear_edits(self) -> Strip {
  strip = @fill.strip
  Strip {
    ..strip,
    first: strip.first - @count_clear_edits(-1),
    last: strip.last + @count_clear_edits(1),
  }
}

fn Ends.count_clear_edits(self, step: Int) -> Int {
  var edits = 0
  while @beyond(step * (edits + 1)) is some(cell) and @is_clear_edit(cell, step) {
    edits += 1
    if edits >= @fill.strip.length() { return 0 }  // So long a run looks like data.
  }

  edits
}

// Text past the end is usually a heading or "Total", unless the fill beside it goes that far.
fn Ends.is_clear_edit(self, cell: Address, step: Int) -> Bool {
  kind = @source.kind(cell)
  not @taken.has(cell)
    and (kind.is_figure() or (kind is :label and @is_filled_beside(cell)))
    and @source.at(cell) != @fill.pattern
    and not @closing_rows.has(cell, @fill.strip)
    and not @starts_rule(cell, step)
    and @fill.would_fit(@source, cell)
}

// This allows for one exception among the new rule's first copies.
fn Ends.starts_rule(self, cell: Address, step: Int) -> Bool {
  ahead = List.filled_by(rule_change_copies + 1, distance => cell.moved(@axis(), step * distance))
  copies = ahead.count(next => next is some(other) and @source.at(other) == @source.at(cell))
  @source.kind(cell) is :formula and copies >= rule_change_copies
}

// At most one cell past either end, where there's some weaker sign of a hand edit.
pub fn Ends.doubtful_edits(self) -> List<Address> {
  [-1, 1].filter_map(step => @doubtful_edit(step))
}

// Two such cells together look like a column that was meant to stop.
fn Ends.doubtful_edit(self, step: Int) -> Address? {
  cell = try @beyond(step)
  is_edit = not @taken.has(cell)
    and not @may_be_heading(cell)
    and not @closing_rows.may_have(cell, @fill.strip)
    and @shows_weak_sign(cell)
  if not is_edit { return none }

  is_run = @beyond(2 * step) is some(next)
    and @source.kind(next) == @source.kind(cell)
    and @shows_weak_sign(next)
  if is_run { none } else { cell }
}

// The first cell in a column may be, unless it's a number in a row that has figures to add up.
fn Ends.may_be_heading(self, cell: Address) -> Bool {
  axis = @axis()
  if cell.moved(axis, -1) is some(above) and @source.kind(above) is not :blank { return false }

  ranges = @fill.pattern.areas(cell).filter(area => {
    area.length(axis) == 1
      and area.first_line(axis).first == cell.position(axis)
      and not area.is_one_cell()
  })

  parts = ranges.flat_map(area => area.filled(@source.cells))
  @source.kind(cell) is not :constant or parts.all(part => @source.kind(part) is :label)
}

// A blank or text looks edited where the table or its running value goes on, and a number where its
// input is missing.
fn Ends.shows_weak_sign(self, cell: Address) -> Bool {
  is_in_table = not @closing_rows.has(cell, @fill.strip)
  match @source.kind(cell) {
    :formula => false
    :blank | :label => ((is_in_table and @table_goes_on(cell)) or @cuts_off_start(cell))
      and @fill.would_fit(@source, cell)
    :constant => {
      missing = @missing_inputs(cell)
      is_in_table and not missing.is_empty() and @fill.would_fit(@source, cell, excused: missing)
    }
  }
}

// A running value that reads nothing in its own row goes as far as any data beside it.
fn Ends.table_goes_on(self, cell: Address) -> Bool {
  if @is_filled_beside(cell) { return true }

  (edge, sideways) = (@fill.strip.inward_from(cell), @axis().other())
  if @fill.pattern.references().any(reference => reference.is_level(@axis())) {
    @level_inputs().any(input => @goes_on(input.resolve(edge), input.resolve(cell)))
  } else {
    [-1, 1].any(side => @goes_on(edge.moved(sideways, side), cell.moved(sideways, side)))
  }
}

// What the formula reads in its own row. A range that lies wholly there is left out, since a row of
// totals often skips a column on purpose.
fn Ends.level_inputs(self) -> List<Reference> {
  @fill.pattern.corners().flat_map(((from, to)) => {
    level = [from, to].filter(reference => reference.is_level(@axis()))
    if level.size == 2 and from != to { [] } else { level }
  })
}

// Whether these neighbors are both data, or copies of one formula.
fn Ends.goes_on(self, inward: Address?, outward: Address?) -> Bool {
  (some(from), some(to)) = (inward, outward) else return false
  match @source.kind(to) {
    :constant => @source.kind(from) is :constant
    :formula => @source.at(from) == @source.at(to)
    :blank | :label => false
  }
}

// Whether the cell lies between a running value and the figure that it would start from.
fn Ends.cuts_off_start(self, cell: Address) -> Bool {
  edge = @fill.strip.inward_from(cell)
  @fill.pattern.references().any(reference => {
    start = reference.resolve(cell) else return false
    reference.resolve(edge) == cell and @source.kind(start).is_figure()
  })
}

// The moving references that would find a blank from this cell. Those farther out count only if
// another finds something there, since a number with nothing before it is a starting value.
fn Ends.missing_inputs(self, cell: Address) -> List<Reference> {
  var missing = List<Reference>(), missing_beyond = List<Reference>(), has_start = false
  for reference in @fill.pattern.references() {
    if reference.index(@axis()) is :fixed(_) { continue }

    target = reference.resolve(cell) else continue
    match (@source.kind(target), @fill.is_farther_out(target, cell)) {
      (:blank, false) => missing.push(reference)
      (:blank, true) => missing_beyond.push(reference)
      (_, true) if not @closing_rows.has(target, @fill.strip) => has_start = true
      else => {}
    }
  }

  if has_start { missing + missing_beyond } else { missing }
}

// Whether a formula in a neighboring column is copied on into the cell's row.
fn Ends.is_filled_beside(self, cell: Address) -> Bool {
  (edge, sideways) = (@fill.strip.inward_from(cell), @axis().other())
  [-1, 1].any(side => {
    beside = cell.moved(sideways, side) else return false
    inward = edge.moved(sideways, side) else return false
    @source.kind(beside) is :formula and @source.at(beside) == @source.at(inward)
  })
}

// The cell that's this far after the fill's end, or if the distance is negative, before its start.
fn Ends.beyond(self, distance: Int) -> Address? {
  edge = if distance < 0 { @fill.strip.start() } else { @fill.strip.end() }
  edge.moved(@axis(), distance)
}

fn Ends.axis(self) -> Axis { @fill.strip.axis }
