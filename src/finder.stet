// Guesses where formulas were copied. A poor guess makes a longer program, but never a wrong one,
// since a Region keeps whatever doesn't match. This module settles which formula gets each cell. It
// asks `blocks` which way to go, `splitter` where to break, and `ends` how much farther to reach.
import ./blocks { Copies, Direction }
import ./closing { ClosingRows }
import ./ends { Ends }
import ./fill { Fill }
import ./formula { Formula }
import ./grid { Address, Axis, Strip }
import ./region { Region }
import ./sheet { Sheet }
import ./splitter { Splitter }

type Finder {
  source: read Sheet,
  closing_rows: ClosingRows,
  taken: Set<Address> = Set(),
  regions: List<Region> = [],
}

// The copies that the formula at this index has in one column, or in one row.
data Contender { index: Int, axis: Axis, cells: List<Address> }

// The regions don't overlap, and come in reading order.
pub fn find_regions(source: Sheet) -> List<Region> {
  formulas = survey(source)
  directions = blocks.directions(source, formulas)
  closing_rows = ClosingRows.new(source, formulas.flat_map(copies => copies.strips))
  var finder = Finder { source, closing_rows }
  for contender in ranked_contenders(formulas, directions) {
    pattern = formulas[contender.index].pattern
    for strip in finder.free_strips(pattern, contender.cells, contender.axis) {
      if directions[contender.index].allows(strip) { finder.add_region(pattern, strip) }
    }
  }

  // A formula's blocks are measured together, so some of its copies may lie only the other way, as
  // a short row of `=$B$1` does on a sheet with a longer column of it. Those still get a loop, but
  // only from the cells that are left.
  for index, copies in formulas {
    for axis in directions[index].axes() {
      for strip in finder.free_strips(copies.pattern, copies.cells, axis.other()) {
        finder.add_region(copies.pattern, strip)
      }
    }
  }

  finder.add_doubtful_ends()
  finder.regions.sorted_by(found => found.strip.start())
}

// The copies of each formula, with the commonest first.
fn survey(source: Sheet) -> List<Copies> {
  var by_formula = Map<Formula, List<Address>>()
  for cell, written in source.cells {
    if written is not :literal(_) { by_formula.get_or_insert(written, []).push(cell) }
  }

  taken = Set<Address>()
  var formulas = by_formula.map((pattern, cells) => {
    strips = Axis.all.flat_map(axis => Splitter { source, pattern, axis, taken }.strips(cells))
    Copies { pattern, cells, strips }
  })

  formulas.sort_by(copies => -copies.cells.size)
  formulas
}

// The formula with the most copies in a line chooses first, so that a rare one is the exception,
// however common it is elsewhere.
fn ranked_contenders(formulas: [Copies], directions: [Direction]) -> List<Contender> {
  var contenders = List<Contender>()
  for index, copies in formulas {
    for axis in directions[index].axes() {
      for _, cells in copies.cells.group_by(cell => cell.line(axis)) {
        if cells.size >= 2 { contenders.push(Contender { index, axis, cells }) }
      }
    }
  }

  contenders.sort_by(contender => -contender.cells.size)
  contenders
}

// The strips through the copies that no region has taken yet.
fn Finder.free_strips(self, pattern: Formula, copies: [Address], axis: Axis) -> List<Strip> {
  Splitter { source: @source, pattern, axis, taken: @taken }.strips(copies)
}

fn Finder.add_region(edit self, pattern: Formula, strip: Strip) {
  longer = @ends_of(pattern, strip).with_clear_edits()
  @taken.extend(longer.cells())
  @regions.push(Region.over(@source, longer, pattern))
}

// This comes last, so that weak evidence never takes a cell from another region.
fn Finder.add_doubtful_ends(edit self) {
  for index in 0..@regions.size {
    strip = @regions[index].strip
    edits = @ends_of(@regions[index].pattern, strip).doubtful_edits()
    if edits.is_empty() { continue }

    @taken.extend(edits)
    longer = Strip.spanning(strip.axis, (edits + [strip.start(), strip.end()]).sorted())
    @regions[index] = Region.over(@source, longer, @regions[index].pattern)
  }
}

fn Finder.ends_of(self, pattern: Formula, strip: Strip) -> Ends {
  Ends {
    source: @source,
    closing_rows: @closing_rows,
    taken: @taken,
    fill: Fill { pattern, strip },
  }
}
