// A strip of cells that were filled with one formula, and the cells in it that hold something else.
import ./formula { Formula }
import ./grid { Address, Position, Strip }
import ./sheet { Sheet }

// Only `Region.over` makes one, so its claims hold however the strip and the pattern were chosen.
pub type Region {
  pub readonly strip: Strip,
  pub readonly pattern: Formula,
  pub readonly exceptions: Map<Position, Formula>,
}

pub fn Region.over(source: Sheet, strip: Strip, pattern: Formula) -> Region {
  claim result.strip == strip and result.pattern == pattern

  // The exceptions are exactly the cells of the strip that aren't copies of the pattern.
  claim every position: Position {
    result.exceptions.has(position)
      == (strip.first <= position <= strip.last and source.at(strip.at(position)) != pattern)
  }

  // No cell's contents are changed or lost.
  claim every position: Position {
    if strip.first <= position <= strip.last {
      (result.exceptions.get(position) else result.pattern) == source.at(strip.at(position))
    }
  }

  var exceptions = Map<Position, Formula>()
  for position in strip.first..strip.last + 1 {
    written = source.at(strip.at(position))
    if written != pattern { exceptions[position] = written }
  }

  Region { strip, pattern, exceptions }
}

pub fn Region.is_exception(self, cell: Address) -> Bool {
  cell.line(@strip.axis) == @strip.line and @exceptions.has(cell.position(@strip.axis))
}

// Every cell that's in one of the regions, whether it's a copy or an exception.
pub fn covered_cells(regions: [Region]) -> Set<Address> {
  Set.of(regions.flat_map(found => found.strip.cells()))
}
