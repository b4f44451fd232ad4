// Picks a cell of a table, by its position or by searching for a key.
import ./grid { Address, Area }
import ./value { Fault }

// Positions count from 1.
pub fn cell_at(area: Area, row: Int, column: Int) -> Address {
  if row < 1 or column < 1 { fail Fault.wrong_type }
  if row > area.length(:down) or column > area.length(:across) { fail Fault.bad_reference }
  Address { row: area.top + row - 1, column: area.left + column - 1 }
}

// One position is enough for a single row or column.
pub fn nth_cell(area: Area, position: Int) -> Address {
  if position < 1 { fail Fault.wrong_type }
  line = area.as_strip() else fail Fault.bad_reference
  if line.axis is :down { cell_at(area, position, 1) } else { cell_at(area, 1, position) }
}
