// Places on a sheet: cells, strips of cells and rectangles.

// A sheet ends at XFD1048576, as it does in the common spreadsheets.
pub const max_rows = 1_048_576
pub const max_columns = 16_384

// The number of a row or a column.
pub type Position = Int where 1 <= it <= max_rows

// Addresses sort in reading order.
pub data Address { row: Position, column: Position }

pub Address is Ordered

pub Address is Shown {
  fn text(self) -> Text { "{column_letters(@column)}{@row}" }
}

pub fn column_letters(column: Position) -> Text {
  var letters = "", rest: Int = column
  while rest > 0 {
    letters = "{Char(u8((rest - 1) % 26) + 'A')}{letters}"
    rest = (rest - 1) / 26
  }

  letters
}

pub fn read_column(letters: Str) -> Position? {
  var column = 0
  for letter in letters.upper_ascii().bytes {
    if letter is not 'A'..='Z' { return none }
    column = column * 26 + Int(letter - 'A') + 1
    if column > max_columns { return none }
  }

  Position.of(column)
}

pub fn read_row(digits: Str) -> Position? { Position.of(try digits.parse_digits(10)) }

// The way that a formula was copied. A *line* is a column for `down`, and a row for `across`.
pub type Axis = down | across

pub fn Axis.other(self) -> Axis {
  if self is :down { :across } else { :down }
}

// A row's number going down, and a column's letters going across.
pub fn Axis.position_text(self, position: Position) -> Text {
  if self is :down { "{position}" } else { column_letters(position) }
}

pub fn Axis.address(self, line: Position, position: Position) -> Address {
  claim result.line(self) == line and result.position(self) == position

  match self {
    :down => Address { row: position, column: line }
    :across => Address { row: line, column: position }
  }
}

pub fn Address.position(self, axis: Axis) -> Position {
  if axis is :down { @row } else { @column }
}

pub fn Address.line(self, axis: Axis) -> Position { @position(axis.other()) }

// Returns none beyond the edge of the sheet.
pub fn Address.moved(self, axis: Axis, steps: Int) -> Address? {
  axis.address(@line(axis), try Position.of(@position(axis) + steps))
}

// Neighboring cells in one column or one row.
pub data Strip { axis: Axis, line: Position, first: Position, last: Position } where first <= last

pub fn Strip.single(axis: Axis, cell: Address) -> Strip {
  Strip { axis, line: cell.line(axis), first: cell.position(axis), last: cell.position(axis) }
}

// The strip from the first of some cells to the last. They're in order, in one line.
pub fn Strip.spanning(axis: Axis, cells: [Address]) -> Strip {
  Strip { ..Strip.single(axis, cells[0]), last: cells[cells.size - 1].position(axis) }
}

pub fn Strip.length(self) -> Int { @last - @first + 1 }

pub fn Strip.at(self, position: Position) -> Address { @axis.address(@line, position) }

pub fn Strip.start(self) -> Address { @at(@first) }

pub fn Strip.end(self) -> Address { @at(@last) }

pub fn Strip.cells(self) -> List<Address> { List.filled_by(@length(), step => @at(@first + step)) }

// All but the first and the last.
pub fn Strip.inner_cells(self) -> List<Address> {
  require @first < @last

  List.filled_by(@length() - 2, step => @at(@first + 1 + step))
}

// The neighbor, on the strip's side, of a cell that's in its line and past one of its ends.
pub fn Strip.inward_from(self, cell: Address) -> Address {
  position = cell.position(@axis)
  @at(if position < @first { position + 1 } else { position - 1 })
}

pub fn Strip.area(self) -> Area { Area.between(@start(), @end()) }

// Whether two strips along the same axis share a cell.
pub fn Strip.overlaps(self, other: Strip) -> Bool {
  require @axis == other.axis

  @line == other.line and @first <= other.last and other.first <= @last
}

pub data Area { top: Position, left: Position, bottom: Position, right: Position }
  where top <= bottom and left <= right

// The rectangle that has these opposite corners, in either order.
pub fn Area.between(a: Address, b: Address) -> Area {
  claim result.has(a) and result.has(b)
  claim every cell: Address {
    result.has(cell)
      == ((a.row <= cell.row <= b.row or b.row <= cell.row <= a.row)
        and (a.column <= cell.column <= b.column or b.column <= cell.column <= a.column))
  }

  Area {
    top: min(a.row, b.row),
    left: min(a.column, b.column),
    bottom: max(a.row, b.row),
    right: max(a.column, b.column),
  }
}

// The smallest rectangle that holds all of the cells.
pub fn Area.around(cells: [Address]) -> Area {
  require not cells.is_empty()

  rows = cells.map(cell => cell.row).sorted()
  columns = cells.map(cell => cell.column).sorted()
  last = cells.size - 1
  Area { top: rows[0], left: columns[0], bottom: rows[last], right: columns[last] }
}

pub fn Area.has(self, cell: Address) -> Bool {
  @top <= cell.row <= @bottom and @left <= cell.column <= @right
}

pub fn Area.is_one_cell(self) -> Bool { @top == @bottom and @left == @right }

// The area's first column going down, or its first row going across.
pub fn Area.first_line(self, axis: Axis) -> Strip {
  claim result.axis == axis and result.start() == Address { row: @top, column: @left }
  claim result.last == if axis is :down { @bottom } else { @right }

  match axis {
    :down => Strip { axis, line: @left, first: @top, last: @bottom }
    :across => Strip { axis, line: @top, first: @left, last: @right }
  }
}

pub fn Area.length(self, axis: Axis) -> Int { @first_line(axis).length() }

// Returns none unless the area is one row or one column.
pub fn Area.as_strip(self) -> Strip? {
  if @top == @bottom { return @first_line(:across) }
  if @left == @right { @first_line(:down) } else { none }
}

// The keys of `cells` that are in the area, in reading order.
pub fn Area.filled<T>(self, cells: Map<Address, T>) -> List<Address> {
  // A range takes in each of its filled cells, and no other.
  claim every cell: Address { result.has(cell) == (@has(cell) and cells.has(cell)) }
  claim every j in 0..result.size {
    every i in 0..j { result[i] < result[j] }
  }

  // A range such as A1:XFD1048576 is far too large to walk.
  if (@bottom - @top + 1) * (@right - @left + 1) > cells.size {
    return cells.keys().filter(cell => @has(cell)).sorted()
  }

  var found = List<Address>()
  for row in @top..@bottom + 1 {
    for column in @left..@right + 1 {
      invariant every cell: Address {
        found.has(cell)
          == (@has(cell)
            and cells.has(cell)
            and (cell.row < row or (cell.row == row and cell.column < column)))
      }

      if cells.has(Address { row, column }) { found.push(Address { row, column }) }
    }
  }

  found
}
