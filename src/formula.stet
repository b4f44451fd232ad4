// A formula is stored apart from the cell that it's in, so that all of its copies are equal.
import ./grid { Address, Area, Axis, Position }
import ./value { Value }

pub type Offset = Int where -grid.max_rows < it < grid.max_rows

// The row or the column of a reference. It's fixed if it was written with a `$`.
pub type Index = fixed(Position) | relative(Offset)

pub data Reference { row: Index, column: Index }

// A higher precedence binds tighter. Each symbol comes before any shorter one that it starts with.
pub table Operator | symbol: Str | precedence: Int {
  not_equal        | "<>"        | 1
  at_most          | "<="        | 1
  at_least         | ">="        | 1
  equal            | "="         | 1
  less             | "<"         | 1
  greater          | ">"         | 1
  add              | "+"         | 2
  subtract         | "-"         | 2
  multiply         | "*"         | 3
  divide           | "/"         | 3
  power            | "^"         | 4
}

// A function with no greatest count of arguments takes ranges too. A lookup takes just one, its
// table, as the argument at the index `table_at`.
pub table Function | word: Str   | fewest: Int | most: Int? | table_at: Size? {
  sum              | "sum"       | 1           | none       | none
  average          | "average"   | 1           | none       | none
  least            | "min"       | 1           | none       | none
  greatest         | "max"       | 1           | none       | none
  all_true         | "and"       | 1           | none       | none
  any_true         | "or"        | 1           | none       | none
  opposite         | "not"       | 1           | 1          | none
  choose           | "if"        | 2           | 3          | none
  if_error         | "iferror"   | 2           | 2          | none
  absolute         | "abs"       | 1           | 1          | none
  round            | "round"     | 2           | 2          | none
  round_down       | "rounddown" | 2           | 2          | none
  round_up         | "roundup"   | 2           | 2          | none
  index            | "index"     | 2           | 3          | 0
  position         | "match"     | 2           | 3          | 1
  lookup_down      | "vlookup"   | 3           | 4          | 1
  lookup_across    | "hlookup"   | 3           | 4          | 1
}

pub fn Function.is_lookup(self) -> Bool { @table_at is not none }

pub type Formula =
  | literal(Value)
  | cell(Reference)
  | range(Reference, Reference)
  | negate(Formula)
  | binary(Operator, Formula, Formula)
  | call(Function, List<Formula>)

// The index by which a formula at `home` names `target`.
pub fn Index.to(target: Position, home: Position, is_fixed: Bool) -> Index {
  // In a copy of the formula, a fixed index stays put, and a relative one moves as far as the copy.
  claim every pasted: Position {
    if is_fixed {
      result.resolve(pasted) == target
    } else if 1 <= target + pasted - home <= 1_048_576 {
      result.resolve(pasted) is some(found) and found == target + pasted - home
    } else {
      result.resolve(pasted) is none
    }
  }

  if is_fixed { :fixed(target) } else { :relative(target - home) }
}

pub fn Index.resolve(self, home: Position) -> Position? {
  match self {
    :fixed(position) => position
    :relative(offset) => Position.of(home + offset)
  }
}

// The cell that this names from `home`, or none if that's off the sheet.
pub fn Reference.resolve(self, home: Address) -> Address? {
  Address { row: try @row.resolve(home.row), column: try @column.resolve(home.column) }
}

// This is for a sheet's formula in its own cell, or a region's pattern anywhere along its strip.
pub fn Reference.resolve_on_sheet(self, home: Address) -> Address {
  @resolve(home) else panic("a sheet's formulas and a region's pattern stay on the sheet")
}

pub fn Reference.index(self, axis: Axis) -> Index {
  if axis is :down { @row } else { @column }
}

// Whether this names a cell in the formula's own row, or for `across`, in its own column.
pub fn Reference.is_level(self, axis: Axis) -> Bool { @index(axis) == :relative(0) }

// The opposite corners of everything that the formula mentions. A lone cell is both corners.
pub fn Formula.corners(self) -> List<(Reference, Reference)> {
  match self {
    :literal(_) => []
    :cell(reference) => [(reference, reference)]
    :range(from, to) => [(from, to)]
    :negate(operand) => operand.corners()
    :binary(_, left, right) => left.corners() + right.corners()
    :call(_, arguments) => arguments.flat_map(argument => argument.corners())
  }
}

pub fn Formula.references(self) -> List<Reference> {
  @corners().flat_map(((from, to)) => [from, to])
}

// The areas that the formula mentions when it's in the cell `home`.
pub fn Formula.areas(self, home: Address) -> List<Area> {
  @corners().filter_map(((from, to)) => Area.between(try from.resolve(home), try to.resolve(home)))
}

pub data Call { function: Function, arguments: [Formula] }

// The calls in the formula, at any depth.
pub fn Formula.calls(self) -> List<Call> {
  match self {
    :literal(_) | :cell(_) | :range(_, _) => []
    :negate(operand) => operand.calls()
    :binary(_, left, right) => left.calls() + right.calls()
    :call(function, arguments) =>
      [Call { function, arguments }] + arguments.flat_map(argument => argument.calls())
  }
}

pub fn Formula.lookups(self) -> List<Call> { @calls().filter(call => call.function.is_lookup()) }

pub fn Call.table_corners(self) -> [Reference; 2] {
  at = @function.table_at else panic("only a lookup has a table")
  :range(from, to) = @arguments[at] else panic("the parser allows only a range as a table")
  [from, to]
}
