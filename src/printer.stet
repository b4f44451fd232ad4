// Writes a formula with names in place of addresses.
import ./formula { Call, Formula, Reference }
import ./grid { Address, Strip }
import ./names as naming { Names }
import ./number { Places }
import ./tables
import ./value { Value }
import ./words

// A formula is written for one cell, or for each turn of a loop along a region's strip.
pub type Home = cell(Address) | strip(Strip)

pub data Printer { names: read Names, home: Home, may_name_cells: Bool = true }

pub fn literal(constant: Value, places: Places = number.places) -> Text {
  match constant {
    :blank => "blank"
    :text(text) => "\"{text.replace(`"`, `""`)}\""
    :number(_) | :fault(_) => constant.shown(places)
  }
}

pub fn Printer.formula(self, written: Formula) -> Text {
  match written {
    // This is never shortened, since the program would then give other values than its sheet.
    :literal(constant) => literal(constant)
    :cell(reference) => @own_name(reference) else @place(reference)
    :range(from, to) => "{@place(from)}:{@place(to)}"
    :negate(operand) => "-{@operand(operand, Int.max_value())}"
    :binary(operator, left, right) => {
      // Even a * (b * c) keeps its parentheses, since each product is rounded.
      "{@operand(left, operator.precedence)} {operator.symbol} {@operand(right, operator.precedence + 1)}"
    }
    :call(function, arguments) => @call(Call { function, arguments })
  }
}

fn Printer.call(self, call: Call) -> Text {
  arguments = List.filled_by(call.arguments.size, at => {
    if call.function.table_at != at { return @formula(call.arguments[at]) }
    call.table_corners().map(corner => @moving(corner) else @fixed_corner(corner, call)).join(":")
  })

  "{call.function.word}({arguments.join(", ")})"
}

// The cell may also be in a series that crosses the table's edge.
fn Printer.fixed_corner(self, corner: Reference, call: Call) -> Text {
  edge = tables.edge_at(corner, call, @cells()) else panic("a fixed corner stays in its line")
  position = corner.resolve_on_sheet(@first_cell()).position(edge.axis)
  "{@names.of_strip(edge)}[{edge.axis.position_text(position)}]"
}

fn Printer.operand(self, written: Formula, lowest_precedence: Int) -> Text {
  text = @formula(written)
  if written is :binary(operator, _, _) and operator.precedence < lowest_precedence {
    "({text})"
  } else {
    text
  }
}

fn Printer.own_name(self, reference: Reference) -> Text? {
  if not @may_name_cells or @moving(reference) is not none { return none }
  @names.of_lone_cell(reference.resolve_on_sheet(@first_cell()))
}

fn Printer.place(self, reference: Reference) -> Text {
  @moving(reference) else @names.place(reference.resolve_on_sheet(@first_cell()))
}

// As in salary[row - 1], or none if the reference always names the same cell.
fn Printer.moving(self, reference: Reference) -> Text? {
  :strip(strip) = @home else return none
  swept = try naming.swept(reference, strip)
  offset = swept.first - strip.first
  shift = if offset < 0 { " - {-offset}" } else if offset > 0 { " + {offset}" } else { "" }
  "{@names.of_strip(swept)}[{words.counter(strip.axis)}{shift}]"
}

fn Printer.cells(self) -> Strip {
  match @home {
    :cell(only) => Strip.single(:down, only)
    :strip(strip) => strip
  }
}

// A reference that doesn't move names the same cell from here as from any other turn of its loop.
fn Printer.first_cell(self) -> Address { @cells().start() }
