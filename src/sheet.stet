// A grid of cells, read from CSV and calculated a cell at a time.
import csv
import graph
import ./cell as typed_cell
import ./evaluate { Values }
import ./formula { Formula }
import ./grid { Address, Axis, Position }
import ./number { Places }
import ./value { Value }

// Why an input can't be used, in words for the user.
pub data Refusal { message: Text }

// The cells that aren't blank, in reading order. None of them depends on itself.
pub type Sheet {
  pub readonly cells: Map<Address, Formula>,
  pub readonly values: Values,
  with_figures: Set<(Axis, Position)>,     // The rows and columns that hold more than labels.
  with_text_first: Set<(Axis, Position)>,  // Those whose first filled cell is a label.
}

pub type Kind = blank | label | constant | formula

// A formula counts whatever it shows, and so does a typed error.
pub fn Kind.is_figure(self) -> Bool { self is :constant | :formula }

pub fn Sheet.parse(text: Str) -> Sheet {
  cells = parse_cells(text)
  var values = Values()
  for cell in calculation_order(cells) {
    written = cells.get(cell) else panic("the order lists the sheet's cells")
    values[cell] = evaluate.value_of(written, cell, values)
  }

  var with_figures = Set<(Axis, Position)>(), with_text_first = Set<(Axis, Position)>()
  for cell, written in cells {
    for axis in Axis.all {
      place = (axis, cell.position(axis))
      if written is not :literal(:text(_)) {
        _ = with_figures.add(place)
      } else if not with_figures.has(place) {
        _ = with_text_first.add(place)
      }
    }
  }

  Sheet { cells, values, with_figures, with_text_first }
}

pub fn Sheet.at(self, cell: Address) -> Formula { @cells.get(cell) else :literal(:blank) }

pub fn Sheet.value(self, cell: Address) -> Value { @values.get(cell) else :blank }

pub fn Sheet.kind(self, cell: Address) -> Kind {
  match @cells.get(cell) {
    none => :blank
    some(:literal(:text(_))) => :label
    some(:literal(_)) => :constant
    some(_) => :formula
  }
}

// Whether, going along `axis`, this cell is in a row or column of nothing but labels and blanks.
pub fn Sheet.is_divider(self, cell: Address, axis: Axis) -> Bool {
  not @with_figures.has((axis, cell.position(axis)))
}

// Whether the first filled cell in this cell's row, or going across, in its column, is a label.
pub fn Sheet.begins_with_text(self, cell: Address, axis: Axis) -> Bool {
  @with_text_first.has((axis, cell.position(axis)))
}

// The cells that a cell's formula mentions, apart from blank ones.
pub fn Sheet.sources(self, cell: Address) -> List<Address> { sources(@cells, cell) }

fn sources(cells: Map<Address, Formula>, cell: Address) -> List<Address> {
  written = cells.get(cell) else return []
  written.areas(cell).flat_map(area => area.filled(cells))
}

fn parse_cells(text: Str) -> Map<Address, Formula> {
  var reader = csv.reader_with_blank_lines(text, ',')
  rows = reader.read_all() catch e { fail Refusal { message: "{e}" } }

  // This comes first, since the wrong separator also makes other cells unreadable.
  for row_index, row in rows {
    if row.find_where(typed_cell.hides_formula) is some(column_index) {
      reason = "= follows a semicolon or a tab, but cells must be separated by commas"
      fail Refusal { message: "{address_at(row_index, column_index)}: {reason}" }
    }
  }

  var cells = Map<Address, Formula>()
  for row_index, row in rows {
    for column_index, typed in row {
      if typed.is_blank() { continue }

      cell = address_at(row_index, column_index)
      cells[cell] = typed_cell.parse(typed, cell) catch e {
        fail Refusal { message: "{cell}: {e.message}" }
      }
    }
  }

  cells
}

fn address_at(row_index: Size, column_index: Size) -> Address {
  if row_index >= grid.max_rows or column_index >= grid.max_columns {
    fail Refusal { message: "row {row_index + 1} has a cell beyond XFD1048576" }
  }

  Address { row: row_index + 1, column: column_index + 1 }
}

fn calculation_order(cells: Map<Address, Formula>) -> List<Address> {
  addresses = cells.keys()
  var nodes = Map<Address, Int>()
  for node, cell in addresses { nodes[cell] = node }

  needs = graph.Graph.of(addresses, (edges, cell) => {
    for source in sources(cells, cell) {
      edges.add(nodes.get(source) else panic("a source isn't blank"))
    }
  })

  order = needs.reverse_toposort() catch cycle {
    path = cycle.nodes.map(node => "{addresses[node]}")
    fail Refusal { message: "circular reference: {path.join(" -> ")} -> {path[0]}" }
  }

  order.map(node => addresses[node])
}

// The values as CSV, in which each row ends at its last filled cell.
pub fn to_csv(values: Values, places: Places = number.places) -> Text {
  var rows = List<List<Text>>()
  for cell, found in values {
    rows.grow_to(cell.row, [])
    edit row = rows[cell.row - 1]
    row.grow_to(cell.column, "")
    row[cell.column - 1] = found.shown(places)
  }

  var text = ""
  for row in rows { csv.add_exact_row(edit text, row, ',', line_ending: :lf) }
  text
}
