// Picks a cell of a table, by its position or by searching for a key.
import unicode
import ./grid { Address, Area, Axis, Strip }
import ./number { Number }
import ./value { Fault, PassedOn, Value }

// Positions count from 1.
pub fn cell_at(area: Area, row: Int, column: Int) -> Address {
  if row < 1 or column < 1 { fail Fault.wrong_type }
  if row > area.length(:down) or column > area.length(:across) { fail Fault.bad_reference }
  Address { row: area.top + row - 1, column: area.left + column - 1 }
}

// One position is enough for a single row or column.
pub fn nth_cell(area: Area, position: Int) -> Address {
  if position < 1 { fail Fault.wrong_type }
  line = area.as_strip() else fail Fault.bad_reference
  if line.axis is :down { cell_at(area, position, 1) } else { cell_at(area, 1, position) }
}

// The last two are banded.
pub type Search = exact | rising | falling

// Searches the area's first line along `axis`, and returns the cell that's level in its `nth` line.
pub fn cell_for(
  sought: Value,
  area: Area,
  axis: Axis,
  nth: Int,
  search: Search,
  values: Map<Address, Value>,
) -> Address {
  start = nth_cell(area.first_line(axis.other()).area(), nth)
  position = find(sought, area.first_line(axis), search, values)
  axis.address(start.line(axis), start.position(axis) + position - 1)
}

// What a search compares: a number, or text in lower case.
data Key { is_text: Bool, amount: Number = number.zero, lowered: Text = "" }

fn key_of(found: Value) -> Key? {
  match found {
    :number(amount) => Key { is_text: false, amount }
    :text(text) => Key { is_text: true, lowered: unicode.lower(text) }
    :blank | :fault(_) => none
  }
}

// The position in the line, from 1, of the entry that the search picks.
pub fn find(sought: Value, line: Strip, search: Search, values: Map<Address, Value>) -> Int {
  require sought is not :fault(_)

  key = key_of(sought) else Key { is_text: false }  // A blank key is 0.
  var entries = List<Entry>()
  for cell in line.area().filled(values) {
    found = values.get(cell) else panic("the cell is filled")
    if search is not :exact and found is :fault(fault) { fail PassedOn { fault } }
    if key_of(found) is some(own) and own.is_text == key.is_text {
      entries.push(Entry { position: cell.position(line.axis) - line.first + 1, key: own })
    }
  }

  entries[pick(key, entries, search) else fail Fault.not_available].position
}

data Entry { position: Int, key: Key }

fn pick(key: Key, entries: [Entry], search: Search) -> Int? {
  if search is :exact { return entries.find_where(entry => entry.key == key) }

  for at in 1..entries.size {
    if not search.may_precede(entries[at - 1].key, entries[at].key) { return none }
  }

  entries.find_last_where(entry => search.may_precede(entry.key, key))
}

fn Search.may_precede(self, a: Key, b: Key) -> Bool {
  if self is :falling { is_at_most(b, a) } else { is_at_most(a, b) }
}

fn is_at_most(a: Key, b: Key) -> Bool {
  if a.is_text { a.lowered <= b.lowered } else { a.amount <= b.amount }
}
