// Picks a cell of a table, by its position or by searching for a key.
import unicode
import ./evaluate { Values }
import ./grid { Address, Area, Axis, Strip }
import ./number { Number }
import ./value { Fault, PassedOn, Value }

part proofs/lookup

// Positions count from 1.
pub fn cell_at(area: Area, row: Int, column: Int) -> Address {
  claim if row < 1 or column < 1 {
    fails Fault.wrong_type
  } else if area.top + row - 1 > area.bottom or area.left + column - 1 > area.right {
    fails Fault.bad_reference
  } else {
    succeeds and result.row == area.top + row - 1 and result.column == area.left + column - 1
  }

  if row < 1 or column < 1 { fail Fault.wrong_type }
  if row > area.length(:down) or column > area.length(:across) { fail Fault.bad_reference }
  Address { row: area.top + row - 1, column: area.left + column - 1 }
}

// One position is enough for a single row or column.
pub fn nth_cell(area: Area, position: Int) -> Address {
  claim if position < 1 {
    fails Fault.wrong_type
  } else if area.left == area.right and area.top + position - 1 <= area.bottom {
    succeeds and result.row == area.top + position - 1 and result.column == area.left
  } else if area.top == area.bottom and area.left + position - 1 <= area.right {
    succeeds and result.row == area.top and result.column == area.left + position - 1
  } else {
    fails Fault.bad_reference
  }

  if position < 1 { fail Fault.wrong_type }
  line = area.as_strip() else fail Fault.bad_reference
  if line.axis is :down { cell_at(area, position, 1) } else { cell_at(area, 1, position) }
}

// The last two are banded.
pub type Search = exact | rising | falling

// Searches the area's first line along `axis`, and returns the cell that's level in its `nth` line.
pub fn cell_for(
  sought: Value,
  area: Area,
  axis: Axis,
  nth: Int,
  search: Search,
  values: Values,
) -> Address {
  spec keys = area.first_line(axis)
  spec last_line = if axis is :down { area.right } else { area.bottom }
  claim if nth < 1 {
    fails Fault.wrong_type
  } else if keys.line + nth - 1 > last_line {
    fails Fault.bad_reference
  } else if find(sought, keys, search, values) returns found {
    succeeds
      and result.line(axis) == keys.line + nth - 1
      and result.position(axis) == keys.first + found - 1
  } else if find(sought, keys, search, values) fails PassedOn(first) {
    fails PassedOn(passed) and passed == first
  } else {
    fails Fault.not_available
  }

  start = nth_cell(area.first_line(axis.other()).area(), nth)
  position = find(sought, area.first_line(axis), search, values)
  axis.address(start.line(axis), start.position(axis) + position - 1)
}

// What a search compares: a number, or text in lower case.
data Key { is_text: Bool, amount: Number = number.zero, lowered: Text = "" }

Key is Ordered

fn key_of(found: Value) -> Key? {
  match found {
    :number(amount) => Key { is_text: false, amount }
    :text(text) => Key { is_text: true, lowered: unicode.lower(text) }
    :blank | :fault(_) => none
  }
}

// The position in the line, from 1, of the entry that the search picks.
pub fn find(sought: Value, line: Strip, search: Search, values: Values) -> Int {
  require sought is not :fault(_)

  // It returns the cell that the rules pick, whenever there is one.
  claim if succeeds {
    1 <= result <= line.last - line.first + 1
      and is_picked(line.at(line.first + result - 1), as_key(sought), line, search, values)
  }

  claim every cell: Address {
    if is_picked(cell, as_key(sought), line, search, values) {
      succeeds and cell.position(line.axis) == line.first + result - 1
    }
  }

  claim if search is not :exact and not has_no_fault(line, values) {
    fails PassedOn(passed) and is_first_fault(passed.fault, line, values)
  } else {
    succeeds or fails Fault.not_available
  }

  // Never the wrong band: whatever is in the line, no entry lies between the one found and the key.
  claim every found: Address, other: Address {
    if succeeds
        and is_in(line, found)
        and found.position(line.axis) == line.first + result - 1
        and is_in(line, other) {
      not is_nearer(shown(values, other), shown(values, found), as_key(sought))
    }
  }

  if search is not :exact and first_fault(line, values) is some(fault) { fail PassedOn { fault } }

  key = key_of(sought) else Key { is_text: false }  // A blank key is 0.
  entries = entries_like(key, line, values)
  picked = entries[pick(key, entries, search) else fail Fault.not_available]
  prove is_picked(picked.cell, as_key(sought), line, search, values)
  picked.cell.position(line.axis) - line.first + 1
}

fn first_fault(line: Strip, values: Values) -> Fault? {
  claim (result is none) == has_no_fault(line, values)
  claim if result is some(fault) { is_first_fault(fault, line, values) }

  for cell in line.area().filled(values) {
    if values.get(cell) is some(:fault(fault)) { return fault }
  }

  none
}

data Entry { cell: Address, key: Key }

// The entries of the key's kind, in the line's order.
fn entries_like(key: Key, line: Strip, values: Values) -> List<Entry> {
  claim every entry in result {
    is_in(line, entry.cell)
      and key_of(shown(values, entry.cell)) == entry.key
      and entry.key.is_text == key.is_text
  }

  claim every cell: Address {
    if is_in(line, cell)
        and key_of(shown(values, cell)) is some(own)
        and own.is_text == key.is_text {
      any entry in result { entry.cell == cell }
    }
  }

  claim every j in 0..result.size {
    every i in 0..j { comes_before(line, result[i].cell, result[j].cell) }
  }

  line.area().filled(values).filter_map(cell => {
    own = try key_of(try values.get(cell))
    if own.is_text == key.is_text { Entry { cell, key: own } } else { none }
  })
}

fn pick(key: Key, entries: [Entry], search: Search) -> Int? {
  if search is :exact { return entries.find_where(entry => entry.key == key) }
  if not search.is_sorted(entries) { return none }
  entries.find_last_where(entry => search.may_precede(entry.key, key))
}

fn Search.is_sorted(self, entries: [Entry]) -> Bool {
  claim result == every j in 0..entries.size {
    every i in 0..j { @may_precede(entries[i].key, entries[j].key) }
  }

  for at in 1..entries.size {
    if not @may_precede(entries[at - 1].key, entries[at].key) { return false }
  }

  true
}

fn Search.may_precede(self, a: Key, b: Key) -> Bool {
  if self is :falling { b <= a } else { a <= b }
}
