// The rules of a search, stated over the cells of the sheet. They share nothing with its code.
part of lookup

spec fn shown(values: Values, cell: Address) -> Value { values.get(cell) else :blank }

spec fn is_in(line: Strip, cell: Address) -> Bool {
  match line.axis {
    :down => cell.column == line.line and line.first <= cell.row <= line.last
    :across => cell.row == line.line and line.first <= cell.column <= line.last
  }
}

spec fn comes_before(line: Strip, a: Address, b: Address) -> Bool {
  is_in(line, a) and is_in(line, b) and (a.row < b.row or a.column < b.column)
}

// This is false unless they're both numbers, or both text.
spec fn no_more(a: Value, b: Value) -> Bool {
  match (a, b) {
    (:number(x), :number(y)) => x.units <= y.units
    (:text(x), :text(y)) => unicode.lower(x) <= unicode.lower(y)
    else => false
  }
}

spec fn keeps_order(search: Search, a: Value, b: Value) -> Bool {
  match search {
    :exact => no_more(a, b) and no_more(b, a)
    :rising => no_more(a, b)
    :falling => no_more(b, a)
  }
}

spec fn as_key(sought: Value) -> Value {
  if sought is :blank { :number(number.zero) } else { sought }
}

spec fn is_alike(a: Value, b: Value) -> Bool {
  (a, b) is (:number(_), :number(_)) | (:text(_), :text(_))
}

spec fn has_no_fault(line: Strip, values: Values) -> Bool {
  every cell: Address {
    if is_in(line, cell) { shown(values, cell) is not :fault(_) }
  }
}

spec fn is_in_order(key: Value, line: Strip, search: Search, values: Values) -> Bool {
  every a: Address, b: Address {
    if comes_before(line, a, b)
        and is_alike(shown(values, a), key)
        and is_alike(shown(values, b), key) {
      keeps_order(search, shown(values, a), shown(values, b))
    }
  }
}

// Whether a search of the line has to pick this cell.
spec fn is_picked(cell: Address, key: Value, line: Strip, search: Search, values: Values) -> Bool {
  is_in(line, cell)
    and keeps_order(search, shown(values, cell), key)
    and (search is :exact
      or (has_no_fault(line, values) and is_in_order(key, line, search, values)))
    and every rival: Address {
      is_preferred = if search is :exact {
        comes_before(line, rival, cell)
      } else {
        comes_before(line, cell, rival)
      }

      not (is_preferred and keeps_order(search, shown(values, rival), key))
    }
}

spec fn is_first_fault(fault: Fault, line: Strip, values: Values) -> Bool {
  any cell: Address {
    is_in(line, cell) and shown(values, cell) == :fault(fault) and every earlier: Address {
      if comes_before(line, earlier, cell) { shown(values, earlier) is not :fault(_) }
    }
  }
}

// Whether `other` is nearer to the key than `found` is, from the same side.
spec fn is_nearer(other: Value, found: Value, key: Value) -> Bool {
  (no_more(found, key) and no_more(other, key) and not no_more(other, found))
    or (no_more(key, found) and no_more(key, other) and not no_more(found, other))
}
