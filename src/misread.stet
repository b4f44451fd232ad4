// Finds the cells that get the warning "text and not a number". The rule is the table `is_misread`.
import unicode
import ./evaluate { Values }
import ./formula { Call, Formula, Function }
import ./grid { Address, Area }
import ./sheet { Sheet }

// The kinds of text that may have been meant as something else.
type Suspect =
  | typed_amount      // £42,000
  | typed_digit       // CHF 42 or 15/03/1999, but also a label such as Year 1
  | typed_error       // #NAME?
  | worked_out_digit  // a formula's text that has a digit

// How a formula uses a cell. A *figure* is put in order or added up. A *list* passes over any text
// in it, and is a range of several cells or the line of a banded search. The rest of a lookup's
// table is no list, since it may hold keys like M001.
type Use = figure | list | list_of_figures

// The use is none for a cell that's used in some other way, or not at all.
table is_misread(suspect: Suspect, use: Use?) -> Bool {
  :typed_amount     | _                                => true
  :typed_digit      | some(_)                          => true
  :typed_error      | some(:list | :list_of_figures)   => true
  :worked_out_digit | some(:figure | :list_of_figures) => true
  _                 | _                                => false
}

pub fn cells(source: Sheet) -> Set<Address> {
  // Each use searches only the cells that it could add, since long ranges are slow to search.
  var misread = Set<Address>(), at_risk = Use.all.map(_ => Map<Address, Suspect>())
  for cell, shown in source.values {
    :text(text) = shown else continue
    suspect = as_suspect(text, is_typed: source.kind(cell) is :label) else continue
    if is_misread(suspect, none) {
      _ = misread.add(cell)
      continue
    }

    for use in Use.all {
      if is_misread(suspect, use) { at_risk[Int(use)][cell] = suspect }
    }
  }

  for cell, written in source.cells {
    for (area, use) in uses_in(written, cell, source.values) {
      misread.extend(area.filled(at_risk[Int(use)]))
    }
  }

  misread
}

fn as_suspect(text: Str, is_typed: Bool) -> Suspect? {
  has_digit = text.bytes.any(byte => byte.is_digit())
  match (is_typed, has_digit) {
    (true, true) => if text.chars.all(c => may_be_in_amount(c)) {
      :typed_amount
    } else {
      :typed_digit
    }
    (true, false) if text.starts_with("#") => :typed_error
    (false, true) => :worked_out_digit
    else => none
  }
}

fn may_be_in_amount(c: Char) -> Bool {
  c is '0'..='9' | ',' | '.' | '\'' | '’' | '+' | '−' | '(' | ')' | '%'
    or unicode.category(c) is :currency_symbol | :dash_punctuation | :space_separator | :control
      | :format
}

// The cells and ranges that the formula uses as figures or lists, in any branch. `own_use` is how
// `written` itself is used by the operator or the call around it.
fn uses_in(
  written: Formula,
  home: Address,
  values: Values,
  own_use: Use? = none,
) -> List<(Area, Use)> {
  match written {
    :literal(_) => []
    :cell(_) | :range(_, _) => {
      use = own_use else return []
      written.areas(home).map(area => (area, use))
    }
    :negate(operand) => uses_in(operand, home, values)
    :binary(operator, left, right) => {
      orders = operator is :less | :at_most | :greater | :at_least
      use: Use? = if orders { :figure } else { none }
      uses_in(left, home, values, use) + uses_in(right, home, values, use)
    }
    :call(function, arguments) => {
      var found = arguments.flat_map(argument => {
        uses_in(argument, home, values, use_of_argument(function, argument, home))
      })

      if evaluate.banded_line(Call { function, arguments }, home, values) is some(line) {
        found.push((line.area(), :list))
      }

      found
    }
  }
}

fn use_of_argument(function: Function, argument: Formula, home: Address) -> Use? {
  takes_figures = function is :sum | :average | :least | :greatest
  is_list = not function.is_lookup()
    and argument is :range(from, to)
    and from.resolve_on_sheet(home) != to.resolve_on_sheet(home)
  match (takes_figures, is_list) {
    (true, true) => :list_of_figures
    (true, false) => :figure
    (false, true) => :list
    (false, false) => none
  }
}
