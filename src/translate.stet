// Turns a sheet into a program, and checks the program's text against the sheet.
import ./evaluate { Values }
import ./finder
import ./formula { Formula, Reference }
import ./grid { Address, Axis }
import ./number { Places }
import ./program { Assignment, Exception, Origin }
import ./reader
import ./region { Region }
import ./remarks
import ./sheet { Refusal, Sheet }
import ./writer

// `places` shortens the figures in comments.
pub fn translate(source: Sheet, places: Places = number.places) -> Text {
  claim is_faithful(result, source, finder.find_regions(source), places)

  regions = finder.find_regions(source)
  text = writer.write(source, regions, places)
  if not is_faithful(text, source, regions, places) { panic("the program doesn't match its sheet") }
  text
}

fn is_faithful(
  text: Str,
  source: Sheet,
  regions: [Region],
  places: Places = number.places,
) -> Bool {
  listing = reader.parse_listing(text) catch Refusal(_) { return false }
  steps = listing.assignments
  values = program.run(steps) catch Refusal(_) { return false }

  values == source.values
    and steps.all(
      step => pinned(step.written, step.cell) == pinned(source.at(step.cell), step.cell)
    )
    and only_copies_share_formulas(steps, source)
    and lists_exceptions(steps, regions)
    and misses_no_plain_loop(steps, source)
    and listing.exceptions.all(exception => has_true_comment(exception, values, places))
}

fn only_copies_share_formulas(steps: [Assignment], source: Sheet) -> Bool {
  steps.group_by(step => step.origin).all((origin, group) => {
    origin is not :loop_formula(_, _)
      or group.all(step => source.at(step.cell) == source.at(group[0].cell))
  })
}

fn lists_exceptions(steps: [Assignment], regions: [Region]) -> Bool {
  listed = steps.filter(step => step.origin is :exception).map(step => step.cell)
  odd = regions.flat_map(found => found.exceptions.keys().map(position => found.strip.at(position)))
  Set.of(listed) == Set.of(odd)
}

// This works from the sheet alone, so it holds the finder to what's beyond doubt. Two copies side
// by side aren't both left out of the loops, and nor is a lone odd cell between two copies.
fn misses_no_plain_loop(steps: [Assignment], source: Sheet) -> Bool {
  origins = Map.of(steps, step => (step.cell, step.origin))
  source.cells.all((cell, written) => {
    written is :literal(_)
      or Axis.all.all(axis => is_followed_well(cell, written, axis, origins, source))
  })
}

fn is_followed_well(
  cell: Address,
  written: Formula,
  axis: Axis,
  origins: Map<Address, Origin>,
  source: Sheet,
) -> Bool {
  next = cell.moved(axis, 1) else return true
  if is_copy(next, written, source) {
    return is_in_loop(cell, origins) or is_in_loop(next, origins)
  }

  beyond = next.moved(axis, 1) else return true
  if not is_copy(beyond, written, source) or source.is_divider(next, axis) { return true }

  // Where regions cross, the copies may belong to the other one.
  is_in_loop(next, origins) or [cell, beyond].any(each => match origins.get(each) {
    some(:exception) => true
    some(:loop_formula(_, along)) => along != axis
    else => false
  })
}

fn is_copy(cell: Address, written: Formula, source: Sheet) -> Bool {
  source.cells.get(cell) is some(other) and other == written
}

fn is_in_loop(cell: Address, origins: Map<Address, Origin>) -> Bool {
  origins.get(cell) is some(:loop_formula(_, _) | :exception)
}

// The comment has to say what the printed program does. It's worked out here from that program's
// own formulas and values, and so mustn't be merged with the remark that it checks.
fn has_true_comment(exception: Exception, values: Values, places: Places) -> Bool {
  actual = values.get(exception.cell) else :blank
  usual = evaluate.value_of(exception.replaced, exception.cell, values)
  what = match exception.written {
    :literal(:blank) => "left blank"
    :literal(_) => "typed in"
    else => "another formula, giving {remarks.quoted(actual, places)}"
  }

  instead = if usual == actual { "the same" } else { remarks.quoted(usual, places) }
  exception.comment == "{exception.cell}: {what}; the loop would give {instead}"
}

// The formula with every reference fixed. Equal results mean equal values, whatever the inputs.
fn pinned(written: Formula, home: Address) -> Formula {
  match written {
    :literal(_) => written
    :cell(reference) => :cell(pin(reference, home))
    :range(from, to) => :range(pin(from, home), pin(to, home))
    :negate(operand) => :negate(pinned(operand, home))
    :binary(operator, left, right) => :binary(operator, pinned(left, home), pinned(right, home))
    :call(function, arguments) => :call(function, arguments.map(argument => pinned(argument, home)))
  }
}

// A reference that's off the sheet stays relative, and so matches none of a sheet's.
fn pin(reference: Reference, home: Address) -> Reference {
  cell = reference.resolve(home) else return reference
  Reference { row: :fixed(cell.row), column: :fixed(cell.column) }
}
