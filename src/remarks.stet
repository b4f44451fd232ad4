// A program's summary, and the comments on its loops. Each remark is one line.
import printf
import ./evaluate
import ./grid { Address, Strip }
import ./names
import ./number { Places }
import ./printer
import ./region { Region }
import ./sheet { Sheet }
import ./value { Value }

pub fn summary(source: Sheet, regions: [Region]) -> Text {
  formulas = source.cells.count((_, written) => written is not :literal(_))
  exceptions = regions.sum(found => found.exceptions.size)
  [
    formulas.with_noun("formula", "formulas"),
    regions.size.with_noun("copied region", "copied regions"),
    exceptions.with_noun("exception", "exceptions"),
  ].join(", ")
}

pub fn on_exception(source: Sheet, found: Region, cell: Address, places: Places) -> Text {
  actual = source.value(cell)
  what = match source.kind(cell) {
    :blank => "left blank"
    :label | :constant => "typed in"
    :formula => "another formula, giving {quoted(actual, places)}"
  }

  usual = evaluate.value_of(found.pattern, cell, source.values)
  instead = if usual == actual { "the same" } else { quoted(usual, places) }
  "{cell}: {what}; the loop would give {instead}"
}

// The strips that the region's formula reads at an earlier or a later turn of its loop.
pub fn carried_strips(found: Region) -> List<Strip> {
  sweeps = found.pattern.references().filter_map(reference => names.swept(reference, found.strip))
  sweeps.filter(sweep => sweep.first != found.strip.first)
}

// `carried` has the carried strips of all the regions in the loop.
pub fn on_running(found: Region, carried: [Strip]) -> Text? {
  if carried.any(sweep => sweep.overlaps(found.strip)) { return "running value" }

  is_growing = found.pattern.corners().any(((from, to)) => {
    (names.swept(from, found.strip) is none) != (names.swept(to, found.strip) is none)
  })

  if is_growing { "running value, over a range with one end fixed" } else { none }
}

// An edit that was then copied onward makes a new region, right after the old one.
pub fn on_rule_changes(regions: [Region]) -> Map<Strip, Text> {
  by_end = Map.of(regions, found => ((found.strip.axis, found.strip.end()), found))
  var changes = Map<Strip, Text>()
  for found in regions {
    strip = found.strip
    previous = strip.start().moved(strip.axis, -1) else continue
    before = by_end.get((strip.axis, previous)) else continue
    if before.pattern == found.pattern { continue }

    changes[strip] = "the formula changes at {strip.start()}: {before.strip.start()}:{before.strip.end()} has another"
  }

  changes
}

// A line break in a cell's text would end the comment.
pub fn quoted(shown: Value, places: Places = number.places) -> Text {
  printf.replace_control_chars(printer.literal(shown, places))
}
