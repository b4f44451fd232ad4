// Lays out a sheet's program: its names, its constants, and then its calculations.
import ./grid { Address, Axis, Strip }
import ./names as naming { Names }
import ./number { Places }
import ./printer { Printer }
import ./region { Region }
import ./remarks
import ./schedule { Loop, Piece }
import ./sheet { Kind, Sheet }
import ./warnings
import ./words

const data_line_width = 100

type Writer {
  source: read Sheet,
  regions: [Region],
  names: Names,
  rule_changes: Map<Strip, Text>,
  places: Places,
}

pub fn write(source: Sheet, regions: [Region], places: Places = number.places) -> Text {
  writer = Writer {
    source,
    regions,
    names: Names.new(source, regions),
    rule_changes: remarks.on_rule_changes(regions),
    places,
  }

  var paragraphs: List<Text> = [
    "// {remarks.summary(source, regions)}\n",
    warnings.for_sheet(source, regions).map(warning => "// {warning}\n").join(""),
    writer.declarations(),
    writer.constants(:label),
    writer.constants(:constant),
  ]
  for run in schedule.order(source, regions).chunks_by(step => step is :single(_)) {
    texts = run.map(step => match step {
      :single(cell) => "{writer.assignment(cell)}\n"
      :repeat(whole) => writer.whole_loop(whole)
    })

    paragraphs.push(texts.join(if run[0] is :single(_) { "" } else { "\n" }))
  }

  paragraphs.filter(paragraph => not paragraph.is_empty()).join("\n")
}

fn Writer.declarations(self) -> Text {
  var text = ""
  for series in @names.all_series() {
    line = series.axis.other().position_text(series.line)
    text.add("{words.line_word(series.axis)} {series.name} @ {line}\n")
  }

  text
}

fn Writer.assignment(self, cell: Address) -> Text {
  target = if @names.of_lone_cell(cell) is some(name) {
    "{name} @ {cell}"
  } else {
    @names.place(cell)
  }

  "{target} = {@contents(cell)}"
}

fn Writer.contents(self, cell: Address) -> Text {
  Printer { names: @names, home: :cell(cell) }.formula(@source.at(cell))
}

// The cells of this kind that are outside the regions. Neighbors share a statement.
fn Writer.constants(self, kind: Kind) -> Text {
  covered = region.covered_cells(@regions)
  cells = @source.cells.keys().filter(cell => @source.kind(cell) == kind and not covered.has(cell))
  var unlisted = Set.of(cells.filter(cell => @names.of_lone_cell(cell) is none)), text = ""
  for cell in cells {
    if @names.of_lone_cell(cell) is not none {
      text.add("{@assignment(cell)}\n")
    } else if unlisted.has(cell) {
      strip = @data_from(cell, unlisted)
      for member in strip.cells() { _ = unlisted.swap_remove(member) }
      text.add("{@data(strip)}\n")
    }
  }

  text
}

// Data follows its series if it has one, and otherwise goes the longer way.
fn Writer.data_from(self, start: Address, unlisted: Set<Address>) -> Strip {
  if @names.series_with(start) is some(series) { return @data_along(series.axis, start, unlisted) }

  down = @data_along(:down, start, unlisted)
  across = @data_along(:across, start, unlisted)
  if across.length() > down.length() { across } else { down }
}

fn Writer.data_along(self, axis: Axis, start: Address, unlisted: Set<Address>) -> Strip {
  series = @names.series_with(start)
  var end = start
  while end.moved(axis, 1) is some(next)
      and unlisted.has(next)
      and @names.series_with(next) == series {
    end = next
  }

  Strip.spanning(axis, [start, end])
}

fn Writer.data(self, strip: Strip) -> Text {
  if strip.length() == 1 { return @assignment(strip.start()) }

  var text = "data {@names.place(strip.start())}:{@names.place(strip.end())} =", line_start = 0
  for cell in strip.cells() {
    item = " {@contents(cell)}{if cell == strip.end() { "" } else { "," }}"
    if text.size - line_start + item.size > data_line_width {
      line_start = text.size + 1
      text.add("\n ")
    }

    text.add(item)
  }

  text
}

fn Writer.whole_loop(self, whole: Loop) -> Text {
  var extent = whole.pieces[0].strip
  for piece in whole.pieces {
    extent = Strip {
      ..extent,
      first: min(extent.first, piece.strip.first),
      last: max(extent.last, piece.strip.last),
    }
  }

  turns = span(extent, whole.is_backward)
  title =
    Set.of(whole.pieces.map(piece => @names.of_strip(@region_of(piece).strip))).keys().join("_and_")
  var text = "loop {title}: {words.counter(whole.axis)} {turns}\n"
  carried = whole.pieces.flat_map(piece => remarks.carried_strips(@region_of(piece)))
  for piece in whole.pieces {
    found = @region_of(piece)
    if @rule_changes.get(found.strip) is some(change) { text.add("  // {change}\n") }

    own_turns = span(piece.strip, whole.is_backward)
    limit = if own_turns == turns { "" } else { " for {own_turns}" }
    comment = if remarks.on_running(found, carried) is some(remark) { "  // {remark}" } else { "" }
    text.add("  {@loop_formula(piece)}{limit}{comment}\n")
    text.add(@exceptions(piece))
  }

  text + "end\n"
}

fn span(strip: Strip, is_backward: Bool) -> Text {
  (first, last) = (strip.axis.position_text(strip.first), strip.axis.position_text(strip.last))
  if is_backward { "{last} to {first}" } else { "{first} to {last}" }
}

fn Writer.loop_formula(self, piece: Piece) -> Text {
  found = @region_of(piece)

  // A piece of nothing but exceptions may come before the cells in its pattern are given names.
  may_name_cells = piece.strip.cells().any(cell => not found.is_exception(cell))
  pattern =
    Printer { names: @names, home: :strip(found.strip), may_name_cells }.formula(found.pattern)
  "{@names.of_strip(found.strip)}[{words.counter(found.strip.axis)}] = {pattern}"
}

fn Writer.exceptions(self, piece: Piece) -> Text {
  found = @region_of(piece)
  var text = ""
  for cell in piece.strip.cells() {
    if not found.is_exception(cell) { continue }
    remark = remarks.on_exception(@source, found, cell, @places)
    text.add("    except {@assignment(cell)}  // {remark}\n")
  }

  text
}

fn Writer.region_of(self, piece: Piece) -> read Region {
  @regions[piece.region else panic("a loop's pieces are parts of regions")]
}
