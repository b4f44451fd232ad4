# Notes

## Rules that must always hold
1. The program gives every cell exactly the value that my sheet gives it.
2. Cells share a loop's formula only if they are copies of each other, `$` for `$`.
3. A cell that somebody edited by hand is never corrected or dropped, even if its value happens to
   fit. It's listed beside the loop that it interrupts, apart from the edits that README.md names.
4. The program never uses a cell before it has worked that cell out, and never reads a table before
   working all of it out.
5. Adding and subtracting are exact, and any other result is rounded once to eighteen places, or is
   an error. No amount is silently cut short or wrapped around.
6. A sheet that can't be translated is refused, with the cell to look at. I never get half a program.
7. A lookup gives exactly the entry that README.md's rules pick, and an error only where they call for
   one. I never get a rate from the wrong band.
8. A shortened figure is the full figure rounded once, and never a rounding of a rounding.
9. Without `--places`, or with `--places 18`, every figure is printed in full, and the two outputs are
   the same.
10. `run` never takes the next statement as the rest of an unfinished one.

## Other rules
**Refusals and output**
- A sheet is refused for a formula that can't be read, a number that doesn't fit exactly, a cell
  beyond XFD1048576, a formula of more than 4,096 parts, or a circular reference, even in a branch
  of `IF` that isn't taken. A percentage has to fit before it's divided by 100, too. Broken CSV, and
  text that isn't UTF-8, are refused with their line, since their cells can't be read.
- The refusal for `=` after a semicolon or a tab comes before that of any other cell, even an earlier
  one. It applies to a tab at the start of a cell, and to quotes in a cell that isn't a formula.
- `--places` may come before or after the file. Giving it twice is a wrong command line.
- Each row of printed values ends at its last filled cell.

**Values**
- A result that's too large is `#NUM!`, and so is a power whose exponent is beyond ±36,600. `0^0` is 1,
  and 0 to any negative power is `#DIV/0!`, even beyond that limit. `ROUND` drops any fraction from
  its count of digits.
- A blank is 0 in arithmetic, and text is `#VALUE!`. `SUM` and its kind leave out both.
  Comparisons give 1 or 0, ignore case, and put numbers before text.
- Where errors meet, the leftmost wins. But an operator works out both of its sides before it objects
  to text, so `"a"+1/0` is `#DIV/0!`. A lookup does the same with its arguments.
- In a lookup, text for a position or a kind of search is `#VALUE!`, and so is a position below 1. That
  holds even if another position is beyond the table or is missing, as in `INDEX(B2:C4,9,0)` and
  `INDEX(B2:C4,0)`.
- A blank cell for `banded` or `type` is 0, so the search is exact. Neither drops its fraction. An
  empty argument, as in `VLOOKUP(A2,D2:E5,2,)`, is refused.

**Warnings**
- A typed amount such as `£42,000` is text, and gets a warning. So does other typed text that has a
  digit or starts with `#`, such as `CHF 42` or `#NAME?`, if it's in a range of several cells that isn't
  a table, or in the line of a banded search. A cell is called "text and not a number" only once,
  whatever the reason, and even for a branch that isn't taken.
- Each cell where an error begins gets a warning. In a formula with a lookup or `IFERROR`, it begins
  there unless it was read from another cell. In any other formula, it begins there unless a cell that
  the formula mentions has the same error.
- An `IFERROR` in a branch that isn't taken hides nothing. Of several, the first to catch an error is
  the leftmost, and an inner one comes before the one around it.

**Loops.** For one that goes across, swap "row" and "column".
- Case, spaces and needless parentheses don't make formulas differ. `=5` is the same as a typed 5.
- A region is two or more copies in one column or one row. Where two formulas compete for a cell, the
  one with more copies in its own column or row gets it.
- Whatever lies between copies is an exception. But a region is split where its copies are too
  scattered, and where another formula has at least three copies and more than the region has on that
  side. It's also split at a row with only labels and blanks, unless the cells between the copies are
  all blank or all text, and the formula would find its inputs in other rows.
- A cell just past a region's end is an exception if the formula would make sense there, unless it's a
  starting value, a total, one of three copies of another formula, or part of a run as long as the
  region. One blank or one text counts if the table goes on beside it, or, even in a row of results, if
  it cuts a running value off from its starting value. So does one number with a blank input, in any
  row or at an end of a range. Those weaker signs don't count if column A has a label, such as "Total",
  in the cell's row and not in the region's end row. Nor do they for the first cell in a column, apart
  from a number in place of a sum along a row that has a figure to add.
- Where a region directly follows one with another formula, a comment says that the formula changes.
- Regions that feed each other share a loop. If no single loop can run a region, it's written as
  several, each with its own exceptions.

**Names**
- A name comes from the nearest label above a column, or to the left of a row or a lone cell. With
  none, it's `column_b`, `row_7` or the cell's address. A name that's taken gets `_2`, `_3` and so on.
  Text gives a column no name if it's an exception, or if it and a figure in its row are under the
  same run of headings.
- A table's range may take in its headings, unless there's a row of headings straight above it. Its
  other text gives no name. A corner that moves with its loop is named along the loop, whichever way
  the table lies. Loops get their names before tables do.

**Programs**
- A line is indented further only if it begins with the other's spaces and tabs, and has more. Blank
  lines and comments don't count. However it's indented, a line never carries a statement on if it
  begins with `column`, `data`, `end`, `except` or `loop`, and nor does a loop's first formula.
