# unsheet

unsheet turns a sheet of copied formulas, such as a pension projection, into a short program. It's for
people who rely on such a sheet, and need to see what it works out and where somebody edited it by hand.

In this sheet a pot grows by 5% a year, but somebody has typed 1200 over the formula for 2030. Build the
command with `stet build -o out/unsheet`, and then run this:

```sh
out/unsheet translate - <<'END'
Year,Pot
2027,1000
2028,=B2*1.05
2029,=B3*1.05
2030,1200
2031,=B5*1.05
END
```

It prints this program:

```text
// 3 formulas, 1 copied region, 1 exception

column pot @ B

data A1:B1 = "Year", "Pot"

data A2:A6 = 2027, 2028, 2029, 2030, 2031
pot[2] = 1000

loop pot: row 3 to 6
  pot[row] = pot[row - 1] * 1.05  // running value
    except pot[5] = 1200  // B5: typed in; the loop would give 1157.625
end
```

The copied formula has become a loop, which is named from its heading. The `except` line shows the hand
edit, and what the formula would give there. In a larger sheet, each loop comes after those that it
depends on. Every edit is kept, and is listed beside the loop that it interrupts, apart from
[the edits that can't be told from the layout](#edits-that-arent-listed).

## Running it
Export your sheet [as CSV, with its formulas showing](#sheets), and give the file to `translate`. Two
other commands let you compare the program's figures with the sheet's. You can try all three on
[a forty-year projection](examples/pension.csv) and [its program](examples/pension.loops):

    out/unsheet translate examples/pension.csv   # prints the program
    out/unsheet run examples/pension.loops       # runs a program, and prints its values as CSV
    out/unsheet values examples/pension.csv      # calculates the sheet itself, for comparison

A file named `-` is standard input. The exit code is 1 if the input is refused, 2 for a wrong
command line or an unreadable file, and 3 if output was lost.

To make a copy for other people, use `stet release -o out/unsheet`, which runs the proofs and tests first.

## How far to trust it
Most of the arithmetic is proved, and so is the way that a lookup searches its table. Each program is
checked against its sheet before it's printed. Reading the sheet is only tested, and so is finding its
*regions*, which are the runs of cells that one formula seems to have been copied into. So it isn't
proved that every hand edit is listed, and [some aren't](#edits-that-arent-listed).

**Proved.** The compiler has shown that no input can get an answer that breaks these rules.
- Adding and subtracting are exact. A product, a quotient, a whole power, a `SUM` or an `AVERAGE` is
  the exact answer rounded once to eighteen places, with a half going away from zero. `ROUND`,
  `ROUNDUP` and `ROUNDDOWN` give the right figure for any count of digits, and the comparisons are
  right. These give an error only if the answer is too large, there's a division by zero, or an
  exponent is beyond ±36,600. Fetching the numbers from their cells, and what happens to blanks,
  text and errors, is only tested.
- Shortening a number to N places gives the full figure rounded once, with a half going away from
  zero, even at the size limit. At 18 places it changes nothing. Writing out its digits, and that each
  command shortens the right figures, is only tested.
- A numeral, with or without `%`, is read exactly or refused. Finding where it begins and ends, and
  its sign, is only tested.
- The cells that are found for a range are the filled cells of its rectangle, and no others. That a
  function then counts each of them once is only tested.
- Given its key, its table and its kind of search, a lookup finds just the entry that the rules above
  pick, and gives an error only where they call for one. No entry of the searched line ever lies
  between the one found and the key. Positions lead to the right cell, or the right error. The steps
  around that are only tested: working out the arguments, choosing the row or column to search, and
  turning what was found into the answer.
- When a reference is copied, a fixed row or column stays put, and a relative one moves with it.
- A region's exceptions are exactly its cells that aren't copies of its formula, and each keeps its
  own contents. Where the region begins and ends is a guess, which is only tested.
- A command prints its result only after it has worked all of it out without being refused. If it
  then exits with 0, it has printed exactly that result.

**Checked on every translation.** The program's text is read back and run before it's printed. If any
of these fails, the command stops with exit code 101 and prints no program.
- Every cell gets the sheet's value by the sheet's formula, and none is used before it's set.
- Only true copies share a loop's formula, and each region's exceptions are listed.
- Whatever regions were found, two copies side by side aren't both left out of the loops. Nor is a
  single odd cell between two copies, unless its row has only blanks and text, or one of those
  copies is itself an exception or belongs to a loop that crosses. Longer gaps, and a loop's ends,
  aren't checked in this way.
- Each exception's comment names its cell, and has the figures that the printed program gives, to the
  places that were asked for. "The loop would give" is the loop's formula in that one cell, with all
  other cells as they are now, so it includes the effect of any earlier exception.

The check reads, calculates and prints values with the same code as the translation, so it can't
find a mistake in that code.

**Only tested.** These have been tried on examples, many of them drawn at random, but aren't proved.
- Random sheets are compared with a small spreadsheet in src/model.tests, which shares no code with the
  program. That tests the reading of formulas (precedence, `$` and ranges), the minus sign, `IFERROR`
  and the other functions, blanks, text, errors, circular references and the printing of values. It
  follows the same notes as the program, and nothing has been compared with a real spreadsheet.
- Fractional powers are worked out by logarithms. They're compared with that small spreadsheet, which
  takes repeated square roots.
- Random tables, going down and across, test where regions begin and end. Their cells are typed over,
  cleared, turned to text, changed, stripped of a `$` or dragged over. Just those cells have to be
  listed, with the figures that the small spreadsheet gives when the formula is put back. The tables
  include nearly square blocks, blank inputs and rows of results.
- To test where a program's statements end, each kind is broken off at the places where it's unfinished.
- Other tests cover reading the CSV file into cells, refusing an export with semicolons or tabs, the
  names, the warnings, the other comments and the words of a refusal.

## Sheets
A sheet is a UTF-8 CSV file whose first cell is A1. Export it with formulas showing, and without
number formats. As in any CSV, a cell that has a comma needs quotes: `"=ROUND(B7,2)"`.

Semicolons and tabs don't separate cells. A sheet is refused if a cell has `=` straight after one of
them, unless the cell begins with `'`, or that's in a formula's quoted text. Such an export with no
formulas is still read as text, and this rule can't see a formula in the first column.

A cell of nothing but spaces or tabs is blank. Spaces around a number, an error or a formula are
ignored, so ` =1+1` is a formula. Text keeps its spaces, and a leading `'` has to come before any. A
space inside a number, as in `42 000`, or a no-break space beside it, makes it text.

| | |
|-|-|
| Numbers | `42000`, `-0.5`, `3%`, `1E-5`, `TRUE` (1), `FALSE` (0). They have eighteen decimal places, and a size below 10,000,000,000,000. |
| Text | Anything else that doesn't start with `=`, or anything after a leading `'`. In a formula, `"Retired"`. |
| References | `B7`, `$B$2`, `B$2`, `$B7` |
| Operators | `+ - * / ^`, and `= <> < <= > >=` |
| Functions | `IF NOT ABS ROUND ROUNDDOWN ROUNDUP`, and `SUM AVERAGE MIN MAX AND OR`, which also take ranges such as `D7:D46` |
| [Lookups](#lookups) | `VLOOKUP HLOOKUP MATCH INDEX`, and `IFERROR` |
| Errors | `#DIV/0! #VALUE! #NUM! #REF! #N/A` are values, and pass from cell to cell. |

**Export dates as plain numbers.** A date such as `15/03/1999` is text, so it comes after
`06/04/2006`, and `MIN` leaves it out. The program begins with a warning for each cell that shows text
with a digit, typed or worked out, if it's a side of `<`, `<=`, `>` or `>=`, or an argument of `SUM`,
`AVERAGE`, `MIN` or `MAX`, alone or in a range. There's none for a date that's quoted in the formula,
or that `IF` or a lookup passes on inside it.

This is still fixed point. Each operation is rounded once, with a half going away from zero, so
`1/3*3` is 0.999999999999999999, just under 1, and `ROUNDDOWN(1/3*3,0)` is 0.

An exponent may be fractional, as in `1.05^(1/12)`. That gives the true power of the two stored
numbers, rounded once, so `1.21^0.5` is 1.1 but `8^(1/3)` is 1.999999999999999999. One that's within
1E-30 of halfway may be rounded either way. With a fractional exponent, a negative base gives `#NUM!`.

## Pounds and pence
Figures are printed to as many as eighteen decimal places, with no trailing zeros. To shorten them,
write `--places N` after any of the commands, where N is a whole number from 0 to 18:

    $ echo '2027,=100/3,=100/3,=100/3,=SUM(B1:D1)' | out/unsheet values --places 2 -
    2027,33.33,33.33,33.33,100

The sheet is still worked out to eighteen places, so **a printed total may be a penny away from the
sum of its printed parts,** as it is here, or more if there are many parts.

`values` and `run` round each number once, with a half going away from zero. That includes rates, so
3.5% is printed as 0.04 at two places. Trailing zeros are dropped, nothing is printed as `-0`, and a
number may round up to 10000000000000. Text and errors are printed as they are.

`translate` shortens the figures in its comments, and says "the same" only if the full figures are
equal, so a comment may show one shortened figure twice. Numbers that were typed into cells and
formulas stay in full, so that the program still gives exactly the sheet's values:

    except pot[5] = 1100.0049  // B5: typed in; the loop would give 1072.83

## Lookups
This sheet finds each member's contribution rate in a table of age bands:

    Age,Rate,,Age from,Band rate
    28,"=VLOOKUP(A2,$D$2:$E$4,2)",,18,5%
    30,"=VLOOKUP(A3,$D$2:$E$4,2)",,30,7%
    52,"=VLOOKUP(A4,$D$2:$E$4,2)",,40,9%

Each age takes the last band that it has reached, so the rates are 5%, 7% and 9%. The program names
the table's corners by their columns, or by their rows for `HLOOKUP` or a table of one row:

    loop rate: row 2 to 4
      rate[row] = vlookup(age[row], age_from[2]:band_rate[4], 2)
    end

| | |
|-|-|
| `VLOOKUP(key, table, n, banded)` | searches the first column, and fetches from the nth. The search is exact if `banded` is 0, and banded if it's another number or is omitted. `HLOOKUP` swaps rows and columns. |
| `MATCH(key, table, type)` | gives the position, from 1. Type 0 is exact, positive or omitted is banded, and negative is banded in falling order. A table that isn't one row or column gives `#N/A`. |
| `INDEX(table, row, column)` | fetches a cell. One position is enough for a single row or column, but gives `#REF!` for any other table. |
| `IFERROR(x, otherwise)` | gives `x`, unless that's an error. |

- A number matches only numbers, and text only text, ignoring case. Other entries and blanks are
  passed over, but keep their positions. A blank key is 0. Finding nothing gives `#N/A`.
- An exact search takes the first equal entry, and passes over errors.
- A banded search takes the last entry that's at most the key (at least, if falling), and allows
  ties. If the searched line has an error, it gives the first one.
- Positions drop fractions. Below 1 they give `#VALUE!`, and beyond the table `#REF!`. Errors in the
  other arguments come first, then bad positions, then the search.
- A fetched blank is 0, and equals `""`. Other errors in the table count only if they're fetched, but
  all of it counts as read, for ordering and circular references.

The program begins with a warning for each failed search that its cell shows, each cell where
`IFERROR` hides an error, and each loop whose table slides along with it, as when a `$` is forgotten.

## Programs
A program runs from top to bottom, and sets each cell once. You can change it and run it again. Its
formulas are a sheet's, with names for references, and `//` starts a comment. A heading of two rows,
such as "Salary" over "GBP", takes its name from the lower one. `index`, `match`, `vlookup`,
`hlookup` and `iferror` may be names too, and are functions only before a parenthesis.

| | |
|-|-|
| `column salary @ B`, `row total @ 47` | names a column or a row, for `salary[7]` or `total[D]` |
| `rate @ B2 = 0.03`, `B2 = 0.03` | sets a cell, with or without naming it |
| `data A1:A3 = 1, 2, 3` | sets neighboring cells |
| `loop name: row 8 to 46` … `end` | runs its lines for each row. `row 46 to 8` goes up, and `col B to F` goes across. |
| `salary[row] = … for 9 to 46` | a line of a loop. With `for`, it runs on only those turns. |
| `except salary[19] = …` | replaces the line above for one cell, which may be set to `blank` |

Outside quoted text, a statement carries on only on lines that are indented further than its first.
So does each line of a loop. One that's unfinished is refused, with the line where it stops. Keep
statements level with each other: `B1 = 5`, indented under `A1 =`, carries it on as a comparison.

## Limits

### Edits that aren't listed
A sheet doesn't record how far a formula was filled, so where a loop begins and ends is a guess.
A cell that's left out of a loop keeps its contents, as a statement of its own, but it has no
`except` line and no comment. **A cleared cell that's left out leaves no trace at all.** So compare
each loop's first and last rows with the table's, and look at any column that has two loops.

These aren't listed at the start or the end of a loop. For a loop that goes across, swap "row" and
"column".
- A change to a starting value or a total, or an edit that looks like one: a formula that reads both
  ends of the loop, or a blank or a stray number in a row that begins with a label such as "Total".
- Any edit in a last row that begins with text, if the row above doesn't, and no copied formula carries
  on down into it. That's taken for a row of results, such as `Pension,=C5/20`. Here a row begins at its
  first filled cell, so an empty margin makes no difference.
- A run of edits that's as long as the copies that remain.
- Two or more cleared cells together. Likewise two or more texts, unless the column beside them is
  filled that far with one formula. After a single cleared cell, or a number with a blank input, any
  edit that's farther out.
- A cleared cell or text beside a starting value, or where nothing shows that the table goes on. Years
  that are typed as text don't show that. If the loop reads its own row, it takes a filled formula
  beside the cell, or an input that's filled in both that row and the loop's nearest. For a sum along
  the row, only the formula will do.
- A cleared cell, text, or a number with a blank input, at the top of a column or under an empty cell,
  as when an empty row follows the headings. A number in place of a sum along the row is still listed,
  if there's a figure to add.
- Another formula, or two or more numbers, where the loop's inputs are blank. Any edit where they're
  headings, or text that the loop doesn't usually read.
- Any edit where a range that moves with the loop, such as a sliding table, would end in an empty row.

These split a loop in two, and aren't listed.
- A row that's left with only blanks and text, if the loop reads its own row or only fixed cells, or
  if another kind of edit is next to it. That looks like the start of a second table.
- Three or more copies of another formula, if they outnumber the loop's copies on one side. A
  comment says where the formula changes, if the two loops meet. If just one of the old copies is
  left on that side, it's listed as the exception, though it's the one that wasn't edited.
- Two like edits together, if the loop's formula has more copies along a row elsewhere. Comments say
  where the formula changes.
- A formula that's dragged across more cells than the loop has copies. It gets a loop of its own.
- So many edits that the copies are scattered among them. A single copy makes no loop.

A block of one formula goes across, with a loop for each row, if it's wider than it's tall. Otherwise
it goes down, with a loop for each column. Its shape chooses, whichever way its values run, and the
formula's other blocks are measured with it. **If it goes across, an edit to a whole row of it isn't
listed,** and a value that runs down isn't called running. That, and these two rules, also hold with
rows and columns swapped.
- Rows of typed numbers or text inside a block count towards its height, but its first and last rows
  don't once they're edited. Rows that are cleared or have another formula count only if its values run
  down and not across. None count if they alternate with three or more rows of copies, no two together,
  and any of those rows begins with text.
- A block of three or more rows also goes down if it's straight above or below a taller one that goes
  down, in just the same columns. If it's left going across, no comment says that the formula changes.

If one neighbor would send a block down and another would send it across, it goes down.

**Rows of inputs between rows that share a formula can turn a table of only a few years sideways, and
so hide a real edit.** They look just like rows that were typed over. Here are two members' pay and pots
over four years:

    Ann pay,100,110,120,130
    Ann pot,1000,=B2+C1,=C2+D1,999
    Bob pay,200,210,220,230
    Bob pot,2000,=B4+C3,=C4+D3,=D4+E3

The pots run across, but the loops go down. Bob's pay in C3 and D3 is listed as edited, and the 999
that was typed over Ann's last pot isn't. Every value is still right.

The guess can also err the other way, and list these though nobody edited them.
- Data, or a typed total with no label. That includes inputs between rows that share a formula.
- A result straight under a loop whose last row begins with text too, or beside a formula that carries on.
- Headings that are numbers, such as years, and the starting values next to them or under a rate.
- The label of a row of totals, if the two cells above its start are copies of each other.
- The gap, heading and starting value between two tables that share a formula, if a list of figures
  runs past at the side.

### Other limits
**Lookups**
- A table has to be a range such as `$D$2:$E$4`. There are no wildcards, whole-column ranges such as
  `D:E`, or references to other sheets.
- Bands that are out of order anywhere give `#N/A`, where a spreadsheet may give a figure.

**Slow sheets**
- A long range in every row, such as `SUM(B$2:B9)`, takes four times as long for twice the rows: a
  moment for 480 months, but about 15 seconds and up to 1 GB for 14,600 days. If interest on that sum
  is paid into it now and then, `translate` takes minutes: two if it's yearly, and over six if monthly.
- A balance of 14,600 rows, with a rate typed into each row's formula, takes over two minutes to translate.
- Ten thousand lookups in a table of 100 rows take under a second, but time and memory grow with the
  size of the table. 20,000 lookups in a table of 20,000 rows take nearly 8 GB, and a minute for
  `values` or over four for `translate`.

**Names and warnings**
- A name can come from the wrong label. A salary beside "J Smith" is `j_smith`, a row that begins
  `Salary,GBP` is `gbp`, a label after its figure names the next one, and a column that's headed by a
  number takes its name from a table higher up.
- There's no warning for a `$` that's forgotten at just one corner of a table, as in `D2:D$5`, or for a
  formula in braces, such as `{=SUM(A2:A3*2)}`, which is text.

**Programs that you edit.** `run` exits with 0 for each of these slips.
- A cell that the program never sets is blank, as when a loop is cut short.
- In a loop across, `pay[row]` is the column ROW, and `pay[end]` the column END.
- A bare CR doesn't end a comment, so a translation that's saved with those line endings prints nothing.
