# unsheet

Turns a sheet of copied formulas, such as a pension projection, into a short program. Each run of
copies becomes a loop named from its heading, the loops go in dependency order, and each cell that
was edited by hand is kept and listed beside the loop that it interrupts.

    stet release -o out/unsheet

    out/unsheet translate examples/pension.csv   # prints the program
    out/unsheet run examples/pension.loops       # runs a program, and prints its values as CSV
    out/unsheet values examples/pension.csv      # calculates the sheet itself, for comparison

Here is part of [that program](examples/pension.loops):

    loop salary: row 8 to 46
      salary[row] = round(salary[row - 1] * (1 + salary_growth), 2)  // running value
        except salary[19] = 61000  // B19: typed in; the loop would give 59881.95
    end

A file named `-` is standard input. The exit code is 1 if the input is refused, 2 for a wrong
command line or an unreadable file, and 3 if output was lost.

## Sheets
A sheet is a UTF-8 CSV file whose first cell is A1. Export it with formulas showing, and without
number formats. As in any CSV, a cell that has a comma needs quotes: `"=ROUND(B7,2)"`.

| | |
|-|-|
| Numbers | `42000`, `-0.5`, `3%`, `1E-5`, `TRUE` (1), `FALSE` (0). They have six decimal places, and reach about 9.2 trillion. |
| Text | Anything else that doesn't start with `=`, or anything after a leading `'`. In a formula, `"Retired"`. |
| References | `B7`, `$B$2`, `B$2`, `$B7` |
| Operators | `+ - * /`, `^` with a whole exponent, and `= <> < <= > >=` |
| Functions | `IF NOT ABS ROUND ROUNDDOWN ROUNDUP`, and `SUM AVERAGE MIN MAX AND OR`, which also take ranges such as `D7:D46` |
| Errors | `#DIV/0! #VALUE! #NUM! #REF! #N/A` are values, and pass from cell to cell. |

## Programs
A program runs from top to bottom, and sets each cell once. You can change it and run it again. Its
formulas are a sheet's, with names for references, and `//` starts a comment.

| | |
|-|-|
| `column salary @ B`, `row total @ 47` | names a column or a row, for `salary[7]` or `total[D]` |
| `rate @ B2 = 0.03`, `B2 = 0.03` | sets a cell, with or without naming it |
| `data A1:A3 = 1, 2, 3` | sets neighboring cells |
| `loop name: row 8 to 46` … `end` | runs its lines for each row. `row 46 to 8` goes up, and `col B to F` goes across. |
| `salary[row] = … for 9 to 46` | a line of a loop. With `for`, it runs on only those turns. |
| `except salary[19] = …` | replaces the line above for one cell, which may be set to `blank` |

## How far to trust it
**Proved**
- A region's exceptions are exactly its cells that aren't copies of its formula, and each keeps its
  own contents.
- When a reference is copied, a fixed row or column stays put, and a relative one moves with it.
- Adding or subtracting two numbers is exact, and their product is within half a millionth. These
  give no answer only when it's too large.
- A command prints its result only after it has worked all of it out without being refused.

**Checked on every translation.** The program's text is read back and run before it's printed. Every
cell must get the sheet's value by the sheet's formula, no cell may be used before it's set, only
true copies may share a loop's formula, and each region's exceptions must be listed. If not, the
command stops with exit code 101 and prints no program.

**Only tested:** reading formulas; what each operator and function does with a cell's value,
including division, powers and rounding; the names and comments; and where regions begin and end,
which is a guess (see NOTES.md). The sheet and the program share one evaluator, so the check above
can't find a mistake in that.
