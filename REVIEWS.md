# Reviews
Bugs 1, 4, 7 and 8 have since been fixed, as have bug 10's labelled total and the missing warnings for
dates and `GBP 42000`. README.md gives the other findings as limits.

## 2027-01-08, of b3f6960
Tried on the built program:
- 60,000 drawn sheets with every function, at various `--places`, against a spreadsheet written for
  this review in exact fractions. `values` and `translate | run` always agreed with it, with no panic.
- Five kinds of edit in every copied cell of 18 layouts, and 12,000 drawn sets of edits in mid-table.
- 19,000 characters in headings and exceptions, formulas of 4,096 parts, odd CSV and values of N,
  files cut short, a full disk, output piped back in, edited programs, and long and wide sheets.

No sheet got a wrong value. These bugs were seen, worst first. Bugs 1 to 3 break rule 3 of NOTES.md,
since README.md doesn't name them among the edits that aren't listed.

### 1. A number typed over a loop's end isn't listed, if certain inputs are blank

    Year,Paid,Pot
    2027,100,1000
    2028,100,=(C2+B2)*1.05
    2029,100,=(C3+B3)*1.05
    2030,,=(C4+B4)*1.05
    2031,100,9999

The final pot, C6, should be an exception, as NOTES.md says of "one number whose input is blank".
`translate` says "0 exceptions", and prints `data B6:C6 = 100, 9999`. With 0 in B5, it lists C6.

    Year,Employee,Employer,Total
    2027,100,200,=SUM(B2:C2)
    2028,100,200,=SUM(B3:C3)
    2029,100,200,=SUM(B4:C4)
    2030,100,,999

D5 should be listed for the same reason, and is if the formula is `=B2+C2`. Here there are "0
exceptions". Both happen with forty rows too, and the second also in a loop's first row.

### 2. A cleared last cell leaves no trace, though the table goes on at both sides

    Year,Pot,Top-up
    2027,1000
    2028,=B2*1.05+C3
    2029,=B3*1.05+C4,500
    2030,=B4*1.05+C5
    2031,,500

B6 should be listed as left blank. NOTES.md says so "if the table goes on beside it", and both its
year and its input are there. `translate` says "0 exceptions", and does with `n/a` in B6 too. Without
`+C3` and so on in the formulas, it lists B6.

### 3. Two like edits in mid-column aren't listed, if a longer row elsewhere has the column's formula

    Fee,50
    Month,=$B$1,=$B$1,=$B$1,=$B$1,=$B$1,=$B$1,=$B$1,=$B$1,=$B$1,=$B$1,=$B$1,=$B$1

    Year,Fee
    2027,=$B$1
    2028,=$B$1
    2029,=$B$1
    2030,=$B$1
    2031,=$B$1*2
    2032,=$B$1*2
    2033,=$B$1
    2034,=$B$1
    2035,=$B$1
    2036,=$B$1

B9 and B10 should be exceptions, since it takes three copies to split a loop. They are, without row
2's formulas. `translate` says "0 exceptions", and writes the column as three loops, with comments
that the formula changes.

### 4. `run` takes the next statement for a missing value, and prints a wrong pension

    sed 's/^salary\[7\] = 42000/salary[7] =/' examples/pension.loops | tmp/main run -

The unfinished line should be refused. Instead the next one, `opening[7] = 0`, is read as a
comparison. The salary is 1, C7 is never set, and the pension is 18194.52, with exit code 0. Likewise
`data A1:A3 = 1, 2,` above `B1 = 5` sets A3 to 0, and loses B1.

### 5. A running sum with interest credited now and then takes minutes to translate

    awk 'BEGIN { print "Paid in,Interest,Balance"; for (r = 2; r <= 14601; r++)
      print "10," (r % 365 == 1 ? "=C" (r - 1) "*0.004" : "") ",=SUM(A$2:B" r ")" }' > days.csv

README.md gives about 15 seconds for 14,600 days. `values` takes 6 s, and `translate` takes 18 s if
the 40 interest cells are typed numbers. As it stands, `translate` takes 126 s. With interest every
30 days it was stopped after 400 s. For 2,080 weeks with interest in every fourth, it takes 21 s,
where `values` takes 0.1 s.

### 6. The label of a row of totals is listed as a hand edit

    Year,Age,Pay
    2027,30,100
    =A2+1,=B2+1,200
    =A3+1,=B3+1,300
    =A4+1,=B4+1,400
    Average,=AVERAGE(B2:B5),=AVERAGE(C2:C5)

Nothing was edited, and NOTES.md says that text isn't an exception if it's the first cell in its line.
`translate` prints `except row_6[A] = "Average"  // A6: typed in; the loop would give 2028.5`.

### For the owner to decide
These follow the written rules, or look deliberate, but could hurt a user.
- **A salary can be named after the member.** With `Member,Salary,Rate` over `J Smith,42000,5%`, the
  loop reads `pot[row - 1] + j_smith * rate`. Should the heading above win?
- **A `$` forgotten at one corner of a table gets no warning.** `=MATCH(A2,D2:D$5)`, copied down,
  loses a band in each row. Its only comment calls it a running value.
- **A cleared cell in a list of members isn't listed if the rest of its row is text,** such as a name
  and a grade. The loop is split without a comment, and the grades below are named from that row: `b[row]`.
- **Nor is a cleared first or last cell of a sum along each row,** when its inputs are typed numbers.
- **`GBP 42000` gets no warning outside a range.** With that in A2, `IF(A2>50000,1,0)` is 1, and
  `MIN(A2,50000)` is 50000. A formula in braces, `{=SUM(A2:A3*2)}`, is likewise text with no warning.
- **A cell of spaces is blank, and ` =1+1` is a formula,** though README.md's table makes both text.
  So if A1 holds a space, `=A1*2` is 0 and not `#VALUE!`, and `A1=""` is true.

## 2027-01-08, of 93dc33f
The code is the same as above, so bugs 1 to 6 are still open. This review looked elsewhere, and tried:
- Blocks where one formula fills many columns, and headings that are numbers, such as years.
- Four kinds of edit in every copied cell of six tables, each in 15 settings: turned on its side, with
  margins, spacer rows or spacer columns, beside a list, and twice on one sheet.
- 100,000 drawn grids of crossing and overlapping copies. None panicked or hung.
- 20,000 powers, from the smallest answers to the largest. All agreed with 150-digit decimals.
- Names, dates, quoted formulas in tab and semicolon exports, slips in edited programs, long lookup
  tables, and columns with a different formula in each row. Times are for the released program.

No sheet got a wrong value. These bugs were seen, worst first.

### 7. A year typed over across a block isn't listed, and the years that nobody edited are

    Year,Ann,Bob,Cy
    2027,100,200,300
    2028,=B2*1.03,=C2*1.03,=D2*1.03
    2029,=B3*1.03,=C3*1.03,=D3*1.03
    2030,999,999,999
    2031,=B5*1.03,=C5*1.03,=D5*1.03
    2032,=B6*1.03,=C6*1.03,=D6*1.03

B5, C5 and D5 should be the exceptions. The block is taller than it's wide, so by NOTES.md it makes a
region for each column, and whatever lies between copies is an exception. Unedited, it gives three
running values. With the edit, `translate` writes four loops across, with no running value, and
prints the 999s as plain data. Its "4 exceptions" are A3, A4, A6 and A7:

    except row_3[A] = 2028  // A3: typed in; the loop would give 2087.81

With forty years, this happens from 20 columns if one year is typed over, and from 10 if three are.

### 8. A change of rule in a block's last rows gets no exception and no comment

    awk 'BEGIN { print "Year,Ann,Bob,Cy,Di"; print "2027,100,200,300,400"
      for (r = 3; r <= 41; r++) { printf "%d", 2025 + r
        for (c = 66; c <= 69; c++) printf ",=%c%d*%s", c, r - 1, (r < 39 ? 1.03 : 1.3)
        print "" } }' > block.csv

Growth jumps from 3% to 30% for the last three years. NOTES.md and README.md promise a comment where
one loop directly follows another, and with three members each gets one, such as "the formula changes
at B39". With these four there's none. The new formula is in loops named `row_39` to `row_41`, and the
only exceptions are the years in A39 to A41.

### 9. An edit in a loop's first row isn't listed, if there's an empty row under the headings

    Year,Pay,Paid

    2027,100,
    2028,100,=B4*0.08
    2029,100,=B5*0.08
    2030,100,=B6*0.08

C3 should be listed as left blank, since the table goes on beside it. README.md excuses only a cell
"at the very top of a column", and this one is under a heading. `translate` says "0 exceptions", and
C3 leaves no trace. Nor is it listed in `2027,100,n/a` or `2027,,50`. All three are listed if the
headings are in row 2.

### 10. Headings, starting values and a labelled total are listed as hand edits in unedited sheets

    Member,2027,2028,2029
    Ann,30000,=B2*1.03,=C2*1.03
    Bob,35000,=B3*1.03,=C3*1.03
    Cy,40000,=B4*1.03,=C4*1.03

There should be no exceptions. `translate` lists every year that heads a formula, as in
`except column_c[1] = 2028  // C1: typed in; the loop would give 2087.81`.

    Year,3%,5%
    2027,100,100
    2028,=B2*(1+B$1),=C2*(1+C$1)
    2029,=B3*(1+B$1),=C3*(1+C$1)
    2030,=B4*(1+B$1),=C4*(1+C$1)
    Total,418.36,431.01

NOTES.md says that starting values and totals aren't exceptions, and README.md warns only of "data, or
a typed total with no label". `translate` lists B2 and C2 ("the loop would give 0.0309"), and B6 and C6.

### 11. `run` takes `[row]` in a loop across for an empty cell, and prints zeros

    row pay @ 1
    row paid @ 2
    data pay[A]:pay[C] = 100, 200, 300
    loop paid: col A to C
      paid[col] = pay[row] * 0.08
    end

The slip of `row` for `col` should be refused, as the opposite slip is. Instead it's read as the
column ROW, and the payments are `0,0,0`, with exit code 0. `pay[end]` is likewise 0.

### 12. Looking up each member in a list of members takes minutes, and nearly 8 GB

    awk 'BEGIN { print "Id,Pay,,Id,a,b,c,d"; for (r = 2; r <= 20001; r++)
      print r ",\"=VLOOKUP(A" r ",$D$2:$H$20001,5,0)\",," r ",1,2,3,4" }' > members.csv

This sheet of 1.1 MB should take seconds. `values` takes 58 s and 7.7 GB. `translate` takes as much
memory, and was stopped after 240 s. With 5,000 members it takes 6 s and 0.5 GB. README.md says that
the time grows with the table, but gives no hint of this, and says nothing of memory.

### 13. A balance with the rate typed into each row's formula takes minutes to translate

    awk 'BEGIN { print "Opening,Interest,Closing"; print "1000,0,=A2+B2"; for (r = 3; r <= 14601; r++)
      print "=C" (r - 1) ",=A" r "*0.000" (100 + r % 97) ",=A" r "+B" r }' > rates.csv

`values` takes 0.1 s, and `translate` 141 s. Unlike bug 5, this sheet has no range at all.

### For the owner to decide
These follow the written rules, or look deliberate, but could hurt a user.
- **A block's shape chooses its loops' direction, whichever way its values run.** With more members
  down than years across, each year is a loop, and no running value is found. A year that's typed over
  for every member is then plain data, with no exception.
- **Dates are text, and are compared as text with no warning.** With `15/03/1999` in A4 and
  `06/04/2006` in B1, `IF(A4<$B$1,1,0)` is 0, where a spreadsheet gives 1.
- **A name can come from the wrong label.** The row `Salary,GBP,100,=C2*1.03,=D2*1.03` makes a loop
  named `gbp`. In `0.03,Growth,0.05,Return`, the return is named `growth`. A pot under the heading `5%`
  is named `age`, if a table higher up has "Age" in that column.
- **A list at the side joins two tables.** If two tables, one above the other, share a formula, and an
  unrelated list of figures runs past the gap, they make one loop. The gap, the second heading and the
  second starting value are listed as edits.
- **`run` reads a cell that the program never sets as blank.** In examples/pension.loops, ending the
  salary loop at row 36 gives a pension of 24462.23, with no word that ten salaries are missing.
- **`run` prints nothing, with exit code 0, for a program whose lines end in a bare CR,** since its
  first comment never ends. A sheet with such lines is refused.
