# Reviews

## 2027-01-08, of b3f6960
Tried on the built program:
- 60,000 drawn sheets with every function, at various `--places`, against a spreadsheet written for
  this review in exact fractions. `values` and `translate | run` always agreed with it, with no panic.
- Five kinds of edit in every copied cell of 18 layouts, and 12,000 drawn sets of edits in mid-table.
- 19,000 characters in headings and exceptions, formulas of 4,096 parts, odd CSV and values of N,
  files cut short, a full disk, output piped back in, edited programs, and long and wide sheets.

No sheet got a wrong value. These bugs were seen, worst first. Bugs 1 to 3 break rule 3 of NOTES.md,
since README.md doesn't name them among the edits that aren't listed.

### 1. A number typed over a loop's end isn't listed, if certain inputs are blank

    Year,Paid,Pot
    2027,100,1000
    2028,100,=(C2+B2)*1.05
    2029,100,=(C3+B3)*1.05
    2030,,=(C4+B4)*1.05
    2031,100,9999

The final pot, C6, should be an exception, as NOTES.md says of "one number whose input is blank".
`translate` says "0 exceptions", and prints `data B6:C6 = 100, 9999`. With 0 in B5, it lists C6.

    Year,Employee,Employer,Total
    2027,100,200,=SUM(B2:C2)
    2028,100,200,=SUM(B3:C3)
    2029,100,200,=SUM(B4:C4)
    2030,100,,999

D5 should be listed for the same reason, and is if the formula is `=B2+C2`. Here there are "0
exceptions". Both happen with forty rows too, and the second also in a loop's first row.

### 2. A cleared last cell leaves no trace, though the table goes on at both sides

    Year,Pot,Top-up
    2027,1000
    2028,=B2*1.05+C3
    2029,=B3*1.05+C4,500
    2030,=B4*1.05+C5
    2031,,500

B6 should be listed as left blank. NOTES.md says so "if the table goes on beside it", and both its
year and its input are there. `translate` says "0 exceptions", and does with `n/a` in B6 too. Without
`+C3` and so on in the formulas, it lists B6.

### 3. Two like edits in mid-column aren't listed, if a longer row elsewhere has the column's formula

    Fee,50
    Month,=$B$1,=$B$1,=$B$1,=$B$1,=$B$1,=$B$1,=$B$1,=$B$1,=$B$1,=$B$1,=$B$1,=$B$1

    Year,Fee
    2027,=$B$1
    2028,=$B$1
    2029,=$B$1
    2030,=$B$1
    2031,=$B$1*2
    2032,=$B$1*2
    2033,=$B$1
    2034,=$B$1
    2035,=$B$1
    2036,=$B$1

B9 and B10 should be exceptions, since it takes three copies to split a loop. They are, without row
2's formulas. `translate` says "0 exceptions", and writes the column as three loops, with comments
that the formula changes.

### 4. `run` takes the next statement for a missing value, and prints a wrong pension

    sed 's/^salary\[7\] = 42000/salary[7] =/' examples/pension.loops | tmp/main run -

The unfinished line should be refused. Instead the next one, `opening[7] = 0`, is read as a
comparison. The salary is 1, C7 is never set, and the pension is 18194.52, with exit code 0. Likewise
`data A1:A3 = 1, 2,` above `B1 = 5` sets A3 to 0, and loses B1.

### 5. A running sum with interest credited now and then takes minutes to translate

    awk 'BEGIN { print "Paid in,Interest,Balance"; for (r = 2; r <= 14601; r++)
      print "10," (r % 365 == 1 ? "=C" (r - 1) "*0.004" : "") ",=SUM(A$2:B" r ")" }' > days.csv

README.md gives about 15 seconds for 14,600 days. `values` takes 6 s, and `translate` takes 18 s if
the 40 interest cells are typed numbers. As it stands, `translate` takes 126 s. With interest every
30 days it was stopped after 400 s. For 2,080 weeks with interest in every fourth, it takes 21 s,
where `values` takes 0.1 s.

### 6. The label of a row of totals is listed as a hand edit

    Year,Age,Pay
    2027,30,100
    =A2+1,=B2+1,200
    =A3+1,=B3+1,300
    =A4+1,=B4+1,400
    Average,=AVERAGE(B2:B5),=AVERAGE(C2:C5)

Nothing was edited, and NOTES.md says that text isn't an exception if it's the first cell in its line.
`translate` prints `except row_6[A] = "Average"  // A6: typed in; the loop would give 2028.5`.

### For the owner to decide
These follow the written rules, or look deliberate, but could hurt a user.
- **A salary can be named after the member.** With `Member,Salary,Rate` over `J Smith,42000,5%`, the
  loop reads `pot[row - 1] + j_smith * rate`. Should the heading above win?
- **A `$` forgotten at one corner of a table gets no warning.** `=MATCH(A2,D2:D$5)`, copied down,
  loses a band in each row. Its only comment calls it a running value.
- **A cleared cell in a list of members isn't listed if the rest of its row is text,** such as a name
  and a grade. The loop is split without a comment, and the grades below are named from that row: `b[row]`.
- **Nor is a cleared first or last cell of a sum along each row,** when its inputs are typed numbers.
- **`GBP 42000` gets no warning outside a range.** With that in A2, `IF(A2>50000,1,0)` is 1, and
  `MIN(A2,50000)` is 50000. A formula in braces, `{=SUM(A2:A3*2)}`, is likewise text with no warning.
- **A cell of spaces is blank, and ` =1+1` is a formula,** though README.md's table makes both text.
  So if A1 holds a space, `=A1*2` is 0 and not `#VALUE!`, and `A1=""` is true.
