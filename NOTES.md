# Notes

## Open questions
- **How many decimal places does the plan's sheet keep?** SPEC.md says only "fixed-point". We keep
  six, and round each product, quotient and power once, with halves going away from zero.
- **Which language should the program be in?** SPEC.md doesn't say. It's in a small language of our
  own, which the command can also run.

## Rules that must always hold
1. The program gives every cell exactly the value that my sheet gives it.
2. Cells share a loop's formula only if they are copies of each other, `$` for `$`.
3. A cell that somebody edited by hand is never corrected or dropped, even if its value happens to
   fit. It's listed beside the loop that it interrupts.
4. The program never uses a cell before it has worked that cell out.
5. No amount is silently cut short or wrapped around.
6. A sheet that can't be translated is refused, with the cell to look at. I never get half a program.
