// A program as the steps that it takes, and how to run them. It knows nothing of the sheet.
import ./evaluate { Values }
import ./formula { Formula }
import ./grid { Address, Axis }
import ./sheet { Refusal }

// The formulas of loops are numbered in the order that they're written.
pub type Origin = alone | loop_formula(Int, Axis) | exception

pub data Assignment { cell: Address, written: Formula, origin: Origin = :alone }

// An `except` line, with the loop's formula that it replaces and the comment that follows it.
pub data Exception { cell: Address, written: Formula, replaced: Formula, comment: Text }

// The assignments are in the order that they run, with the loops unrolled.
pub data Listing { assignments: List<Assignment>, exceptions: List<Exception> }

// A cell that the program never sets is blank. One that it sets later mustn't be used yet.
pub fn run(assignments: [Assignment]) -> Values {
  var is_set = Map<Address, Bool>(), values = Values()
  for step in assignments {
    if is_set.has(step.cell) { fail Refusal { message: "{step.cell} is set twice" } }
    is_set[step.cell] = step.written is :literal(:blank)
  }

  for step in assignments {
    if step.written is :literal(:blank) { continue }
    for area in step.written.areas(step.cell) {
      if area.filled(is_set).first_where(cell => is_set.get(cell) == false) is some(early) {
        fail Refusal { message: "{step.cell} uses {early} before it's set" }
      }
    }

    values[step.cell] = evaluate.value_of(step.written, step.cell, values)
    is_set[step.cell] = true
  }

  values
}
