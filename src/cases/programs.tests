// How `run` reads a program, and which it refuses.
import server/scenarios { CommandResult, run_command }
import ../main { expect_output, with_tool }

test "run prints a program's values" with scenarios {
  with_tool(() => {
    expect run_command("run -", input: "A1 = 2\nB1 = A1 * 3") == CommandResult { stdout: "2,6\n" }
    expect run_command("run -", input: "A1 = A1")
      == CommandResult { exit_code: 1, stderr: "unsheet: A1 uses A1 before it's set\n" }
  })
}

test "a statement carries on past comments, empty lines and quoted line breaks" with scenarios {
  listing = """
    column pot @ A
    data B1:C1 = "a // b",  // a note with a " mark

      "two
    end"
    pot[1] = 1000
    loop pot: row 2 to 3
      pot[row] = pot[row - 1]
        * 1.1
        except pot[3] =
          5
    end
    """
  expect_output("run -", listing, "1000,a // b,\"two\nend\"\n1100\n5\n")
}

test "a loop that goes the wrong way is refused" with scenarios {
  listing = """
    column pot @ A
    pot[3] = 1000
    loop pot: row 1 to 2
      pot[row] = pot[row + 1] / 2
    end
    """
  with_tool(() => {
    expect run_command("run -", input: listing)
      == CommandResult { exit_code: 1, stderr: "unsheet: A1 uses A2 before it's set\n" }
  })
}

const pension_program: [u8] = embed "../../examples/pension.loops"

test "an unfinished line is refused, and doesn't swallow the next" with scenarios {
  (input, line): (Text, Int) = each(
    (
      "column salary @ A\ncolumn opening @ B\nsalary[1] =\nopening[1] = 0\nC1 = opening[1] + salary[1] * 0.08\n",
      3,
    ),
    ("data A1:A3 = 1, 2,\nB1 = 5\n", 1),
    (pension_program.utf8_lossy().replace("salary[7] = 42000", "salary[7] ="), 18),
  )
  stderr = "unsheet: line {line}: expected a number, a cell or a function\n"
  with_tool(() => {
    expect run_command("run -", input: input) == CommandResult { exit_code: 1, stderr }
  })
}
