// These tests run the real main on a simulated machine. Those here are about reading input, and the
// files in cases/ each take one other subject, with the same helpers.
import server/scenarios { CommandResult, run_command, write_file }

const savings = "Balance\n100\n=A2*1.1\n=A3*1.1\n150\n=A5*1.1\n"
const savings_values = "Balance\n100\n110\n121\n150\n165\n"

pub fn with_tool(scene: fn()) {
  scenarios.run(main, autostart: false, files: [("savings.csv", savings)], scene)
}

// These three start a machine of their own, so they aren't called inside `with_tool`.
pub fn expect_output(command: Str, input: Str, stdout: Str) {
  with_tool(() => {
    expect run_command(command, input: input) == CommandResult { stdout }
  })
}

pub fn expect_translation(typed: Str, listing: Str) { expect_output("translate -", typed, listing) }

// The sheet and its program both have to give these values.
pub fn expect_values(typed: Str, shown: Str) {
  with_tool(() => {
    expect run_command("values -", input: typed) == CommandResult { stdout: shown }
    listing = run_command("translate -", input: typed).stdout
    expect run_command("run -", input: listing) == CommandResult { stdout: shown }
  })
}

test "values calculates a file or standard input" with scenarios {
  with_tool(() => {
    expect run_command("values savings.csv") == CommandResult { stdout: savings_values }
    expect run_command("values -", input: "\u{feff}=1+1") == CommandResult { stdout: "2\n" }
  })
}

test "bad input prints a reason and nothing else" with scenarios {
  with_tool(() => {
    expect run_command("values -", input: "1,=B1")
      == CommandResult { exit_code: 1, stderr: "unsheet: circular reference: B1 -> B1\n" }
    write_file("latin.csv", concat(["Pay\n€1\n", [u8(0xa3)], "2\n3"]))
    expect run_command("values latin.csv")
      == CommandResult { exit_code: 1, stderr: "unsheet: line 3: the input isn't UTF-8\n" }
    expect run_command("values x")
      == CommandResult { exit_code: 2, stderr: "unsheet: \"x\": no such file or folder\n" }
    expect run_command("").exit_code == 2
  })
}

test "a translated sheet runs to the same values" with scenarios {
  with_tool(() => {
    listing = run_command("translate savings.csv").stdout
    expect listing.contains("except balance[5] = 150")
    expect run_command("run -", input: listing) == CommandResult { stdout: savings_values }
    expect run_command("translate -", input: "{savings}=NOW()")
      == CommandResult { exit_code: 1, stderr: "unsheet: A7: NOW isn't a known cell or function\n" }
  })
}

fn separator_refusal(cell: Str) -> CommandResult {
  reason = "= follows a semicolon or a tab, but cells must be separated by commas"
  CommandResult { exit_code: 1, stderr: "unsheet: {cell}: {reason}\n" }
}

test "an export with semicolons or tabs is refused at its first formula" with scenarios {
  command = each("translate -", "values -")
  with_tool(() => {
    expect run_command(command, input: "Year;Pay\n2027;100\n2028;=B2*2\n2029;=B3*2\n")
      == separator_refusal("A3")
    expect run_command(command, input: "Year\tPay\n2027\t100\n=A2+1\t=B2*2\n=A3+1\t=B3*2\n")
      == separator_refusal("A3")
  })
}

test "a semicolon may be in a label, after an apostrophe or in a formula's text" with scenarios {
  expect_values(`Paid; see note,'was;=B2*2,"=IF(1,""a;=b"",0)"`, "Paid; see note,was;=B2*2,a;=b\n")
}
