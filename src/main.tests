// These tests run the real main on a simulated machine.
import server/scenarios { CommandResult, run_command, write_file }

const savings = "Balance\n100\n=A2*1.1\n=A3*1.1\n150\n=A5*1.1\n"
const savings_values = "Balance\n100\n110\n121\n150\n165\n"

fn with_tool(scene: fn()) {
  scenarios.run(main, autostart: false, files: [("savings.csv", savings)], scene)
}

// These three start a machine of their own, so they aren't called inside `with_tool`.
fn expect_output(command: Str, input: Str, stdout: Str) {
  with_tool(() => {
    expect run_command(command, input: input) == CommandResult { stdout }
  })
}

fn expect_translation(typed: Str, listing: Str) { expect_output("translate -", typed, listing) }

// The sheet and its program both have to give these values.
fn expect_values(typed: Str, shown: Str) {
  with_tool(() => {
    expect run_command("values -", input: typed) == CommandResult { stdout: shown }
    listing = run_command("translate -", input: typed).stdout
    expect run_command("run -", input: listing) == CommandResult { stdout: shown }
  })
}

test "values calculates a file or standard input" with scenarios {
  with_tool(() => {
    expect run_command("values savings.csv") == CommandResult { stdout: savings_values }
    expect run_command("values -", input: "\u{feff}=1+1") == CommandResult { stdout: "2\n" }
  })
}

test "bad input prints a reason and nothing else" with scenarios {
  with_tool(() => {
    expect run_command("values -", input: "1,=B1")
      == CommandResult { exit_code: 1, stderr: "unsheet: circular reference: B1 -> B1\n" }
    write_file("latin.csv", concat(["Pay\n€1\n", [u8(0xa3)], "2\n3"]))
    expect run_command("values latin.csv")
      == CommandResult { exit_code: 1, stderr: "unsheet: line 3: the input isn't UTF-8\n" }
    expect run_command("values x")
      == CommandResult { exit_code: 2, stderr: "unsheet: \"x\": no such file or folder\n" }
    expect run_command("").exit_code == 2
  })
}

test "run prints a program's values" with scenarios {
  with_tool(() => {
    expect run_command("run -", input: "A1 = 2\nB1 = A1 * 3") == CommandResult { stdout: "2,6\n" }
    expect run_command("run -", input: "A1 = A1")
      == CommandResult { exit_code: 1, stderr: "unsheet: A1 uses A1 before it's set\n" }
  })
}

test "a translated sheet runs to the same values" with scenarios {
  with_tool(() => {
    listing = run_command("translate savings.csv").stdout
    expect listing.contains("except balance[5] = 150")
    expect run_command("run -", input: listing) == CommandResult { stdout: savings_values }
    expect run_command("translate -", input: "{savings}=NOW()")
      == CommandResult { exit_code: 1, stderr: "unsheet: A7: NOW isn't a known cell or function\n" }
  })
}

test "pensions come out right to the penny" with scenarios {
  expect_values(
    """
      Pension,"=ROUND(1/60*30000*20,2)"
      Monthly,=5%/12
      Pot,"=ROUND(100000*(1+B2)^480,2)"
      Death rate,0.0004567,=B4*250000
      """,
    "Pension,10000\nMonthly,0.004166666666666667\nPot,735841.73\nDeath rate,0.0004567,114.175\n",
  )
}

test "numbers have eighteen places, and are below ten trillion" with scenarios {
  largest = "9999999999999.999999999999999999"
  expect_values(
    `Thirds,=1/3*3,=-2/3,"=ROUND(2/3,17)","=ROUNDDOWN(2/3,10)"`,
    "Thirds,0.999999999999999999,-0.666666666666666667,0.66666666666666667,0.6666666666\n",
  )
  expect_values(
    "Smallest,1E-18,=B1/2,=-B1/2,=B1/3",
    "Smallest,0.000000000000000001,0.000000000000000001,-0.000000000000000001,0\n",
  )
  expect_values(
    `Largest,` + largest + `,=B1+1E-18,=-B1-1E-18,=B1*1,=B1/B1,"=ROUND(B1,2)","=AVERAGE(B1,B1)"`,
    "Largest,{largest},#NUM!,#NUM!,{largest},1,#NUM!,{largest}\n",
  )

  misfit = each("0.0000000000000000001", "10000000000000")
  reason = "{misfit} is too large, or has more than eighteen decimal places"
  with_tool(() => {
    expect run_command("values -", input: "Rate,{misfit}\n")
      == CommandResult { exit_code: 1, stderr: "unsheet: B1: {reason}\n" }
    expect run_command("run -", input: "B1 = {misfit}\n")
      == CommandResult { exit_code: 1, stderr: "unsheet: line 1: {reason}\n" }
  })
}

test "a power may have a fractional exponent" with scenarios {
  expect_values(
    """
      Rates,=1.05^(1/12)-1,=1.05^0.5,=1.05^-20.25,=8^(1/3)
      Exact,=1.21^0.5,=4^-1.5,=1^0.3,=0^0.5
      Edges,=(-8)^0.5,=0^-0.5,=1^36600.5,=10^13.5,=0.5^36599.5
      """,
    """
      Rates,0.004074123783648302,1.024695076595959838,0.372320281100647754,1.999999999999999999
      Exact,1.1,0.125,1,0
      Edges,#NUM!,#DIV/0!,#NUM!,#NUM!,0

      """,
  )
}

test "half a year's interest runs down a loop, and its comment shows every digit" with scenarios {
  typed = "Pot\n1000\n=A2*1.05^0.5\n=A3*1.05^0.5\n1100.0000001\n=A5*1.05^0.5\n=A6*1.05^0.5\n"
  listing = """
    // 4 formulas, 1 copied region, 1 exception

    column pot @ A

    A1 = "Pot"

    pot[2] = 1000

    loop pot: row 3 to 7
      pot[row] = pot[row - 1] * 1.05 ^ 0.5  // running value
        except pot[5] = 1100.0000001  // A5: typed in; the loop would give 1075.929830425757829224
    end

    """
  expect_translation(typed, listing)
}

fn separator_refusal(cell: Str) -> CommandResult {
  reason = "= follows a semicolon or a tab, but cells must be separated by commas"
  CommandResult { exit_code: 1, stderr: "unsheet: {cell}: {reason}\n" }
}

test "an export with semicolons or tabs is refused at its first formula" with scenarios {
  command = each("translate -", "values -")
  with_tool(() => {
    expect run_command(command, input: "Year;Pay\n2027;100\n2028;=B2*2\n2029;=B3*2\n")
      == separator_refusal("A3")
    expect run_command(command, input: "Year\tPay\n2027\t100\n=A2+1\t=B2*2\n=A3+1\t=B3*2\n")
      == separator_refusal("A3")
  })
}

test "a semicolon may be in a label, after an apostrophe or in a formula's text" with scenarios {
  expect_values(`Paid; see note,'was;=B2*2,"=IF(1,""a;=b"",0)"`, "Paid; see note,was;=B2*2,a;=b\n")
}

test "a heading of two rows takes its name from the lower one" with scenarios {
  with_tool(() => {
    listing = run_command("translate -", input: "Salary\nGBP\n100\n=A3*2\n=A4*2\n").stdout
    expect listing.contains("column gbp @ A")
  })
}

test "a banded search takes the last band that the key has reached" with scenarios {
  typed = """
    Age from,Rate,Muddled,Broken,Falling
    18,5%,18,18,55
    30,7%,45,=1/0,45
    30,8%,30,45,30

    55,12%,55,55,18
    Bands,"=VLOOKUP(17,A1:B6,2)","=VLOOKUP(18,A1:B6,2)","=VLOOKUP(29.99,A1:B6,2,TRUE)","=VLOOKUP(30,A1:B6,2)","=VLOOKUP(99,A1:E6,2.9)"
    Positions,"=MATCH(54,A1:A6)","=MATCH(31,E1:E6,-1)","=MATCH(56,E1:E6,-1)","=MATCH(30,A1:B6)"
    Bad tables,"=MATCH(20,C1:C6)","=MATCH(30,C1:C6,0)","=MATCH(50,D1:D6)","=MATCH(45,D1:D6,0)"
    Bad columns,"=VLOOKUP(17,A1:B6,3)","=VLOOKUP(30,A1:B6,0)","=VLOOKUP(1/0,A1:B6,3)"
    """
  shown = """
    Age from,Rate,Muddled,Broken,Falling
    18,0.05,18,18,55
    30,0.07,45,#DIV/0!,45
    30,0.08,30,45,30

    55,0.12,55,55,18
    Bands,#N/A,0.05,0.05,0.08,0.12
    Positions,4,3,#N/A,#N/A
    Bad tables,#N/A,4,#DIV/0!,4
    Bad columns,#REF!,#VALUE!,#DIV/0!

    """
  expect_values(typed, shown)
}

test "INDEX and MATCH find a factor by its row and its column" with scenarios {
  typed = """
    Age,Single,Joint
    55,24.5,27.1
    60,21.8,24.6
    65,18.9,21.7
    Pension,"=ROUND(250000/INDEX(B2:C4,MATCH(62,A2:A4),MATCH(""joint"",B1:C1,0)),2)","=HLOOKUP(""Single"",B1:C4,4,FALSE)"
    One position,"=INDEX(A2:A4,3)","=INDEX(A1:C1,3)","=INDEX(B2:C4,2)"
    Edges,"=INDEX(B2:C4,3.9,2)","=INDEX(B2:C4,4,1)","=INDEX(B2:C4,0,1)","=INDEX(A2:A4,""x"")"
    """
  shown = """
    Age,Single,Joint
    55,24.5,27.1
    60,21.8,24.6
    65,18.9,21.7
    Pension,10162.6,18.9
    One position,65,Joint,#REF!
    Edges,21.7,#REF!,#VALUE!,#VALUE!

    """
  expect_values(typed, shown)
}

test "a lookup in its own table is circular, even if it fetches another cell" with scenarios {
  with_tool(() => {
    expect run_command("translate -", input: "18,5%\n30,\"=VLOOKUP(20,A1:B2,2)\"\n")
      == CommandResult { exit_code: 1, stderr: "unsheet: circular reference: B2 -> B2\n" }
  })
}

test "an exact search takes the first equal entry, and IFERROR catches a failure" with scenarios {
  typed = """
    Staff,5%
    Manager,8%
    MANAGER,9%
    '7,1%
    Casual
    Director,=1/0
    0,none
    Found,"=VLOOKUP(""manager"",A1:B7,2,FALSE)","=VLOOKUP(""7"",A1:B7,2,0)","=VLOOKUP(""Casual"",A1:B7,2,0)","=VLOOKUP(""Casual"",A1:B7,2,0)=""""","=VLOOKUP(Z1,A1:B7,2,0)"
    Errors,"=VLOOKUP(7,A1:B7,2,0)","=VLOOKUP(""Man*"",A1:B7,2,0)","=VLOOKUP(""Director"",A1:B7,2,0)"
    Caught,"=IFERROR(B9,""no rate"")","=IFERROR(B8,1/0)","=IFERROR(A1*2,B9)"
    """
  shown = """
    Staff,0.05
    Manager,0.08
    MANAGER,0.09
    7,0.01
    Casual
    Director,#DIV/0!
    0,none
    Found,0.08,0.01,0,1,none
    Errors,#N/A,#N/A,#DIV/0!
    Caught,no rate,0.08,#N/A

    """
  expect_values(typed, shown)
}

test "a table that isn't a range is refused, even inside IFERROR" with scenarios {
  reason = "the table of VLOOKUP must be a range, such as D2:E5"
  with_tool(() => {
    expect run_command("translate -", input: "18,5%\nRate,\"=IFERROR(VLOOKUP(20,A1,1),0)\"\n")
      == CommandResult { exit_code: 1, stderr: "unsheet: B2: {reason}\n" }
  })
}

test "copied lookups make a loop, which comes after all of its table" with scenarios {
  typed = """
    Age,Rate,,Age from,Band rate
    28,"=VLOOKUP(A2,$D$2:$E$5,2)",,18,5%
    =A2+5,"=VLOOKUP(A3,$D$2:$E$5,2)",,30,=E2+2%
    =A3+5,10%,,40,=E3+2%
    =A4+5,"=VLOOKUP(A5,$D$2:$E$5,2)",,50,=E4+2%
    =A5+5,"=VLOOKUP(A6,$D$2:$E$5,2)"
    =A6+5,"=VLOOKUP(A7,$D$2:$E$4,2)"
    =A7+5,"=VLOOKUP(A8,$D$2:$E$5,2)"
    =A8+5,"=VLOOKUP(A9,$D$2:$E$5,2)"
    """
  listing = """
    // 17 formulas, 3 copied regions, 2 exceptions

    column age @ A
    column rate @ B
    column age_from @ D
    column band_rate @ E

    data A1:B1 = "Age", "Rate"
    data D1:E1 = "Age from", "Band rate"

    age[2] = 28
    data age_from[2]:age_from[5] = 18, 30, 40, 50
    band_rate[2] = 0.05

    loop band_rate: row 3 to 5
      band_rate[row] = band_rate[row - 1] + 0.02  // running value
    end

    loop age: row 3 to 9
      age[row] = age[row - 1] + 5  // running value
    end

    loop rate: row 2 to 9
      rate[row] = vlookup(age[row], age_from[2]:band_rate[5], 2)
        except rate[4] = 0.1  // B4: typed in; the loop would give 0.07
        except rate[7] = vlookup(age[7], age_from[2]:band_rate[4], 2)  // B7: another formula, giving 0.09; the loop would give 0.11
    end

    """
  expect_translation(typed, listing)
}

test "Index and Match still name their columns" with scenarios {
  typed = """
    Index,Pay,Match
    100,99,"=INDEX($A$2:$A$4,MATCH(B2,$A$2:$A$4))"
    =A2*1.03,104,"=INDEX($A$2:$A$4,MATCH(B3,$A$2:$A$4))"
    =A3*1.03,110,"=INDEX($A$2:$A$4,MATCH(B4,$A$2:$A$4))"
    """
  listing = """
    // 5 formulas, 2 copied regions, 0 exceptions

    // Warning: C2 gives #N/A

    column index @ A
    column pay @ B
    column match @ C

    data A1:C1 = "Index", "Pay", "Match"

    index[2] = 100
    data pay[2]:pay[4] = 99, 104, 110

    loop index: row 3 to 4
      index[row] = index[row - 1] * 1.03  // running value
    end

    loop match: row 2 to 4
      match[row] = index(index[2]:index[4], match(pay[row], index[2]:index[4]))
    end

    """
  expect_translation(typed, listing)
}

test "a forgotten $ has a warning, and so does the error that it leads to" with scenarios {
  typed = """
    Member,Payroll line,,Payroll id
    M002,"=IFERROR(MATCH(A2,D2:D4,0),0)",,M001
    M003,"=IFERROR(MATCH(A3,D3:D5,0),0)",,M002
    M001,"=IFERROR(MATCH(A4,D4:D6,0),0)",,M003
    """
  listing = """
    // 3 formulas, 1 copied region, 0 exceptions

    // Warning: B4 hides #N/A with IFERROR
    // Warning: B2:B4 looks up a table that moves as it's copied

    column member @ A
    column payroll_line @ B
    column payroll_id @ D

    data A1:B1 = "Member", "Payroll line"
    D1 = "Payroll id"
    data member[2]:member[4] = "M002", "M003", "M001"
    data payroll_id[2]:payroll_id[4] = "M001", "M002", "M003"

    loop payroll_line: row 2 to 4
      payroll_line[row] = iferror(match(member[row], payroll_id[row]:payroll_id[row + 2], 0), 0)
    end

    """
  expect_translation(typed, listing)
}

test "--places rounds each number, and leaves text and errors as they are" with scenarios {
  typed = """
    Year,2027,=B1+1
    Halves,=2.675*1,=-2.675*1,=1/8,=2.674999999999999999*1
    Zeros,=1050.5*1,=1000.004*1,=-1/300,=0.999*1
    Thirds,=100/3,=100/3,=100/3,=SUM(B4:D4),=B4*3000
    Others,'2.675,=1/0,=9999999999999+0.995
    """
  shown = """
    Year,2027,2028
    Halves,2.68,-2.68,0.13,2.67
    Zeros,1050.5,1000,0,1
    Thirds,33.33,33.33,33.33,100,100000
    Others,2.675,#DIV/0!,10000000000000

    """
  expect_output("values --places 2 -", typed, shown)
}

test "--places goes from whole pounds to every digit" with scenarios {
  (places, typed, shown) = each(
    (0, "=1/2,=-1/2,=0.49*1,=-0.49*1,=2.445*1,=199/2,1200\n", "1,-1,0,0,2,100,1200\n"),
    (18, "Thirds,=2/3,=1/3*3,=1/4\n", "Thirds,0.666666666666666667,0.999999999999999999,0.25\n"),
  )
  expect_output("values --places {places} -", typed, shown)
}

test "run rounds what it prints, and not what it carries forward" with scenarios {
  listing = """
    column pot @ A
    A1 = "Pot"
    pot[2] = 1000
    loop pot: row 3 to 6
      pot[row] = pot[row - 1] * 1.05
    end
    """
  expect_output("run --places 2 -", listing, "Pot\n1000\n1050\n1102.5\n1157.63\n1215.51\n")
}

test "--places may follow the file" with scenarios {
  expect_output("values - --places=3", "=2/3", "0.667\n")
}

test "--places takes a whole number from 0 to 18, after the command" with scenarios {
  command = each("values", "run", "translate")
  with_tool(() => {
    for wrong in ["19", "-1", "2.5", "two", "''", "19 --places 2", "2 --places 3"] {
      outcome = run_command("{command} --places {wrong} -", input: "1\n")
      expect outcome.exit_code == 2 and outcome.stdout == "" and outcome.stderr.contains("--places")
    }

    for misplaced in ["--places 2 {command} -", "{command} --places -", "{command} - --places"] {
      outcome = run_command(misplaced, input: "1\n")
      expect outcome.exit_code == 2 and outcome.stdout == ""
    }
  })
}

test "translate shortens the figures in its comments" with scenarios {
  typed = """
    Pot
    1000
    =A2*1.07
    =A3*1.07
    =A4*1.07
    =A5*1.07-100
    =A6*1.07
    =A7*1.07
    1500
    =A9*1.07
    =A10*1.07
    """
  listing = """
    // 8 formulas, 1 copied region, 2 exceptions

    column pot @ A

    A1 = "Pot"

    pot[2] = 1000

    loop pot: row 3 to 11
      pot[row] = pot[row - 1] * 1.07  // running value
        except pot[6] = pot[5] * 1.07 - 100  // A6: another formula, giving 1210.8; the loop would give 1310.8
        except pot[9] = 1500  // A9: typed in; the loop would give 1483.28
    end

    """
  expect_output("translate --places 2 -", typed, listing)
}

test "figures that only look alike when shortened aren't called the same" with scenarios {
  typed = """
    Pay,Monthly
    30000,=A2/12
    31000,=A3/12
    32000,2666.67
    33000,=A5/12
    36000,3000
    37000,=A7/12
    38000,=A8/12
    """
  listing = """
    // 5 formulas, 1 copied region, 2 exceptions

    column pay @ A
    column monthly @ B

    data A1:B1 = "Pay", "Monthly"

    data pay[2]:pay[8] = 30000, 31000, 32000, 33000, 36000, 37000, 38000

    loop monthly: row 2 to 8
      monthly[row] = pay[row] / 12
        except monthly[4] = 2666.67  // B4: typed in; the loop would give 2666.67
        except monthly[6] = 3000  // B6: typed in; the loop would give the same
    end

    """
  expect_output("translate --places 2 -", typed, listing)
}

test "a shortened program keeps its numbers in full, and so gives the sheet's values"
    with scenarios {
  typed = """
    Rate,3.5%
    Pay,Pot
    10.125,1000.005
    10.375,=B3*(1+$B$1)+A4*0.075
    10.625,1100.0049
    10.875,=B5*(1+$B$1)+A6*0.075
    11.125,=B6*1.0375
    '1.005,=B7*(1+$B$1)+A8*0.075
    """
  with_tool(() => {
    full = run_command("translate -", input: typed).stdout
    listing = run_command("translate --places 2 -", input: typed).stdout
    expect listing
      == full
        .replace("give 1072.8325905", "give 1072.83")
        .replace("giving 1182.04522261875", "giving 1182.05")
        .replace("give 1180.0312958775", "give 1180.03")
    expect run_command("run -", input: listing) == run_command("values -", input: typed)
  })
}

test "--places 18 changes nothing" with scenarios {
  typed = "Pot\n1E-18\n=A2+1/3\n=A3/7\n=A4+1/3\n=A5+1/3\n"
  with_tool(() => {
    listing = run_command("translate -", input: typed).stdout
    (command, input) = each(("translate", typed), ("values", typed), ("run", listing[..]))
    expect run_command("{command} --places 18 -", input: input)
      == run_command("{command} -", input: input)
  })
}

test "a year that's typed over across a block is listed in each column" with scenarios {
  typed = """
    Year,Ann,Bob,Cy
    2027,100,200,300
    2028,=B2*1.03,=C2*1.03,=D2*1.03
    2029,=B3*1.03,=C3*1.03,=D3*1.03
    2030,999,999,999
    2031,=B5*1.03,=C5*1.03,=D5*1.03
    2032,=B6*1.03,=C6*1.03,=D6*1.03
    """
  listing = """
    // 12 formulas, 3 copied regions, 3 exceptions

    column ann @ B
    column bob @ C
    column cy @ D

    data A1:D1 = "Year", "Ann", "Bob", "Cy"

    data A2:A7 = 2027, 2028, 2029, 2030, 2031, 2032
    ann[2] = 100
    bob[2] = 200
    cy[2] = 300

    loop ann: row 3 to 7
      ann[row] = ann[row - 1] * 1.03  // running value
        except ann[5] = 999  // B5: typed in; the loop would give 109.2727
    end

    loop bob: row 3 to 7
      bob[row] = bob[row - 1] * 1.03  // running value
        except bob[5] = 999  // C5: typed in; the loop would give 218.5454
    end

    loop cy: row 3 to 7
      cy[row] = cy[row - 1] * 1.03  // running value
        except cy[5] = 999  // D5: typed in; the loop would give 327.8181
    end

    """
  expect_translation(typed, listing)
}

test "a change of growth in a block's last three years has a comment in each column"
    with scenarios {
  typed = """
    Year,Ann,Bob,Cy,Di
    2027,100,200,300,400
    2028,=B2*1.03,=C2*1.03,=D2*1.03,=E2*1.03
    2029,=B3*1.03,=C3*1.03,=D3*1.03,=E3*1.03
    2030,=B4*1.03,=C4*1.03,=D4*1.03,=E4*1.03
    2031,=B5*1.03,=C5*1.03,=D5*1.03,=E5*1.03
    2032,=B6*1.03,=C6*1.03,=D6*1.03,=E6*1.03
    2033,=B7*1.3,=C7*1.3,=D7*1.3,=E7*1.3
    2034,=B8*1.3,=C8*1.3,=D8*1.3,=E8*1.3
    2035,=B9*1.3,=C9*1.3,=D9*1.3,=E9*1.3
    """
  listing = """
    // 32 formulas, 8 copied regions, 0 exceptions

    column ann @ B
    column bob @ C
    column cy @ D
    column di @ E

    data A1:E1 = "Year", "Ann", "Bob", "Cy", "Di"

    data A2:A10 = 2027, 2028, 2029, 2030, 2031, 2032, 2033, 2034, 2035
    ann[2] = 100
    bob[2] = 200
    cy[2] = 300
    di[2] = 400

    loop ann: row 3 to 7
      ann[row] = ann[row - 1] * 1.03  // running value
    end

    loop bob: row 3 to 7
      bob[row] = bob[row - 1] * 1.03  // running value
    end

    loop cy: row 3 to 7
      cy[row] = cy[row - 1] * 1.03  // running value
    end

    loop di: row 3 to 7
      di[row] = di[row - 1] * 1.03  // running value
    end

    loop ann: row 8 to 10
      // the formula changes at B8: B3:B7 has another
      ann[row] = ann[row - 1] * 1.3  // running value
    end

    loop bob: row 8 to 10
      // the formula changes at C8: C3:C7 has another
      bob[row] = bob[row - 1] * 1.3  // running value
    end

    loop cy: row 8 to 10
      // the formula changes at D8: D3:D7 has another
      cy[row] = cy[row - 1] * 1.3  // running value
    end

    loop di: row 8 to 10
      // the formula changes at E8: E3:E7 has another
      di[row] = di[row - 1] * 1.3  // running value
    end

    """
  expect_translation(typed, listing)
}

test "dates that are compared have warnings, and other dates have none" with scenarios {
  typed = """
    Cut-off,06/04/2006

    Paid,Joined,Protected
    31/01/2027,15/03/1999,"=IF(B4<$B$1,1,0)"
    28/02/2027,1-Mar-10,"=IF(B5<$B$1,1,0)"
    """
  listing = """
    // 2 formulas, 1 copied region, 0 exceptions

    // Warning: B1 holds "06/04/2006", which is text and not a number
    // Warning: B4 holds "15/03/1999", which is text and not a number
    // Warning: B5 holds "1-Mar-10", which is text and not a number

    column joined @ B
    column protected @ C

    data A1:B1 = "Cut-off", "06/04/2006"
    data A3:A5 = "Paid", "31/01/2027", "28/02/2027"
    data B3:C3 = "Joined", "Protected"
    data joined[4]:joined[5] = "15/03/1999", "1-Mar-10"

    loop protected: row 4 to 5
      protected[row] = if(joined[row] < B1, 1, 0)
    end

    """
  expect_translation(typed, listing)
}

const pension_program: [u8] = embed "../examples/pension.loops"

test "an unfinished line is refused, and doesn't swallow the next" with scenarios {
  (input, line): (Text, Int) = each(
    (
      "column salary @ A\ncolumn opening @ B\nsalary[1] =\nopening[1] = 0\nC1 = opening[1] + salary[1] * 0.08\n",
      3,
    ),
    ("data A1:A3 = 1, 2,\nB1 = 5\n", 1),
    (pension_program.utf8_lossy().replace("salary[7] = 42000", "salary[7] ="), 18),
  )
  stderr = "unsheet: line {line}: expected a number, a cell or a function\n"
  with_tool(() => {
    expect run_command("run -", input: input) == CommandResult { exit_code: 1, stderr }
  })
}

test "a typed-over final pot is listed, though the year before has no payment" with scenarios {
  typed = """
    Year,Paid,Pot
    2027,100,1000
    2028,100,=(C2+B2)*1.05
    2029,100,=(C3+B3)*1.05
    2030,,=(C4+B4)*1.05
    2031,100,9999
    """
  listing = """
    // 3 formulas, 1 copied region, 1 exception

    column paid @ B
    column pot @ C

    data A1:C1 = "Year", "Paid", "Pot"

    data A2:A6 = 2027, 2028, 2029, 2030, 2031
    data paid[2]:paid[4] = 100, 100, 100
    pot[2] = 1000
    B6 = 100

    loop pot: row 3 to 6
      pot[row] = (pot[row - 1] + paid[row - 1]) * 1.05  // running value
        except pot[6] = 9999  // C6: typed in; the loop would give 1563.069375
    end

    """
  expect_translation(typed, listing)
}

test "a number typed over the last row's sum is listed, though an end of the sum is blank"
    with scenarios {
  typed = """
    Year,Employee,Employer,Total
    2027,100,200,=SUM(B2:C2)
    2028,100,200,=SUM(B3:C3)
    2029,100,200,=SUM(B4:C4)
    2030,100,,999
    """
  listing = """
    // 3 formulas, 1 copied region, 1 exception

    column employee @ B
    column employer @ C
    column total @ D

    data A1:D1 = "Year", "Employee", "Employer", "Total"

    data A2:A5 = 2027, 2028, 2029, 2030
    data employee[2]:employee[5] = 100, 100, 100, 100
    data employer[2]:employer[4] = 200, 200, 200

    loop total: row 2 to 5
      total[row] = sum(employee[row]:employer[row])
        except total[5] = 999  // D5: typed in; the loop would give 100
    end

    """
  expect_translation(typed, listing)
}

test "a result straight under a table is a statement of its own" with scenarios {
  typed = """
    Year,Age,Pot
    2027,60,1000
    =A2+1,=B2+1,=C2+B3*10
    =A3+1,=B3+1,=C3+B4*10
    =A4+1,=B4+1,=C4+B5*10
    Pension,=C5/20
    """
  listing = """
    // 10 formulas, 3 copied regions, 0 exceptions

    column year @ A
    column age @ B
    column pot @ C

    data A1:C1 = "Year", "Age", "Pot"
    A6 = "Pension"

    year[2] = 2027
    age[2] = 60
    pot[2] = 1000

    loop year: row 3 to 5
      year[row] = year[row - 1] + 1  // running value
    end

    loop age: row 3 to 5
      age[row] = age[row - 1] + 1  // running value
    end

    loop pot: row 3 to 5
      pot[row] = pot[row - 1] + age[row] * 10  // running value
    end

    pension @ B6 = pot[5] / 20

    """
  expect_translation(typed, listing)
}

test "a labeled row's edits are listed if a copied formula carries on into it" with scenarios {
  typed = """
    Year,Age,Pot
    2027,60,1000
    =A2+1,=B2+1,=C2+B3*10
    =A3+1,=B3+1,=C3+B4*10
    =A4+1,=B4+1,=C4+B5*10
    Final,=B5+1,9999
    """
  listing = """
    // 10 formulas, 3 copied regions, 2 exceptions

    column year @ A
    column age @ B
    column pot @ C

    data A1:C1 = "Year", "Age", "Pot"

    year[2] = 2027
    age[2] = 60
    pot[2] = 1000

    loop year: row 3 to 6
      year[row] = year[row - 1] + 1  // running value
        except year[6] = "Final"  // A6: typed in; the loop would give 2031
    end

    loop age: row 3 to 6
      age[row] = age[row - 1] + 1  // running value
    end

    loop pot: row 3 to 6
      pot[row] = pot[row - 1] + age[row] * 10  // running value
        except pot[6] = 9999  // C6: typed in; the loop would give 3500
    end

    """
  expect_translation(typed, listing)
}
