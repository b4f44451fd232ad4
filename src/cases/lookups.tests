// What lookups give, which are refused, and how they're translated.
import server/scenarios { CommandResult, run_command }
import ../main { expect_translation, expect_values, with_tool }

test "a banded search takes the last band that the key has reached" with scenarios {
  typed = """
    Age from,Rate,Muddled,Broken,Falling
    18,5%,18,18,55
    30,7%,45,=1/0,45
    30,8%,30,45,30

    55,12%,55,55,18
    Bands,"=VLOOKUP(17,A1:B6,2)","=VLOOKUP(18,A1:B6,2)","=VLOOKUP(29.99,A1:B6,2,TRUE)","=VLOOKUP(30,A1:B6,2)","=VLOOKUP(99,A1:E6,2.9)"
    Positions,"=MATCH(54,A1:A6)","=MATCH(31,E1:E6,-1)","=MATCH(56,E1:E6,-1)","=MATCH(30,A1:B6)"
    Bad tables,"=MATCH(20,C1:C6)","=MATCH(30,C1:C6,0)","=MATCH(50,D1:D6)","=MATCH(45,D1:D6,0)"
    Bad columns,"=VLOOKUP(17,A1:B6,3)","=VLOOKUP(30,A1:B6,0)","=VLOOKUP(1/0,A1:B6,3)"
    """
  shown = """
    Age from,Rate,Muddled,Broken,Falling
    18,0.05,18,18,55
    30,0.07,45,#DIV/0!,45
    30,0.08,30,45,30

    55,0.12,55,55,18
    Bands,#N/A,0.05,0.05,0.08,0.12
    Positions,4,3,#N/A,#N/A
    Bad tables,#N/A,4,#DIV/0!,4
    Bad columns,#REF!,#VALUE!,#DIV/0!

    """
  expect_values(typed, shown)
}

test "an exact search takes the first equal entry, and IFERROR catches a failure" with scenarios {
  typed = """
    Staff,5%
    Manager,8%
    MANAGER,9%
    '7,1%
    Casual
    Director,=1/0
    0,none
    Found,"=VLOOKUP(""manager"",A1:B7,2,FALSE)","=VLOOKUP(""7"",A1:B7,2,0)","=VLOOKUP(""Casual"",A1:B7,2,0)","=VLOOKUP(""Casual"",A1:B7,2,0)=""""","=VLOOKUP(Z1,A1:B7,2,0)"
    Errors,"=VLOOKUP(7,A1:B7,2,0)","=VLOOKUP(""Man*"",A1:B7,2,0)","=VLOOKUP(""Director"",A1:B7,2,0)"
    Caught,"=IFERROR(B9,""no rate"")","=IFERROR(B8,1/0)","=IFERROR(A1*2,B9)"
    """
  shown = """
    Staff,0.05
    Manager,0.08
    MANAGER,0.09
    7,0.01
    Casual
    Director,#DIV/0!
    0,none
    Found,0.08,0.01,0,1,none
    Errors,#N/A,#N/A,#DIV/0!
    Caught,no rate,0.08,#N/A

    """
  expect_values(typed, shown)
}

test "INDEX and MATCH find a factor by its row and its column" with scenarios {
  typed = """
    Age,Single,Joint
    55,24.5,27.1
    60,21.8,24.6
    65,18.9,21.7
    Pension,"=ROUND(250000/INDEX(B2:C4,MATCH(62,A2:A4),MATCH(""joint"",B1:C1,0)),2)","=HLOOKUP(""Single"",B1:C4,4,FALSE)"
    One position,"=INDEX(A2:A4,3)","=INDEX(A1:C1,3)","=INDEX(B2:C4,2)"
    Edges,"=INDEX(B2:C4,3.9,2)","=INDEX(B2:C4,4,1)","=INDEX(B2:C4,0,1)","=INDEX(A2:A4,""x"")"
    """
  shown = """
    Age,Single,Joint
    55,24.5,27.1
    60,21.8,24.6
    65,18.9,21.7
    Pension,10162.6,18.9
    One position,65,Joint,#REF!
    Edges,21.7,#REF!,#VALUE!,#VALUE!

    """
  expect_values(typed, shown)
}

test "a table that isn't a range is refused, even inside IFERROR" with scenarios {
  reason = "the table of VLOOKUP must be a range, such as D2:E5"
  with_tool(() => {
    expect run_command("translate -", input: "18,5%\nRate,\"=IFERROR(VLOOKUP(20,A1,1),0)\"\n")
      == CommandResult { exit_code: 1, stderr: "unsheet: B2: {reason}\n" }
  })
}

test "a lookup in its own table is circular, even if it fetches another cell" with scenarios {
  with_tool(() => {
    expect run_command("translate -", input: "18,5%\n30,\"=VLOOKUP(20,A1:B2,2)\"\n")
      == CommandResult { exit_code: 1, stderr: "unsheet: circular reference: B2 -> B2\n" }
  })
}

test "copied lookups make a loop, which comes after all of its table" with scenarios {
  typed = """
    Age,Rate,,Age from,Band rate
    28,"=VLOOKUP(A2,$D$2:$E$5,2)",,18,5%
    =A2+5,"=VLOOKUP(A3,$D$2:$E$5,2)",,30,=E2+2%
    =A3+5,10%,,40,=E3+2%
    =A4+5,"=VLOOKUP(A5,$D$2:$E$5,2)",,50,=E4+2%
    =A5+5,"=VLOOKUP(A6,$D$2:$E$5,2)"
    =A6+5,"=VLOOKUP(A7,$D$2:$E$4,2)"
    =A7+5,"=VLOOKUP(A8,$D$2:$E$5,2)"
    =A8+5,"=VLOOKUP(A9,$D$2:$E$5,2)"
    """
  listing = """
    // 17 formulas, 3 copied regions, 2 exceptions

    column age @ A
    column rate @ B
    column age_from @ D
    column band_rate @ E

    data A1:B1 = "Age", "Rate"
    data D1:E1 = "Age from", "Band rate"

    age[2] = 28
    data age_from[2]:age_from[5] = 18, 30, 40, 50
    band_rate[2] = 0.05

    loop band_rate: row 3 to 5
      band_rate[row] = band_rate[row - 1] + 0.02  // running value
    end

    loop age: row 3 to 9
      age[row] = age[row - 1] + 5  // running value
    end

    loop rate: row 2 to 9
      rate[row] = vlookup(age[row], age_from[2]:band_rate[5], 2)
        except rate[4] = 0.1  // B4: typed in; the loop would give 0.07
        except rate[7] = vlookup(age[7], age_from[2]:band_rate[4], 2)  // B7: another formula, giving 0.09; the loop would give 0.11
    end

    """
  expect_translation(typed, listing)
}

test "Index and Match still name their columns" with scenarios {
  typed = """
    Index,Pay,Match
    100,99,"=INDEX($A$2:$A$4,MATCH(B2,$A$2:$A$4))"
    =A2*1.03,104,"=INDEX($A$2:$A$4,MATCH(B3,$A$2:$A$4))"
    =A3*1.03,110,"=INDEX($A$2:$A$4,MATCH(B4,$A$2:$A$4))"
    """
  listing = """
    // 5 formulas, 2 copied regions, 0 exceptions

    // Warning: C2 gives #N/A

    column index @ A
    column pay @ B
    column match @ C

    data A1:C1 = "Index", "Pay", "Match"

    index[2] = 100
    data pay[2]:pay[4] = 99, 104, 110

    loop index: row 3 to 4
      index[row] = index[row - 1] * 1.03  // running value
    end

    loop match: row 2 to 4
      match[row] = index(index[2]:index[4], match(pay[row], index[2]:index[4]))
    end

    """
  expect_translation(typed, listing)
}
