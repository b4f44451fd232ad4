// The warnings that a program begins with.
import server/scenarios
import ../main { expect_translation }

test "a forgotten $ has a warning, and so does the error that it leads to" with scenarios {
  typed = """
    Member,Payroll line,,Payroll id
    M002,"=IFERROR(MATCH(A2,D2:D4,0),0)",,M001
    M003,"=IFERROR(MATCH(A3,D3:D5,0),0)",,M002
    M001,"=IFERROR(MATCH(A4,D4:D6,0),0)",,M003
    """
  listing = """
    // 3 formulas, 1 copied region, 0 exceptions

    // Warning: B4 hides #N/A with IFERROR
    // Warning: B2:B4 looks up a table that moves as it's copied

    column member @ A
    column payroll_line @ B
    column payroll_id @ D

    data A1:B1 = "Member", "Payroll line"
    D1 = "Payroll id"
    data member[2]:member[4] = "M002", "M003", "M001"
    data payroll_id[2]:payroll_id[4] = "M001", "M002", "M003"

    loop payroll_line: row 2 to 4
      payroll_line[row] = iferror(match(member[row], payroll_id[row]:payroll_id[row + 2], 0), 0)
    end

    """
  expect_translation(typed, listing)
}

test "dates that are compared have warnings, and other dates have none" with scenarios {
  typed = """
    Cut-off,06/04/2006

    Paid,Joined,Protected
    31/01/2027,15/03/1999,"=IF(B4<$B$1,1,0)"
    28/02/2027,1-Mar-10,"=IF(B5<$B$1,1,0)"
    """
  listing = """
    // 2 formulas, 1 copied region, 0 exceptions

    // Warning: B1 holds "06/04/2006", which is text and not a number
    // Warning: B4 holds "15/03/1999", which is text and not a number
    // Warning: B5 holds "1-Mar-10", which is text and not a number

    column joined @ B
    column protected @ C

    data A1:B1 = "Cut-off", "06/04/2006"
    data A3:A5 = "Paid", "31/01/2027", "28/02/2027"
    data B3:C3 = "Joined", "Protected"
    data joined[4]:joined[5] = "15/03/1999", "1-Mar-10"

    loop protected: row 4 to 5
      protected[row] = if(joined[row] < B1, 1, 0)
    end

    """
  expect_translation(typed, listing)
}

test "whether text has a warning depends on what it looks like and how it's used" with scenarios {
  typed = """
    In a range,=SUM(C1:D1),1,#NAME?
    Alone,"=MAX(C2,D2)",1,#NAME?
    Typed,=AND(C3:D3),1,CHF 42
    Worked out,=OR(C4:D4),1,=D3
    Least,=MIN(C5:D5),1,=D3
    Unused,,,£500
    """
  listing = """
    // 7 formulas, 0 copied regions, 0 exceptions

    // Warning: D1 holds "#NAME?", which is text and not a number
    // Warning: D3 holds "CHF 42", which is text and not a number
    // Warning: D5 holds "CHF 42", which is text and not a number
    // Warning: D6 holds "£500", which is text and not a number

    data A1:A6 = "In a range", "Alone", "Typed", "Worked out", "Least", "Unused"
    data D1:D3 = "#NAME?", "#NAME?", "CHF 42"
    D6 = "£500"

    data C1:C5 = 1, 1, 1, 1, 1

    in_a_range @ B1 = sum(C1:D1)
    alone @ B2 = max(C2, D2)
    typed @ B3 = and(C3:D3)
    D4 = D3
    worked_out @ B4 = or(C4:D4)
    D5 = D3
    least @ B5 = min(C5:D5)

    """
  expect_translation(typed, listing)
}
