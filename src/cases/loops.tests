// Which loops a sheet gets, which way they go and what they're called.
import server/scenarios { run_command }
import ../main { expect_translation, with_tool }

test "a reserve runs backward along its row, with an edit on the way" with scenarios {
  typed = """
    Rate,25%

    Due,100,100,100,100,100
    Reserve,=(B3+C4)/(1+$B$1),=(C3+D4)/(1+$B$1),250,=(E3+F4)/(1+$B$1),=(F3+G4)/(1+$B$1),0
    """
  listing = """
    // 4 formulas, 1 copied region, 1 exception

    row due @ 3
    row reserve @ 4

    A1 = "Rate"
    data A3:A4 = "Due", "Reserve"

    rate @ B1 = 0.25
    data due[B]:due[F] = 100, 100, 100, 100, 100
    reserve[G] = 0

    loop reserve: col F to B
      reserve[col] = (due[col] + reserve[col + 1]) / (1 + rate)  // running value
        except reserve[D] = 250  // D4: typed in; the loop would give 195.2
    end

    """
  expect_translation(typed, listing)
}

test "columns that feed each other share a loop, and a cleared cell is listed" with scenarios {
  typed = """
    Opening,Paid,End
    0,100,=A2+B2
    =C2,100,=A3+B3
    =C3,100,
    =C4,100,=A5+B5
    =C5,100,=A6+B6
    """
  listing = """
    // 8 formulas, 2 copied regions, 1 exception

    column opening @ A
    column paid @ B
    column end_2 @ C

    data A1:C1 = "Opening", "Paid", "End"

    opening[2] = 0
    data paid[2]:paid[6] = 100, 100, 100, 100, 100

    loop opening_and_end_2: row 2 to 6
      opening[row] = end_2[row - 1] for 3 to 6
      end_2[row] = opening[row] + paid[row]  // running value
        except end_2[4] = blank  // C4: left blank; the loop would give 300
    end

    """
  expect_translation(typed, listing)
}

test "a loop pauses for a bonus that both needs it and feeds it" with scenarios {
  typed = """
    Pot,,Bonus
    100,,=A4/10
    =A2+100
    =A3+100
    =A4+100+C2
    =A5+100
    =A6+100
    """
  listing = """
    // 6 formulas, 1 copied region, 1 exception

    column pot @ A

    A1 = "Pot"
    C1 = "Bonus"

    pot[2] = 100

    loop pot: row 3 to 4
      pot[row] = pot[row - 1] + 100  // running value
    end

    bonus @ C2 = pot[4] / 10

    loop pot: row 5 to 7
      pot[row] = pot[row - 1] + 100  // running value
        except pot[5] = pot[4] + 100 + bonus  // A5: another formula, giving 430; the loop would give 400
    end

    """
  expect_translation(typed, listing)
}

test "a formula that's mostly copied down may also have a loop across" with scenarios {
  typed = """
    Fee,50

    Year,Charge
    2027,=$B$1
    2028,=$B$1
    2029,=$B$1

    Transfers,,=$B$1,=$B$1
    """
  listing = """
    // 5 formulas, 2 copied regions, 0 exceptions

    column charge @ B
    row transfers @ 8

    A1 = "Fee"
    data A3:B3 = "Year", "Charge"
    A8 = "Transfers"

    fee @ B1 = 50
    data A4:A6 = 2027, 2028, 2029

    loop charge: row 4 to 6
      charge[row] = fee
    end

    loop transfers: col C to D
      transfers[col] = fee
    end

    """
  expect_translation(typed, listing)
}

test "a year that's typed over across a block is listed in each column" with scenarios {
  typed = """
    Year,Ann,Bob,Cy
    2027,100,200,300
    2028,=B2*1.03,=C2*1.03,=D2*1.03
    2029,=B3*1.03,=C3*1.03,=D3*1.03
    2030,999,999,999
    2031,=B5*1.03,=C5*1.03,=D5*1.03
    2032,=B6*1.03,=C6*1.03,=D6*1.03
    """
  listing = """
    // 12 formulas, 3 copied regions, 3 exceptions

    column ann @ B
    column bob @ C
    column cy @ D

    data A1:D1 = "Year", "Ann", "Bob", "Cy"

    data A2:A7 = 2027, 2028, 2029, 2030, 2031, 2032
    ann[2] = 100
    bob[2] = 200
    cy[2] = 300

    loop ann: row 3 to 7
      ann[row] = ann[row - 1] * 1.03  // running value
        except ann[5] = 999  // B5: typed in; the loop would give 109.2727
    end

    loop bob: row 3 to 7
      bob[row] = bob[row - 1] * 1.03  // running value
        except bob[5] = 999  // C5: typed in; the loop would give 218.5454
    end

    loop cy: row 3 to 7
      cy[row] = cy[row - 1] * 1.03  // running value
        except cy[5] = 999  // D5: typed in; the loop would give 327.8181
    end

    """
  expect_translation(typed, listing)
}

test "a change of growth in a block's last three years has a comment in each column"
    with scenarios {
  typed = """
    Year,Ann,Bob,Cy,Di
    2027,100,200,300,400
    2028,=B2*1.03,=C2*1.03,=D2*1.03,=E2*1.03
    2029,=B3*1.03,=C3*1.03,=D3*1.03,=E3*1.03
    2030,=B4*1.03,=C4*1.03,=D4*1.03,=E4*1.03
    2031,=B5*1.03,=C5*1.03,=D5*1.03,=E5*1.03
    2032,=B6*1.03,=C6*1.03,=D6*1.03,=E6*1.03
    2033,=B7*1.3,=C7*1.3,=D7*1.3,=E7*1.3
    2034,=B8*1.3,=C8*1.3,=D8*1.3,=E8*1.3
    2035,=B9*1.3,=C9*1.3,=D9*1.3,=E9*1.3
    """
  listing = """
    // 32 formulas, 8 copied regions, 0 exceptions

    column ann @ B
    column bob @ C
    column cy @ D
    column di @ E

    data A1:E1 = "Year", "Ann", "Bob", "Cy", "Di"

    data A2:A10 = 2027, 2028, 2029, 2030, 2031, 2032, 2033, 2034, 2035
    ann[2] = 100
    bob[2] = 200
    cy[2] = 300
    di[2] = 400

    loop ann: row 3 to 7
      ann[row] = ann[row - 1] * 1.03  // running value
    end

    loop bob: row 3 to 7
      bob[row] = bob[row - 1] * 1.03  // running value
    end

    loop cy: row 3 to 7
      cy[row] = cy[row - 1] * 1.03  // running value
    end

    loop di: row 3 to 7
      di[row] = di[row - 1] * 1.03  // running value
    end

    loop ann: row 8 to 10
      // the formula changes at B8: B3:B7 has another
      ann[row] = ann[row - 1] * 1.3  // running value
    end

    loop bob: row 8 to 10
      // the formula changes at C8: C3:C7 has another
      bob[row] = bob[row - 1] * 1.3  // running value
    end

    loop cy: row 8 to 10
      // the formula changes at D8: D3:D7 has another
      cy[row] = cy[row - 1] * 1.3  // running value
    end

    loop di: row 8 to 10
      // the formula changes at E8: E3:E7 has another
      di[row] = di[row - 1] * 1.3  // running value
    end

    """
  expect_translation(typed, listing)
}

test "a heading of two rows takes its name from the lower one" with scenarios {
  with_tool(() => {
    listing = run_command("translate -", input: "Salary\nGBP\n100\n=A3*2\n=A4*2\n").stdout
    expect listing.contains("column gbp @ A")
  })
}
