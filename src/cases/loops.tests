// Which loops a sheet gets, which way they go and what they're called.
import server/scenarios { run_command }
import ../main { expect_translation, with_tool }

test "a year that's typed over across a block is listed in each column" with scenarios {
  typed = """
    Year,Ann,Bob,Cy
    2027,100,200,300
    2028,=B2*1.03,=C2*1.03,=D2*1.03
    2029,=B3*1.03,=C3*1.03,=D3*1.03
    2030,999,999,999
    2031,=B5*1.03,=C5*1.03,=D5*1.03
    2032,=B6*1.03,=C6*1.03,=D6*1.03
    """
  listing = """
    // 12 formulas, 3 copied regions, 3 exceptions

    column ann @ B
    column bob @ C
    column cy @ D

    data A1:D1 = "Year", "Ann", "Bob", "Cy"

    data A2:A7 = 2027, 2028, 2029, 2030, 2031, 2032
    ann[2] = 100
    bob[2] = 200
    cy[2] = 300

    loop ann: row 3 to 7
      ann[row] = ann[row - 1] * 1.03  // running value
        except ann[5] = 999  // B5: typed in; the loop would give 109.2727
    end

    loop bob: row 3 to 7
      bob[row] = bob[row - 1] * 1.03  // running value
        except bob[5] = 999  // C5: typed in; the loop would give 218.5454
    end

    loop cy: row 3 to 7
      cy[row] = cy[row - 1] * 1.03  // running value
        except cy[5] = 999  // D5: typed in; the loop would give 327.8181
    end

    """
  expect_translation(typed, listing)
}

test "a change of growth in a block's last three years has a comment in each column"
    with scenarios {
  typed = """
    Year,Ann,Bob,Cy,Di
    2027,100,200,300,400
    2028,=B2*1.03,=C2*1.03,=D2*1.03,=E2*1.03
    2029,=B3*1.03,=C3*1.03,=D3*1.03,=E3*1.03
    2030,=B4*1.03,=C4*1.03,=D4*1.03,=E4*1.03
    2031,=B5*1.03,=C5*1.03,=D5*1.03,=E5*1.03
    2032,=B6*1.03,=C6*1.03,=D6*1.03,=E6*1.03
    2033,=B7*1.3,=C7*1.3,=D7*1.3,=E7*1.3
    2034,=B8*1.3,=C8*1.3,=D8*1.3,=E8*1.3
    2035,=B9*1.3,=C9*1.3,=D9*1.3,=E9*1.3
    """
  listing = """
    // 32 formulas, 8 copied regions, 0 exceptions

    column ann @ B
    column bob @ C
    column cy @ D
    column di @ E

    data A1:E1 = "Year", "Ann", "Bob", "Cy", "Di"

    data A2:A10 = 2027, 2028, 2029, 2030, 2031, 2032, 2033, 2034, 2035
    ann[2] = 100
    bob[2] = 200
    cy[2] = 300
    di[2] = 400

    loop ann: row 3 to 7
      ann[row] = ann[row - 1] * 1.03  // running value
    end

    loop bob: row 3 to 7
      bob[row] = bob[row - 1] * 1.03  // running value
    end

    loop cy: row 3 to 7
      cy[row] = cy[row - 1] * 1.03  // running value
    end

    loop di: row 3 to 7
      di[row] = di[row - 1] * 1.03  // running value
    end

    loop ann: row 8 to 10
      // the formula changes at B8: B3:B7 has another
      ann[row] = ann[row - 1] * 1.3  // running value
    end

    loop bob: row 8 to 10
      // the formula changes at C8: C3:C7 has another
      bob[row] = bob[row - 1] * 1.3  // running value
    end

    loop cy: row 8 to 10
      // the formula changes at D8: D3:D7 has another
      cy[row] = cy[row - 1] * 1.3  // running value
    end

    loop di: row 8 to 10
      // the formula changes at E8: E3:E7 has another
      di[row] = di[row - 1] * 1.3  // running value
    end

    """
  expect_translation(typed, listing)
}

test "a heading of two rows takes its name from the lower one" with scenarios {
  with_tool(() => {
    listing = run_command("translate -", input: "Salary\nGBP\n100\n=A3*2\n=A4*2\n").stdout
    expect listing.contains("column gbp @ A")
  })
}
