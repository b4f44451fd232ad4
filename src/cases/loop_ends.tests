// Which cells are listed as edits at the end of a loop.
import server/scenarios
import ../main { expect_translation }

test "a typed-over final pot is listed, though the year before has no payment" with scenarios {
  typed = """
    Year,Paid,Pot
    2027,100,1000
    2028,100,=(C2+B2)*1.05
    2029,100,=(C3+B3)*1.05
    2030,,=(C4+B4)*1.05
    2031,100,9999
    """
  listing = """
    // 3 formulas, 1 copied region, 1 exception

    column paid @ B
    column pot @ C

    data A1:C1 = "Year", "Paid", "Pot"

    data A2:A6 = 2027, 2028, 2029, 2030, 2031
    data paid[2]:paid[4] = 100, 100, 100
    pot[2] = 1000
    B6 = 100

    loop pot: row 3 to 6
      pot[row] = (pot[row - 1] + paid[row - 1]) * 1.05  // running value
        except pot[6] = 9999  // C6: typed in; the loop would give 1563.069375
    end

    """
  expect_translation(typed, listing)
}

test "a number typed over the last row's sum is listed, though an end of the sum is blank"
    with scenarios {
  typed = """
    Year,Employee,Employer,Total
    2027,100,200,=SUM(B2:C2)
    2028,100,200,=SUM(B3:C3)
    2029,100,200,=SUM(B4:C4)
    2030,100,,999
    """
  listing = """
    // 3 formulas, 1 copied region, 1 exception

    column employee @ B
    column employer @ C
    column total @ D

    data A1:D1 = "Year", "Employee", "Employer", "Total"

    data A2:A5 = 2027, 2028, 2029, 2030
    data employee[2]:employee[5] = 100, 100, 100, 100
    data employer[2]:employer[4] = 200, 200, 200

    loop total: row 2 to 5
      total[row] = sum(employee[row]:employer[row])
        except total[5] = 999  // D5: typed in; the loop would give 100
    end

    """
  expect_translation(typed, listing)
}

test "a result straight under a table is a statement of its own" with scenarios {
  typed = """
    Year,Age,Pot
    2027,60,1000
    =A2+1,=B2+1,=C2+B3*10
    =A3+1,=B3+1,=C3+B4*10
    =A4+1,=B4+1,=C4+B5*10
    Pension,=C5/20
    """
  listing = """
    // 10 formulas, 3 copied regions, 0 exceptions

    column year @ A
    column age @ B
    column pot @ C

    data A1:C1 = "Year", "Age", "Pot"
    A6 = "Pension"

    year[2] = 2027
    age[2] = 60
    pot[2] = 1000

    loop year: row 3 to 5
      year[row] = year[row - 1] + 1  // running value
    end

    loop age: row 3 to 5
      age[row] = age[row - 1] + 1  // running value
    end

    loop pot: row 3 to 5
      pot[row] = pot[row - 1] + age[row] * 10  // running value
    end

    pension @ B6 = pot[5] / 20

    """
  expect_translation(typed, listing)
}

test "a labeled row's edits are listed if a copied formula carries on into it" with scenarios {
  typed = """
    Year,Age,Pot
    2027,60,1000
    =A2+1,=B2+1,=C2+B3*10
    =A3+1,=B3+1,=C3+B4*10
    =A4+1,=B4+1,=C4+B5*10
    Final,=B5+1,9999
    """
  listing = """
    // 10 formulas, 3 copied regions, 2 exceptions

    column year @ A
    column age @ B
    column pot @ C

    data A1:C1 = "Year", "Age", "Pot"

    year[2] = 2027
    age[2] = 60
    pot[2] = 1000

    loop year: row 3 to 6
      year[row] = year[row - 1] + 1  // running value
        except year[6] = "Final"  // A6: typed in; the loop would give 2031
    end

    loop age: row 3 to 6
      age[row] = age[row - 1] + 1  // running value
    end

    loop pot: row 3 to 6
      pot[row] = pot[row - 1] + age[row] * 10  // running value
        except pot[6] = 9999  // C6: typed in; the loop would give 3500
    end

    """
  expect_translation(typed, listing)
}

test "a blank in a labeled row isn't listed, though a formula carries on into it" with scenarios {
  typed = """
    Year,Age,Pot
    2027,60,1000
    2028,=B2+1,=C2*1.1
    2029,=B3+1,=C3*1.1
    2030,=B4+1,=C4*1.1
    Retires,=B5+1,
    """
  listing = """
    // 7 formulas, 2 copied regions, 0 exceptions

    column age @ B
    column pot @ C

    data A1:C1 = "Year", "Age", "Pot"
    A6 = "Retires"

    data A2:A5 = 2027, 2028, 2029, 2030
    age[2] = 60
    pot[2] = 1000

    loop pot: row 3 to 5
      pot[row] = pot[row - 1] * 1.1  // running value
    end

    loop age: row 3 to 6
      age[row] = age[row - 1] + 1  // running value
    end

    """
  expect_translation(typed, listing)
}
