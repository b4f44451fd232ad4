// `--places` on the command line, and then in `values`, `run` and `translate`.
import server/scenarios { run_command }
import ../main { expect_output, with_tool }

test "--places takes a whole number from 0 to 18, after the command" with scenarios {
  command = each("values", "run", "translate")
  with_tool(() => {
    for wrong in ["19", "-1", "2.5", "two", "''", "19 --places 2", "2 --places 3"] {
      outcome = run_command("{command} --places {wrong} -", input: "1\n")
      expect outcome.exit_code == 2 and outcome.stdout == "" and outcome.stderr.contains("--places")
    }

    for misplaced in ["--places 2 {command} -", "{command} --places -", "{command} - --places"] {
      outcome = run_command(misplaced, input: "1\n")
      expect outcome.exit_code == 2 and outcome.stdout == ""
    }
  })
}

test "--places may follow the file" with scenarios {
  expect_output("values - --places=3", "=2/3", "0.667\n")
}

test "--places 18 changes nothing" with scenarios {
  typed = "Pot\n1E-18\n=A2+1/3\n=A3/7\n=A4+1/3\n=A5+1/3\n"
  with_tool(() => {
    listing = run_command("translate -", input: typed).stdout
    (command, input) = each(("translate", typed), ("values", typed), ("run", listing[..]))
    expect run_command("{command} --places 18 -", input: input)
      == run_command("{command} -", input: input)
  })
}

test "--places rounds each number, and leaves text and errors as they are" with scenarios {
  typed = """
    Year,2027,=B1+1
    Halves,=2.675*1,=-2.675*1,=1/8,=2.674999999999999999*1
    Zeros,=1050.5*1,=1000.004*1,=-1/300,=0.999*1
    Thirds,=100/3,=100/3,=100/3,=SUM(B4:D4),=B4*3000
    Others,'2.675,=1/0,=9999999999999+0.995
    """
  shown = """
    Year,2027,2028
    Halves,2.68,-2.68,0.13,2.67
    Zeros,1050.5,1000,0,1
    Thirds,33.33,33.33,33.33,100,100000
    Others,2.675,#DIV/0!,10000000000000

    """
  expect_output("values --places 2 -", typed, shown)
}

test "--places goes from whole pounds to every digit" with scenarios {
  (places, typed, shown) = each(
    (0, "=1/2,=-1/2,=0.49*1,=-0.49*1,=2.445*1,=199/2,1200\n", "1,-1,0,0,2,100,1200\n"),
    (18, "Thirds,=2/3,=1/3*3,=1/4\n", "Thirds,0.666666666666666667,0.999999999999999999,0.25\n"),
  )
  expect_output("values --places {places} -", typed, shown)
}

test "run rounds what it prints, and not what it carries forward" with scenarios {
  listing = """
    column pot @ A
    A1 = "Pot"
    pot[2] = 1000
    loop pot: row 3 to 6
      pot[row] = pot[row - 1] * 1.05
    end
    """
  expect_output("run --places 2 -", listing, "Pot\n1000\n1050\n1102.5\n1157.63\n1215.51\n")
}

test "translate shortens the figures in its comments" with scenarios {
  typed = """
    Pot
    1000
    =A2*1.07
    =A3*1.07
    =A4*1.07
    =A5*1.07-100
    =A6*1.07
    =A7*1.07
    1500
    =A9*1.07
    =A10*1.07
    """
  listing = """
    // 8 formulas, 1 copied region, 2 exceptions

    column pot @ A

    A1 = "Pot"

    pot[2] = 1000

    loop pot: row 3 to 11
      pot[row] = pot[row - 1] * 1.07  // running value
        except pot[6] = pot[5] * 1.07 - 100  // A6: another formula, giving 1210.8; the loop would give 1310.8
        except pot[9] = 1500  // A9: typed in; the loop would give 1483.28
    end

    """
  expect_output("translate --places 2 -", typed, listing)
}

test "figures that only look alike when shortened aren't called the same" with scenarios {
  typed = """
    Pay,Monthly
    30000,=A2/12
    31000,=A3/12
    32000,2666.67
    33000,=A5/12
    36000,3000
    37000,=A7/12
    38000,=A8/12
    """
  listing = """
    // 5 formulas, 1 copied region, 2 exceptions

    column pay @ A
    column monthly @ B

    data A1:B1 = "Pay", "Monthly"

    data pay[2]:pay[8] = 30000, 31000, 32000, 33000, 36000, 37000, 38000

    loop monthly: row 2 to 8
      monthly[row] = pay[row] / 12
        except monthly[4] = 2666.67  // B4: typed in; the loop would give 2666.67
        except monthly[6] = 3000  // B6: typed in; the loop would give the same
    end

    """
  expect_output("translate --places 2 -", typed, listing)
}

test "a shortened program keeps its numbers in full, and so gives the sheet's values"
    with scenarios {
  typed = """
    Rate,3.5%
    Pay,Pot
    10.125,1000.005
    10.375,=B3*(1+$B$1)+A4*0.075
    10.625,1100.0049
    10.875,=B5*(1+$B$1)+A6*0.075
    11.125,=B6*1.0375
    '1.005,=B7*(1+$B$1)+A8*0.075
    """
  with_tool(() => {
    full = run_command("translate -", input: typed).stdout
    listing = run_command("translate --places 2 -", input: typed).stdout
    expect listing
      == full
        .replace("give 1072.8325905", "give 1072.83")
        .replace("giving 1182.04522261875", "giving 1182.05")
        .replace("give 1180.0312958775", "give 1180.03")
    expect run_command("run -", input: listing) == run_command("values -", input: typed)
  })
}
