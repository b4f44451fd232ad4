// The command's arithmetic: its places, its size limit and its powers.
import server/scenarios { CommandResult, run_command }
import ../main { expect_translation, expect_values, with_tool }

test "pensions come out right to the penny" with scenarios {
  expect_values(
    """
      Pension,"=ROUND(1/60*30000*20,2)"
      Monthly,=5%/12
      Pot,"=ROUND(100000*(1+B2)^480,2)"
      Death rate,0.0004567,=B4*250000
      """,
    "Pension,10000\nMonthly,0.004166666666666667\nPot,735841.73\nDeath rate,0.0004567,114.175\n",
  )
}

test "numbers have eighteen places, and are below ten trillion" with scenarios {
  largest = "9999999999999.999999999999999999"
  expect_values(
    `Thirds,=1/3*3,=-2/3,"=ROUND(2/3,17)","=ROUNDDOWN(2/3,10)"`,
    "Thirds,0.999999999999999999,-0.666666666666666667,0.66666666666666667,0.6666666666\n",
  )
  expect_values(
    "Smallest,1E-18,=B1/2,=-B1/2,=B1/3",
    "Smallest,0.000000000000000001,0.000000000000000001,-0.000000000000000001,0\n",
  )
  expect_values(
    `Largest,` + largest + `,=B1+1E-18,=-B1-1E-18,=B1*1,=B1/B1,"=ROUND(B1,2)","=AVERAGE(B1,B1)"`,
    "Largest,{largest},#NUM!,#NUM!,{largest},1,#NUM!,{largest}\n",
  )

  misfit = each("0.0000000000000000001", "10000000000000")
  reason = "{misfit} is too large, or has more than eighteen decimal places"
  with_tool(() => {
    expect run_command("values -", input: "Rate,{misfit}\n")
      == CommandResult { exit_code: 1, stderr: "unsheet: B1: {reason}\n" }
    expect run_command("run -", input: "B1 = {misfit}\n")
      == CommandResult { exit_code: 1, stderr: "unsheet: line 1: {reason}\n" }
  })
}

test "a power may have a fractional exponent" with scenarios {
  expect_values(
    """
      Rates,=1.05^(1/12)-1,=1.05^0.5,=1.05^-20.25,=8^(1/3)
      Exact,=1.21^0.5,=4^-1.5,=1^0.3,=0^0.5
      Edges,=(-8)^0.5,=0^-0.5,=1^36600.5,=10^13.5,=0.5^36599.5
      """,
    """
      Rates,0.004074123783648302,1.024695076595959838,0.372320281100647754,1.999999999999999999
      Exact,1.1,0.125,1,0
      Edges,#NUM!,#DIV/0!,#NUM!,#NUM!,0

      """,
  )
}

test "half a year's interest runs down a loop, and its comment shows every digit" with scenarios {
  typed = "Pot\n1000\n=A2*1.05^0.5\n=A3*1.05^0.5\n1100.0000001\n=A5*1.05^0.5\n=A6*1.05^0.5\n"
  listing = """
    // 4 formulas, 1 copied region, 1 exception

    column pot @ A

    A1 = "Pot"

    pot[2] = 1000

    loop pot: row 3 to 7
      pot[row] = pot[row - 1] * 1.05 ^ 0.5  // running value
        except pot[5] = 1100.0000001  // A5: typed in; the loop would give 1075.929830425757829224
    end

    """
  expect_translation(typed, listing)
}
