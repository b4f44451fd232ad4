import ./finder

fn written(text: Str) -> Text {
  source = Sheet.parse(text)
  write(source, finder.find_regions(source)).trim_end()
}

test "a column with an exception" {
  expect written("Rate,10%\n\nPot\n100\n=A4*(1+$B$1)\n150\n=A6*(1+$B$1)\n\nMost,=MAX(A4:A7)") == """
    column pot @ A

    A1 = "Rate"
    A3 = "Pot"
    A9 = "Most"

    rate @ B1 = 0.1
    pot[4] = 100

    loop pot: row 5 to 7
      pot[row] = pot[row - 1] * (1 + rate)
        except pot[6] = 150
    end

    most @ B9 = max(pot[4]:pot[7])
    """
}

test "a row that runs backward over data" {
  expect written("Due,1,2,3\nReserve,=B1+C2,=C1+D2,=D1+E2") == """
    row due @ 1
    row reserve @ 2

    data A1:A2 = "Due", "Reserve"

    data due[B]:due[D] = 1, 2, 3

    loop reserve: col D to B
      reserve[col] = due[col] + reserve[col + 1]
    end
    """
}

test "only the parentheses that matter are kept" {
  typed =
    each("B1 * (C1 * D1)", "B1 - C1 - D1", "(B1 + 1) * -2", "-(B1 ^ 2)", "-B1 ^ 2", "(B1 < 1) + 1")
  expect written("=(({typed}))") == "A1 = {typed}"
}

test "long data is wrapped" {
  lines = written("123456\n".repeat(40)).lines().map(line => line.size)
  expect lines.size == 4 and lines.all(size => size <= 100)
}
