import ./finder

// The tests of remarks, tables and warnings use these two helpers as well.
pub fn program_for(text: Str) -> Text {
  source = Sheet.parse(text)
  write(source, finder.find_regions(source)).trim_end()
}

// The comments after the summary.
pub fn comments(text: Str) -> Text {
  program_for(text).lines()[1..].filter_map(line => line.cut_text("// ").1).join("\n")
}

test "a column with an exception" {
  expect program_for("Rate,10%\n\nPot\n100\n=A4*(1+$B$1)\n150\n=A6*(1+$B$1)\n\nMost,=MAX(A4:A7)")
    == """
      // 3 formulas, 1 copied region, 1 exception

      column pot @ A

      A1 = "Rate"
      A3 = "Pot"
      A9 = "Most"

      rate @ B1 = 0.1
      pot[4] = 100

      loop pot: row 5 to 7
        pot[row] = pot[row - 1] * (1 + rate)  // running value
          except pot[6] = 150  // A6: typed in; the loop would give 121
      end

      most @ B9 = max(pot[4]:pot[7])
      """
}

test "a row that runs backward over data" {
  expect program_for("Due,1,2,3\nReserve,=B1+C2,=C1+D2,=D1+E2") == """
    // 3 formulas, 1 copied region, 0 exceptions

    row due @ 1
    row reserve @ 2

    data A1:A2 = "Due", "Reserve"

    data due[B]:due[D] = 1, 2, 3

    loop reserve: col D to B
      reserve[col] = due[col] + reserve[col + 1]  // running value
    end
    """
}

test "only the parentheses that matter are kept" {
  typed =
    each("B1 * (C1 * D1)", "B1 - C1 - D1", "(B1 + 1) * -2", "-(B1 ^ 2)", "-B1 ^ 2", "(B1 < 1) + 1")
  expect program_for("=(({typed}))")
    == "// 1 formula, 0 copied regions, 0 exceptions\n\nA1 = {typed}"
}

test "long data is wrapped" {
  lines = program_for("123456\n".repeat(40)).lines()[2..].map(line => line.size)
  expect lines.size == 4 and lines.all(size => size <= 100)
}
