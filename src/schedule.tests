import ./finder

const pension: [u8] = embed "../examples/pension.csv"

// A loop is in brackets, after a - if it runs backward.
fn ordered(text: Str) -> Text {
  source = Sheet.parse(text)
  order(source, finder.find_regions(source)).map(step => described(step)).join(" ")
}

fn described(step: Step) -> Text {
  match step {
    :single(cell) => "{cell}"
    :repeat(turn) => {
      strips = turn.pieces.map(piece => "{piece.strip.start()}:{piece.strip.end()}")
      "{if turn.is_backward { "-" } else { "" }}[{strips.join(" ")}]"
    }
  }
}

test "columns that feed each other share a loop, in the order that a row needs" {
  expect ordered(pension.utf8_lossy())
    == "[A8:A46] [B8:B46] [D7:D46] [C8:C46 E7:E46 F7:F46] B48 B49"
}

test "dependency decides the order, and not position" {
  expect ordered("=B1*2,=C1+$D$2,1\n=B2*2,=C2+$D$2,1,=1+1") == "D2 [B1:B2] [A1:A2]"
}

test "a value that's discounted from the last year runs backward" {
  expect ordered("=A2/2\n=A3/2\n=A4/2\n8") == "-[A1:A3]"
  expect ordered("=B1/2,=C1/2,8") == "-[A1:B1]"
}

test "a loop pauses for a lone formula that both needs it and feeds it" {
  expect ordered("1,,=A3*2\n=A1+1\n=A2+1\n=A3+C1\n=A4+1\n=A5+1") == "[A2:A3] C1 [A4:A6]"
}

test "an exception that looks the wrong way waits for what it needs" {
  expect ordered("1\n=A1+1\n=A2+1\n=A7\n=A4+1\n5\n=A6+1\n=A7+1")
    == "[A2:A3] [A6:A8] [A4:A4] [A5:A5]"
}
