import ./samples { blocks_of }

test "finds each call and its digits" {
  expect blocks_of("%\n(T9)\nm06 t02;\nH12 D 3") == [
    Block {
      line: 3,
      tool: Call { number: 2, digits: Span { start: 12, end: 14 } },
      changes_tool: true,
    },
    Block {
      line: 4,
      length_offset: Call { number: 12, digits: Span { start: 17, end: 19 } },
      radius_offset: Call { number: 3, digits: Span { start: 22, end: 23 } },
    },
  ]
}

test "ordinary code has no calls" {
  source = "O100\nN10 G17 G21 G54 G90\n/M8\nG83 Z-5. R1. Q.5 F80 S900 M3\n/M30\nM30\n(DONE)\n%\n"
  expect blocks_of(source).map(block => block.has_calls()) == List.filled(6, false)
}

test "refuses what's outside the subset" {
  (line, message) = each(
    ("M98 P100", "M98 isn't in the supported subset"),
    ("M99", "M99 isn't in the supported subset"),
    ("G10 L12 P1 R5.", "G10 isn't in the supported subset"),
    ("G44 H1", "G44 isn't in the supported subset"),
    ("G43.4 H1", "G43.4 isn't in the supported subset"),
    ("T1.", "T1. isn't in the supported subset"),
    ("H-1", "H-1 isn't in the supported subset"),
    ("T9999999999999999999", "T9999999999999999999 isn't in the supported subset"),
    ("W5", "W5 isn't in the supported subset"),
    ("#1=2", "# isn't in the supported subset"),
    ("T1 2", "2 isn't in the supported subset"),
    ("X1 /T2", "/ isn't in the supported subset"),
    ("% T1", "% isn't in the supported subset"),
    ("T#1", "T isn't followed by a plain number"),
    ("X1\u{a0}", "the byte 0xc2 is only allowed in a comment"),
    ("(T1", "a comment isn't closed"),
    ("T1 M6; G43 H1", "a ; has to end its line"),
    ("T1 M6 T2", "a line can only have one T"),
    ("H1 H1", "a line can only have one H"),
    ("D1 D2", "a line can only have one D"),
    ("G41 G40", "a line can't turn an offset both on and off"),
    ("G49 G43", "a line can't turn an offset both on and off"),
    ("M6 M6", "a line can only have one M6"),
  )
  expect blocks_of("G0 X0\n{line}") fails Problem { line: 2, message }
}

test "refuses a call that may be skipped" {
  expect blocks_of(each("/T1", "/M6", " /H1", "(A)/D1", "/G40", "/G49")) fails Problem {
    line: 1,
    message: "a line that / may skip can't change a tool or an offset",
  }
}

test "refuses a second program" {
  expect blocks_of("{each("M2", "M30")}\n%\nO2") fails Problem {
    line: 3,
    message: "there's code after the program's end",
  }
}

expect blocks_of("G21\nO2") fails Problem {
  line: 2,
  message: "an O number begins a program, so it has to be on the first line of code",
}
