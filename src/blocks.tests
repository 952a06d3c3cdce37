import ./samples { blocks_of }

test "finds each tool word and its digits" {
  expect blocks_of("%\n(T9)\nm06 t02;\nH12 D 3") == [
    Block {
      line: 3,
      tool: ToolWord { number: 2, digits: Span { start: 12, end: 14 } },
      changes_tool: true,
    },
    Block {
      line: 4,
      length_offset: ToolWord { number: 12, digits: Span { start: 17, end: 19 } },
      radius_offset: ToolWord { number: 3, digits: Span { start: 22, end: 23 } },
    },
  ]
}

test "ordinary code has no tooling" {
  source = "O100\nN10 G17 G21 G54 G90\n/M8\nG83 Z-5. R1. Q.5 F80 S900 M3\n/M30\nM30\n(DONE)\n%\n"
  expect blocks_of(source).map(block => block.has_tooling()) == List.filled(6, false)
}

test "refuses what's outside the subset" {
  (line, message) = each(
    ("M97 P100", "M97 isn't in the supported subset"),
    ("G65 P100", "G65 isn't in the supported subset"),
    ("G10 L12 P1 R5.", "G10 isn't in the supported subset"),
    ("G44 H1", "G44 isn't in the supported subset"),
    ("G43.4 H1", "G43.4 isn't in the supported subset"),
    ("T1.", "T1. isn't in the supported subset"),
    ("H-1", "H-1 isn't in the supported subset"),
    ("T9999999999999999999", "T9999999999999999999 isn't in the supported subset"),
    ("W5", "W5 isn't in the supported subset"),
    ("#1=2", "# isn't in the supported subset"),
    ("T1 2", "2 isn't in the supported subset"),
    ("X1 /T2", "/ isn't in the supported subset"),
    ("% T1", "% isn't in the supported subset"),
    ("T#1", "T isn't followed by a plain number"),
    ("X1\u{a0}", "the byte 0xc2 is only allowed in a comment"),
    ("(T1", "a comment isn't closed"),
    ("T1 M6; G43 H1", "a ; has to end its line"),
    ("T1 M6 T2", "a line can only have one T"),
    ("H1 H1", "a line can only have one H"),
    ("D1 D2", "a line can only have one D"),
    ("G41 G40", "a line can't turn an offset both on and off"),
    ("G49 G43", "a line can't turn an offset both on and off"),
    ("M6 M6", "a line can only have one M6"),
  )
  expect blocks_of("G0 X0\n{line}") fails Problem { line: 2, message }
}

test "refuses a change of tool or offset that may be skipped" {
  expect blocks_of(each("/T1", "/M6", " /H1", "(A)/D1", "/G40", "/G49")) fails Problem {
    line: 1,
    message: "a line that / may skip can't change a tool or an offset",
  }
}

test "reads the lines that call, begin and end a subprogram" {
  (line, role) = each(
    ("M98 P1001", Role.call(1001, 1)),
    ("N50 M98 P01001 L3 (ROUGH);", :call(1001, 3)),
    ("l09999 p 9999 m098 n1", :call(9999, 9999)),
    ("N5 O0020 (HOLES);", :beginning(20)),
    ("N5 m099 (DONE);", :ending),
    ("G98 G99 P1 L3 (M98)", :ordinary),
  )
  expect blocks_of("O7 G21\nM98 P1\nM30\n{line}").map(block => block.role)
    == [:ordinary, :call(1, 1), :ordinary, role]
}

test "refuses anything else on those lines" {
  (line, message) = each(
    ("M98 P1 L2", "an M98 line can have a P, an L and an N, but no other code and no /"),
    ("M99", "an M99 line can have an N, but no other code and no /"),
    ("O2", "a subprogram's O line can have an N, but no other code and no /"),
  )
  extra = each("X1.", "G0", "F1", "T1", "H0", "D0", "M6", "M8", "M30", "O3", "P1", "L1", "N1 N2")
  for crowded in ["{line} {extra}", "/{line}", "{line} {line}"] {
    expect blocks_of("M98 P1\n{crowded}") fails Problem { line: 2, message }
  }

  expect blocks_of("M98 P1\n{extra} {line}") fails Problem { line: 2, .. }
}

test "refuses a P, an L or a subprogram's O that isn't digits from 1 to 9999" {
  (start, letter) = each(("M98 ", "P"), ("M98 P1 ", "L"), ("", "O"))
  word = letter + each("0", "10000", "31001", "1.", "+1", "-1", "99999999999999999999")
  expect blocks_of("M98 P1\n{start}{word}") fails Problem {
    line: 2,
    message: "{word} has to be digits alone, from 1 to 9999",
  }
}

expect blocks_of("M98 L2") fails Problem {
  line: 1,
  message: "M98 needs a P, to say which subprogram it calls",
}
