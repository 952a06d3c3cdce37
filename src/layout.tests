import ./samples { blocks_of }

// The lines are separated by |.
fn layout_of(lines: Str) -> Layout { of(blocks_of(lines), lines.replace("|", "\n")) }

test "refuses a second program" {
  expect blocks_of("{each("M2", "M30")}\n%\nO2") fails Problem {
    line: 3,
    message: "there's code after the program's end",
  }
}

expect blocks_of("G21\nO2") fails Problem {
  line: 2,
  message: "an O number begins a program, so it has to be on the first line of code",
}

test "finds the subprograms, in any order" {
  layout = layout_of("%|O12345|M98 P20|/M30|M98 P3|M2|(A)|O03|M99||;|N1 O20|M98 P3|M99;|%")
  expect layout.main_size == 5 and layout.beginnings == Map.of_pairs([(3, 5), (20, 7)])
}

test "refuses a call to a subprogram that isn't in the file" {
  (lines, line) = each(
    ("M98 P7|M30", 1),
    ("M98 P7|%", 1),
    ("M98 P7", 1),
    ("O7|M98 P7|M30", 2),
    ("M98 P1|M30|(O7)|O1|M98 P7|M99", 5),
  )
  expect layout_of(lines) fails Problem {
    line,
    message: "O7 isn't a subprogram in this file, so it can't be remapped: add it after the M30",
  }
}

test "refuses a number that's used twice" {
  expect layout_of("M98 P7|M30|O7|M99|O007|M99") fails Problem {
    line: 5,
    message: "O7 is already used on line 3",
  }

  expect layout_of(
    "%|{each("O7", "N1 o0007 G21", "O7.", "O+7.0", "O6 O7")}|M98 P7|M30|O7|M99"
  ) fails Problem { line: 5, message: "O7 is already used on line 2" }
}

test "refuses a subprogram that has no end" {
  ending = each("", "|(END)|%", "|;|/", "|(NEXT)|O2|M99")
  (lines, line) = each(("O1", 3), ("O1|G0 X1.|M9", 5), ("O1|M98 P1", 4))
  expect layout_of("M98 P1|M30|{lines}{ending}") fails Problem {
    line,
    message: "the subprogram has no end, and may have been cut short: if it's whole, add M99",
  }
}

test "refuses a line that's in the wrong part of the file" {
  between = "there's code between programs: a subprogram begins with an O line"
  no_main_end = "the main program has to end with M2 or M30 before a subprogram"
  (lines, line, message) = each(
    ("O1|M99|O2|M98 P1|M30", 2, "M99 can only end a subprogram"),
    ("M98 P1|M99|M30|O1|M99", 2, "M99 can only end a subprogram"),
    ("M98 P1|O1|M99", 2, no_main_end),
    ("M98 P1|/M30|O1|M99", 3, no_main_end),
    ("M98 P1|M30|O1|M30|M99", 4, "a subprogram can't have an M2 or M30"),
    ("M98 P1|M30|O1|/G0 M2|M99", 4, "a subprogram can't have an M2 or M30"),
    ("M98 P1|M30|N5|O1|M99", 3, between),
    ("M98 P1|M30|O1|M99|M99", 5, between),
    ("M98 P1|M30|O1|M99|M30", 5, between),
    ("M98 P1|M30|%|O1|M99", 4, "there's code after the program's end"),
    ("M98 P1|M30|O1|M99|%|O2|M99", 6, "there's code after the program's end"),
  )
  expect layout_of(lines) fails Problem { line, message }
}
