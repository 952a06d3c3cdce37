// Files with subprograms, through the whole of `remap`.
import ./matching { CannotMatch }
import ./samples { remapped }

test "a rougher and a finisher share a contour that has a bare G41" {
  contour = "M30||O1001 (CONTOUR)|G91 G01 Z-2. F180.|G90 G41 X19.8|G03 I-19.8|G01 G40 X0.|M99|%|"
  (rough, finish) = ("M98 P1001 L3 (ROUGH)|G00 Z25.|M06", "N50 M98 P01001;")
  expect remapped(
    "%|O2041|(SETUP MACHINE=OLD TOOLS=T01,T02)|T01 M06|T02|G00 G43 H01 Z1. D21|{rough}|"
      + "G00 G43 H02 Z-4. D22|{finish}|{contour}"
  )
    == "%|O2041|(SETUP MACHINE=NEW TOOLS=T02,T01)|T02 M06|T01|G00 G43 H32 Z1. D2|{rough}|"
      + "G00 G43 H31 Z-4. D1|{finish}|{contour}"
}

test "subprograms change tools and have offsets, and a new label goes with the main program" {
  holes = "G83 Z-28. R2. Q3. F70.|M98 P20 L2|G80"
  calls = "M98 P9000|M98 P3|M30|O3"
  rest = "X9. F420.|G40 X0.|M99|O0020|G91 X10.|M99|O9000|G0 G53 Z0.|M6|M99|"
  expect remapped("T3|M98 P9000|G0 G43 H3 Z5.|{holes}|T1|{calls}|G0 G43 H1 Z5.|G1 G41 D21 {rest}")
    == "(SETUP MACHINE=NEW)|T12|M98 P9000|G0 G43 H42 Z5.|{holes}|T2|{calls}|G0 G43 H32 Z5.|"
      + "G1 G41 D2 {rest}"
}

test "a cutter that a subprogram loads is there after the call" {
  expect remapped("M98 P1|H2|M30|O1 (SETUP MACHINE=OLD)|T2 M6|T1|M99")
    == "M98 P1|H31|M30|O1 (SETUP MACHINE=NEW)|T1 M6|T2|M99"
}

expect remapped("M98 P1|M30|O1|T5|M99") fails CannotMatch { .. }

test "an O, an M98 or an M99 isn't a cut, even in a drilling cycle with another cutter's length" {
  rest = "M98 P1 L2|M30|O1|M98 P2 L3|M99|O2|M99"
  expect remapped("T1 M6 G43 H1|G81|T2 M6|{rest}")
    == "(SETUP MACHINE=NEW)|T2 M6 G43 H32|G81|T1 M6|{rest}"
  expect remapped(rest) == "(SETUP MACHINE=NEW)|{rest}"
}

test "refuses a contour's D when another cutter runs it" {
  main = "O1|T1 M6|G0 G43 H1 Z5.|M98 P10|T2 M6|G0 G43 H2 Z5.|M98 P10|M30"
  expect remapped("{main}|O10|M98 P11|M99|O11|G1 G41 D21 X9. F420.|G40 X0.|M99|") fails Problem {
    line: 13,
    message: "D21 doesn't belong to the loaded cutter, T2, which has D22"
      + " (called from line 10, from line 7)",
  }
}

test "refuses a line that only goes wrong on a later repeat, or after the call" {
  length = "the length offset in force isn't the loaded cutter's: give its H, or G49"
  (lines, line, message) = each(
    (
      "O1|T1 M6|G0 G43 H1 Z5.|M98 P10 L2|M30|O10|G1 Z-5. F100.|G0 Z5.|T2 M6|M99|",
      7,
      "{length} (called from line 4)",
    ),
    (
      "T1 M6|T1|M98 P1 L3|M30|O1|H1|M6|T2|M99",
      6,
      "H1 doesn't belong to the loaded cutter, T2, which has H2 (called from line 3)",
    ),
    (
      "T1|M98 P1 L2|M30|O1|M6|M99",
      5,
      "M6 has no tool waiting: give a T before it or on its line (called from line 2)",
    ),
    ("T1 M6 G43 H1|M98 P1|G0 Z5.|M30|O1|T2 M6|M99", 3, length),
  )
  expect remapped(lines) fails Problem { line, message }
}

test "calls nest four deep, and no deeper" {
  rest = "M30|O1|M98 P2|M99|O2|M98 P3|M99|O3|M98 P4|M99|O4|M99"
  expect remapped("M98 P1|{rest}") == "(SETUP MACHINE=NEW)|M98 P1|{rest}"
  expect remapped("M98 P1|M98 P5|{rest}|O5|M98 P1|M99") fails Problem {
    line: 11,
    message: "calls can only nest 4 deep (called from line 8, from line 5, from line 16, from line 2)",
  }
}

test "refuses a call to a subprogram that's already running" {
  (lines, line, callers) =
    each(("M98 P1|M99", 4, "1"), ("M98 P2|M99|O2|M98 P1|M99", 7, "4, from line 1"))
  expect remapped("M98 P1|M30|O1|{lines}") fails Problem {
    line,
    message: "O1 is already running, so this call would never return (called from line {callers})",
  }
}

test "refuses a subprogram that never runs" {
  (lines, line) = each(
    ("O1|T1 M6|G0 G43 H1 Z5.|M98 P10|(M98 P11)|M30|O10|G1 Z-5. F100.|M99|O11|G1 X5.|M99|", 10),
    ("M98 P1|M30|O2|M98 P3|M99|O3|M98 P2|M99|O1|M99", 3),
    ("T1 M6|(M98 P1)|M30|O1|M99", 4),
  )
  expect remapped(lines) fails Problem {
    line,
    message: "this subprogram never runs, so nothing says which cutter it's for: "
      + "call it, or take it out",
  }
}

test "refuses a subprogram that's missing or was cut short" {
  top = "O1|T1 M6|G0 G43 H1 Z5.|M98 P10"
  expect remapped("{top}|M98 P11|M30|O10|G1 Z-5. F100.|M99|") fails Problem { line: 5, .. }
  expect remapped("%|{top}|M30|O10|G1 Z-5. F100.|M9|(END)|%|") fails Problem { line: 9, .. }
}

test "a copy that stops anywhere before the last M99 is refused" {
  whole = "%|O1|T1 M6|M98 P20|M30|O20|M98 P2 L2|M99|O2|G1 X1.|M99"
  expect remapped(whole).ends_with("M99")
  for size in 0..whole.size {
    expect remapped(whole.first_bytes(size)) fails Problem { .. }
  }
}

test "four levels of L9999 are answered at once" {
  calls = "M98 P2 L9999|M30|O2|M98 P3 L9999|M99|O3|M98 P4 L9999|M99|O4|M98 P5 L9999|M99|O5"
  expect remapped("O1|T2 M6|{calls}|G0 G43 H2 Z5.|G1 G41 D22 X1. F300.|G40 X0.|M99|")
    == "O1|(SETUP MACHINE=NEW)|T1 M6|{calls}|G0 G43 H31 Z5.|G1 G41 D1 X1. F300.|G40 X0.|M99|"
}

test "a call is refused after many good ones, if just its cutters differ from theirs" {
  good = ["1", "2", "3", "4"].map(tool => "T{tool} M6 G43 H{tool}|T1|M98 P1").join("|")
  expect remapped("{good}|T3 M6|T1|M98 P1|M30|O1|G1 X1.|M99") fails Problem {
    line: 18,
    message: "the length offset in force isn't the loaded cutter's: give its H, or G49"
      + " (called from line 15)",
  }
}
