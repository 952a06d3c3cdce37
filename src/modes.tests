import ./problem { Problem }
import ./samples { blocks_of }

fn run_from_start(lines: Str) {
  var modes = Modes {}
  for block in blocks_of(lines) { modes.run(block) }
}

// T1 first cuts with both of its offsets.
fn run_after_first_tool(lines: Str) { run_from_start("T1 M6|G43 H1 Z5.|G41 D21 G1 X1.|{lines}") }

test "accepts the usual ways to change tools" {
  run_after_first_tool(
    each(
      "T2|X2.|G40|G41 X3.",
      "G40|T2 M6|G0 X0 Y0|X5.|G43 H2 Z5.|G1 Z-1.",
      "G40 G49|T2 M6|G1 Z5.",
      "G40 H0|T2 M6|G1 Z5.",
      "G40 T2 M6|G91 G28 Z0|G53 Z0|G4 X1.",
      "G40|T2 M6|G43 H2 D22 Z5.|G42 G1 X1.",
      "G40|T1 M6|G41 G1 Z-1.",
      "G40 G91|T2 M6|G30 Z-0.00|G28 X0 Y0|G28",
      "G40|T2 M6|/G91 G28 Z0|/G0 X5.|G52 Z-20.",
      "G40 G81 R1. Z-5.|T2 M6|G4 X1.|G80|G53 Z0|G0 X5. L2",
    )
  )
}

test "refuses another cutter's length" {
  (lines, line) = each(
    ("G0 Z5.", 6),
    ("X5.", 6),
    ("G0|G3 I5.", 7),
    ("G0|G81 R1. Z-5.", 7),
    ("G1 G0 X5.", 6),
    ("/G0|X5.", 7),
    ("G49|G43", 7),
    ("G90 G28 Z-20.", 6),
    ("G30 Z0", 6),
    ("G91 G28 Z-0.01", 6),
    ("G90 G91 G28 Z0", 6),
    ("/G91|G28 Z0", 7),
    ("G91|/G90|G28 Z0", 8),
    ("G53 G28 Z-20.", 6),
    ("G53 G1 Z-20.", 6),
    ("G0|G4 P1 Z-20.", 7),
    ("G4 P1 Y5.", 6),
    ("G0|G81", 7),
  )
  expect run_after_first_tool("G40|T2 M6|{lines}") fails Problem {
    line,
    message: "the length offset in force isn't the loaded cutter's: give its H, or G49",
  }
}

test "refuses a hole with another cutter's length, from a cycle that was left on" {
  (lines, line) = each(("L2", 6), ("K2", 6), ("X5.", 6), ("G53 X5.", 6), ("/G80|G53 X5.", 7))
  expect run_after_first_tool("G40 G81 R1. Z-5.|T2 M6|{lines}") fails Problem {
    line,
    message: "the length offset in force isn't the loaded cutter's: give its H, or G49",
  }
}

test "refuses another cutter's radius" {
  (lines, line) = each(("T2 M6", 4), ("G40|T2 M6|G43 H2|G42 X1.", 7))
  expect run_after_first_tool(lines) fails Problem {
    line,
    message: "the radius offset in force isn't the loaded cutter's: give its D, or G40",
  }
}

test "refuses an offset that's left from an earlier program" {
  expect run_from_start(each("T1 M6 G43", "T1 M6 G41")) fails Problem { line: 1, .. }
}

test "refuses a cut with whatever was left in the spindle" {
  (lines, line) = each(
    ("G1 X5. F100", 1),
    ("X5.", 1),
    ("T1|G0 X0|G2 I5.", 3),
    ("G0|G81 R1. Z-5.", 2),
    ("/G0|X5.", 2),
    ("G53 G1 Z-400.", 1),
  )
  expect run_from_start("{lines}|T1 M6") fails Problem {
    line,
    message: "this may cut before a cutter is loaded: give a T and M6 first, or G0",
  }
}

test "refuses a cut beside an M6" {
  (lines, line) = each(
    ("G1 X5. T1 M6", 1),
    ("M6 T0 X5.", 1),
    ("T1 M6|G1 G4 X1. T2 M6", 2),
    ("T1 M6|T2|G81 M6", 3),
    ("T1 M6|G81 R1. Z-5.|G91 G28 Z0 T2 M6", 3),
  )
  expect run_from_start(lines) fails Problem {
    line,
    message: "this may cut before its M6 has changed the cutter: give the M6 a line of its own",
  }
}

test "refuses a move in Z beside an M6, up or down, whatever is loaded" {
  (lines, line) = each(
    ("G0 Z100. T1 M6", 1),
    ("G1 Z-5. F100. T1 M6", 1),
    ("T1 M6|G0 G43 H1 Z5.|T1 M6 Z50.", 3),
    ("T0 M6|G91 G0 Z0 T0 M6", 2),
    ("T1|G28 Z0 M6", 2),
    ("G91 G30 Z1. T1 M6", 1),
  )
  expect run_from_start(lines) fails Problem {
    line,
    message: "this may move in Z before its M6 is done: give the move a line of its own",
  }
}

test "refuses a D wherever a drilling cycle may be on" {
  (lines, line) =
    each(("G80 G81 D21", 2), ("/G81|D21", 3), ("G81|/G80|D21", 4), ("G81|T2 M6 D22", 3))
  expect run_from_start("T1 M6|{lines}") fails Problem {
    line,
    message: "a D in a drilling cycle may be a clearance: take it out, or give G80 first",
  }
}

test "accepts an H or a D0 in a drilling cycle, and a D on the line that cancels it" {
  run_from_start("T1 M6|G83 Z-5. R1. Q1. H1 D00|X9. H1 D0|{each("G80", "G0", "G1 X1.")} D21")
}

test "accepts the usual ways to begin" {
  run_from_start(
    each(
      "G17 G40 G49 G80 G90|G91 G28 Z0|G28 X0 Y0|G53 Z0|G4 X1.",
      "G0 X0 Y0|Z100.|G1 F100",
      "G0 X5. T1 M6|G1 X6.",
      "G91 G28 Z0 T1 M6|G53 Z0 T2 M6|G4 X1. T1 M6|G1 F100 T2 M6",
      "T0 M6|G1 X5.",
    )
  )
}
