import ./problem { Problem }
import ./samples { blocks_of, old_mill }

test "offsets go with the loaded cutter" {
  source = each(
    "T1 M6\nT2\nG43 H1\nD21\nM6\nG43 H2 D22",
    "T1\nT2\nM6\nH2",
    "H2 M6 T2",
    "H0 D0\nT1 M6\nT0 M6\nH0",
    "T1 M6\nT2 H1",
  )
  check(blocks_of(source), old_mill())
}

test "refuses a program that's wrong on its own machine" {
  (source, line, message) = each(
    ("T1 M6\nT2\nH2", 3, "H2 doesn't belong to the loaded cutter, T1, which has H1"),
    ("T1 M6\nT2 M6\nD21", 3, "D21 doesn't belong to the loaded cutter, T2, which has D22"),
    ("T1 M6 D1", 1, "D1 doesn't belong to the loaded cutter, T1, which has D21"),
    ("T1\nH1", 2, "H1 is used while no cutter is loaded"),
    ("T1 M6\nT0 M6\nD21", 3, "D21 is used while no cutter is loaded"),
    ("T1 M6\nT9", 2, "T9 isn't in the tool list of OLD"),
    ("M6\nT1", 1, "M6 has no tool waiting: give a T before it or on its line"),
    ("T1 M6\nM6", 2, "M6 has no tool waiting: give a T before it or on its line"),
  )
  expect check(blocks_of(source), old_mill()) fails Problem { line, message }
}
