import ./matching { CannotMatch }
import ./samples { blocks_of, new_mill, old_mill }

// The T, H and D of each block, on the new machine.
fn new_tool_words(source: Str) -> List<Text> {
  plan(blocks_of(source), old_mill(), new_mill()).blocks.map(block => {
    words: List<(Char, ToolWord?)> = [
      ('T', block.tool),
      ('H', block.length_offset),
      ('D', block.radius_offset),
    ]
    words.filter_map(((letter, word)) => word.map(found => "{letter}{found.number}")).join(" ")
  })
}

test "two tools can swap their numbers" {
  expect new_tool_words("T1 M6 H1 D21\nT2 M6 H2 D22") == ["T2 H32 D2", "T1 H31 D1"]
}

test "a waiting tool doesn't take the loaded one's offsets" {
  expect new_tool_words("T1 M6\nT3 H1\nD21\nM6 H3") == ["T2", "T12 H32", "D2", "H42"]
}

test "zeros stay" {
  expect new_tool_words("H0 D0\nT1 M6 H0\nT0 M6") == ["H0 D0", "T2 H0", "T0"]
}

test "a rougher and a finisher stay two cutters" {
  expect new_tool_words("T1 M6\nT4 M6\nT1 M6") == ["T2", "T14", "T2"]
}

test "a cutter that's never fetched doesn't take a replacement" {
  expect new_tool_words("T4 M6") == ["T2"]
}

test "a cutter that only waits needs a replacement too" {
  expect new_tool_words("T1 M6\nT5") fails CannotMatch { .. }
}

test "an offset goes with its own cutter, whatever order the lines are in" {
  expect new_tool_words("T1 M6\nT2 M6\nH1 D21\nH2") == ["T2", "T1", "H32 D2", "H31"]
}
