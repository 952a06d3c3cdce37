import ./blocks { Block }
import ./samples { blocks_of, old_mill }
import ./tool_list { ToolList }

table Line   | text: Str {
  fetch      | "T2"
  change     | "M6"
  load       | "T1 M6"
  length     | "H1"
  radius     | "D22"
  no_length  | "H0"
  length_on  | "G43"
  radius_on  | "G41"
  radius_off | "G40"
}

fn run_all(entry: Modes, body: [Block], list: ToolList) -> Modes? {
  var state = entry
  for block in body {
    state.spindle.check(block, list) catch _ { return none }
    state.run(block) catch _ { return none }
  }

  state
}

test "a prediction is what the run would give, and five runs are enough" (lines: List<Line>) {
  list = old_mill()
  body = blocks_of(lines.first_items(5).map(line => line.text).join("\n"))
  start = run_all(Modes {}, blocks_of("T1 M6 H1 D21\nT1"), list) else panic("those lines are safe")
  var runs = List<Run>()
  for pick in 0..81 {
    entry = start.with_cutters(1 + pick % 3, 1 + pick / 3 % 3, 1 + pick / 9 % 3, 1 + pick / 27)
    actual = run_all(entry, body, list)
    if predict(runs, entry) is some(exit) {
      expect actual == exit
    } else if actual is some(exit) {
      runs.push(Run { entry, exit })
    }
  }

  expect runs.size <= 5
}
