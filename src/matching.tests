import ./cutters { Millimeters, Number, Shape }

fn cutter(
  tool: Number,
  reach: Millimeters,
  shape: Shape = :flat,
  diameter: Millimeters = 10,
) -> Cutter {
  Cutter { tool, length_offset: tool, radius_offset: tool, shape, diameter, reach, description: "" }
}

fn matched_tools(
  needed: [Cutter],
  available: [Cutter],
  choices: Choices = Map(),
) -> List<(Int, Int)> {
  match_cutters(needed, available, choices).map((tool, pair) => (tool, Int(pair.to.tool))).sorted()
}

test "takes the shortest cutter that reaches, and then the lowest number" {
  available = [cutter(5, 60), cutter(9, 30), cutter(7, 30), cutter(2, 29.9999)]
  expect matched_tools([cutter(1, 30)], available) == [(1, 7)]
}

test "the longer cutter gets the longer replacement" {
  expect matched_tools([cutter(1, 40), cutter(2, 30)], [cutter(5, 45), cutter(6, 60)])
    == [(1, 6), (2, 5)]
}

test "twins keep their order" {
  expect matched_tools([cutter(2, 30), cutter(1, 30)], [cutter(8, 30), cutter(4, 30)])
    == [(1, 4), (2, 8)]
}

test "a near miss is no match" {
  wanted = cutter(1, 30, shape: :bull(0.5))
  other = each(
    cutter(2, 30),
    cutter(2, 30, shape: :bull(1)),
    cutter(2, 30, shape: :bull(0.5), diameter: 9.99),
    cutter(2, 30, shape: :bull(0.5), diameter: 10.01),
    cutter(2, 29.99, shape: :bull(0.5)),
  )
  expect match_cutters([wanted], [other]) fails CannotMatch {
    unmatched: [Unmatched { cutter: wanted, choice: none, rivals: [] }],
  }
}

test "reports every unmatched cutter, and who took the suitable cutters" {
  ball = cutter(3, 40, shape: :ball)
  expect match_cutters([cutter(1, 30), cutter(2, 30), ball], [cutter(7, 30)]) fails CannotMatch {
    unmatched: [
      Unmatched {
        cutter: cutter(2, 30),
        choice: none,
        rivals: [Match { from: cutter(1, 30), to: cutter(7, 30), is_chosen: false }],
      },
      Unmatched { cutter: ball, choice: none, rivals: [] },
    ],
  }
}

test "a choice is followed, even if a shorter cutter would have done" {
  long = cutter(9, 50)
  expect matched_tools([cutter(2, 25)], [cutter(3, 28), long], Map.of_pairs([(2, long)]))
    == [(2, 9)]
}

test "a cutter that would have gone first doesn't take another's choice" {
  short = cutter(3, 28)
  needed = [cutter(1, each(20, 25)), cutter(2, 25)]
  expect matched_tools(needed, [short, cutter(9, 50)], Map.of_pairs([(2, short)]))
    == [(1, 9), (2, 3)]
}

test "a choice that doesn't suit is refused, though another cutter would do" {
  wanted = cutter(1, 30)
  choice = each(cutter(2, 30, shape: :ball), cutter(2, 30, diameter: 9.99), cutter(2, 29.99))
  choices = Map.of_pairs([(1, choice)])
  expect match_cutters([wanted], [choice, cutter(3, 30)], choices) fails CannotMatch {
    unmatched: [Unmatched { cutter: wanted, choice, rivals: [] }],
  }
}

test "two cutters can't have the same choice" {
  (first, second, choice) = (cutter(1, 30), cutter(2, 30), cutter(7, 30))
  choices = Map.of_pairs([(2, choice), (1, choice)])
  expect match_cutters([first, second], [choice, cutter(8, 30)], choices) fails CannotMatch {
    unmatched: [
      Unmatched {
        cutter: second,
        choice,
        rivals: [Match { from: first, to: choice, is_chosen: true }],
      },
    ],
  }
}

test "a choice isn't given up for a cutter that has no other replacement" {
  (short, deep, long) = (cutter(1, 20), cutter(2, 40), cutter(9, 50))
  choices = Map.of_pairs([(1, long)])
  expect match_cutters([short, deep], [cutter(3, 28), long], choices) fails CannotMatch {
    unmatched: [
      Unmatched {
        cutter: deep,
        choice: none,
        rivals: [Match { from: short, to: long, is_chosen: true }],
      },
    ],
  }
}

test "a choice for a cutter that isn't needed keeps nothing back" {
  only = cutter(7, 30)
  expect matched_tools([cutter(1, 30)], [only], Map.of_pairs([(4, only)])) == [(1, 7)]
}

type Sketch { is_ball: Bool, reach: SmallReach }
type SmallReach = Int where 1 <= it <= 3
type Rack = List<Sketch> where it.size <= 6

// Tries every way to give each cutter its own replacement.
fn can_match_all(needed: [Sketch], available: [Sketch]) -> Bool {
  first = needed.first() else return true
  for at, other in available {
    fits = other.is_ball == first.is_ball and other.reach >= first.reach
    if fits and can_match_all(needed[1..], available[..at] + available[at + 1..]) { return true }
  }

  false
}

fn cutters_of(rack: [Sketch]) -> List<Cutter> {
  List.filled_by(rack.size, at => {
    cutter(at + 1, Millimeters(rack[at].reach), shape: if rack[at].is_ball { :ball } else { :flat })
  })
}

test "fails only if there's no way to match them all" (needed: Rack, available: Rack) {
  if can_match_all(needed, available) {
    expect match_cutters(cutters_of(needed), cutters_of(available)).size == needed.size
  } else {
    expect match_cutters(cutters_of(needed), cutters_of(available)) fails CannotMatch { .. }
  }
}

// Tries every way to give each cutter its own replacement, and the chosen one if there's a choice.
fn can_match_as_chosen(needed: [Cutter], available: [Cutter], choices: Choices) -> Bool {
  first = needed.first() else return true
  for at, other in available {
    if choices.get(first.tool) is some(choice) and choice != other { continue }
    if other.shape != first.shape or other.reach < first.reach { continue }
    if can_match_as_chosen(needed[1..], available[..at] + available[at + 1..], choices) {
      return true
    }
  }

  false
}

test "fails only if there's no way to match them all as chosen" (
  old_rack: Rack,
  new_rack: Rack,
  picks: [(u8, u8)?; 3],
) {
  (needed, available) = (cutters_of(old_rack), cutters_of(new_rack + old_rack))
  var choices: Choices = Map()
  for pick in picks {
    if pick is some((left, right)) and not available.is_empty() {
      choices[Int(left) % 6 + 1] = available[Int(right) % available.size]
    }
  }

  if can_match_as_chosen(needed, available, choices) {
    expect match_cutters(needed, available, choices).size == needed.size
  } else {
    expect match_cutters(needed, available, choices) fails CannotMatch { .. }
  }
}
