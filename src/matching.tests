import ./cutters { Millimeters, Number, Shape }

fn cutter(
  tool: Number,
  reach: Millimeters,
  shape: Shape = :flat,
  diameter: Millimeters = 10,
) -> Cutter {
  Cutter { tool, length_offset: tool, radius_offset: tool, shape, diameter, reach, description: "" }
}

fn matched_tools(needed: [Cutter], available: [Cutter]) -> List<(Int, Int)> {
  match_cutters(needed, available).map((tool, pair) => (tool, Int(pair.to.tool))).sorted()
}

test "takes the shortest cutter that reaches, and then the lowest number" {
  available = [cutter(5, 60), cutter(9, 30), cutter(7, 30), cutter(2, 29.9999)]
  expect matched_tools([cutter(1, 30)], available) == [(1, 7)]
}

test "the longer cutter gets the longer replacement" {
  expect matched_tools([cutter(1, 40), cutter(2, 30)], [cutter(5, 45), cutter(6, 60)])
    == [(1, 6), (2, 5)]
}

test "twins keep their order" {
  expect matched_tools([cutter(2, 30), cutter(1, 30)], [cutter(8, 30), cutter(4, 30)])
    == [(1, 4), (2, 8)]
}

test "a near miss is no match" {
  wanted = cutter(1, 30, shape: :bull(0.5))
  other = each(
    cutter(2, 30),
    cutter(2, 30, shape: :bull(1)),
    cutter(2, 30, shape: :bull(0.5), diameter: 9.99),
    cutter(2, 30, shape: :bull(0.5), diameter: 10.01),
    cutter(2, 29.99, shape: :bull(0.5)),
  )
  expect match_cutters([wanted], [other]) fails MissingCutters {
    shortages: [Shortage { cutter: wanted, rivals: [] }],
  }
}

test "reports every shortage, and who took the suitable cutters" {
  ball = cutter(3, 40, shape: :ball)
  expect match_cutters([cutter(1, 30), cutter(2, 30), ball], [cutter(7, 30)]) fails MissingCutters {
    shortages: [
      Shortage {
        cutter: cutter(2, 30),
        rivals: [Match { from: cutter(1, 30), to: cutter(7, 30) }],
      },
      Shortage { cutter: ball, rivals: [] },
    ],
  }
}

type Sketch { is_ball: Bool, reach: SmallReach }
type SmallReach = Int where 1 <= it <= 3
type Rack = List<Sketch> where it.size <= 6

// Tries every way to give each cutter its own replacement.
fn can_match_all(needed: [Sketch], available: [Sketch]) -> Bool {
  first = needed.first() else return true
  for at, other in available {
    fits = other.is_ball == first.is_ball and other.reach >= first.reach
    if fits and can_match_all(needed[1..], available[..at] + available[at + 1..]) { return true }
  }

  false
}

fn cutters_of(rack: [Sketch]) -> List<Cutter> {
  List.filled_by(rack.size, at => {
    cutter(at + 1, Millimeters(rack[at].reach), shape: if rack[at].is_ball { :ball } else { :flat })
  })
}

test "fails only if there's no way to match them all" (needed: Rack, available: Rack) {
  if can_match_all(needed, available) {
    expect match_cutters(cutters_of(needed), cutters_of(available)).size == needed.size
  } else {
    expect match_cutters(cutters_of(needed), cutters_of(available)) fails MissingCutters { .. }
  }
}
