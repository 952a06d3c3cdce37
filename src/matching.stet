// Chooses a cutter on the target machine for each one that a program needs.
import ./cutters { Cutter }

// The replacements that the machinist chose, by tool number on the source machine.
pub type Choices = Map<Int, Cutter>

// A cutter on the source machine, and the one that takes its place.
pub data Match { from: Cutter, to: Cutter, is_chosen: Bool = false }

// A cutter that nothing can replace, or that its choice can't. Its rivals are the matches that took
// every one that would have done.
pub data Unmatched { cutter: Cutter, choice: Cutter? = none, rivals: List<Match> }
pub data CannotMatch { unmatched: List<Unmatched> }

// The rule in the machinist's words, kept apart from `Cutter.can_replace`, which it checks.
pub spec fn cuts_like(new: Cutter, original: Cutter) -> Bool {
  new.shape == original.shape
    and new.diameter == original.diameter
    and not (new.reach < original.reach)
}

// Two cutters never become one.
pub spec fn is_one_to_one(matches: Map<Int, Match>) -> Bool {
  every a, first in matches {
    every b, second in matches {
      if a != b { first.to.tool != second.to.tool }
    }
  }
}

pub spec fn follows_choices(matches: Map<Int, Match>, choices: Choices) -> Bool {
  every tool, pair in matches {
    pair.is_chosen == choices.has(tool)
      and if choices.get(tool) is some(choice) { pair.to.tool == choice.tool }
  }
}

// Returns the matches by their tool numbers on the source machine.
//
// The cutters with a choice go first, and can only take that one. Each of the others takes the
// shortest free one that can replace it. That leaves the longer ones for the cutters that need
// them, so this only fails if there's no way to match them all as chosen.
pub fn match_cutters(
  needed: [Cutter],
  available: [Cutter],
  choices: Choices = Map(),
) -> Map<Int, Match> {
  claim if succeeds {
    every cutter in needed { result.has(cutter.tool) }
  }

  claim if succeeds {
    every tool, pair in result {
      pair.from.tool == tool
        and needed.has(pair.from)
        and available.has(pair.to)
        and cuts_like(pair.to, pair.from)
    }
  }

  claim if succeeds { is_one_to_one(result) and follows_choices(result, choices) }

  var matches = Map<Int, Match>(), unmatched = List<Unmatched>()
  for cutter in needed.sorted_by(each => (not choices.has(each.tool), each.reach, each.tool)) {
    choice = choices.get(cutter.tool)
    free = available.filter(each => will_do(each, cutter, choice) and not is_taken(each, matches))
    if free.min_by(each => (each.reach, each.tool)) is some(shortest) {
      matches[cutter.tool] = Match { from: cutter, to: shortest, is_chosen: choice is not none }
    } else {
      rivals = matches.values().filter(pair => will_do(pair.to, cutter, choice))
      unmatched.push(Unmatched { cutter, choice, rivals })
    }
  }

  if not unmatched.is_empty() { fail CannotMatch { unmatched } }
  matches
}

// A choice picks among the suitable cutters. It never makes one suitable.
fn will_do(new: Cutter, original: Cutter, choice: Cutter?) -> Bool {
  (choice is none or choice?.tool == new.tool) and new.can_replace(original)
}

fn is_taken(cutter: Cutter, matches: Map<Int, Match>) -> Bool {
  matches.any((_, pair) => pair.to.tool == cutter.tool)
}
