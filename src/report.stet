// What the machinist is told.
import unicode
import ./choosing { BadChoice }
import ./cutters { Cutter }
import ./matching { Choices, Match, Unmatched }
import ./mentions { StaleMention }
import ./problem { Problem }

// A table to check against the machine before the first cut.
pub fn matches(from: Str, to: Str, pairs: [Match]) -> Text {
  var rows: List<List<Text>> = [[from, to, "cutter on {to}"]]
  for pair in pairs {
    rows.push([numbers(pair.from), numbers(pair.to), pair.to.description + mark(pair)])
  }

  unicode.format_table(rows, []).trim_end()
}

fn numbers(cutter: Cutter) -> Text {
  "T{cutter.tool} H{cutter.length_offset} D{cutter.radius_offset}"
}

fn mark(pair: Match) -> Str {
  if pair.is_chosen { " (chosen)" } else { "" }
}

pub fn why_unmatched(machine: Str, unmatched: Unmatched) -> Text {
  if unmatched.choice is some(choice) {
    return "{option(unmatched.cutter.tool, choice)} can't be followed: "
      + "{machine}'s T{choice.tool} {objection(unmatched, choice)}"
  }

  var text = "{machine} has no cutter for T{unmatched.cutter.tool} ({unmatched.cutter.description})"
  for pair in unmatched.rivals {
    text += "; its T{pair.to.tool} already replaces T{pair.from.tool}{mark(pair)}"
  }

  text
}

fn objection(unmatched: Unmatched, choice: Cutter) -> Text {
  if unmatched.rivals is [pair] { return "already replaces T{pair.from.tool}{mark(pair)}" }

  original = unmatched.cutter
  fault = if choice.shape != original.shape {
    "is the wrong shape"
  } else if choice.diameter != original.diameter {
    "has the wrong diameter"
  } else {
    "has too little reach"
  }

  "({choice.description}) {fault} for T{original.tool} ({original.description})"
}

fn option(tool: Int, choice: Cutter) -> Text { "--use T{tool}=T{choice.tool}" }

pub fn bad_choice(mistake: BadChoice) -> Text { "--use \"{mistake.typed}\": {mistake.reason}" }

pub fn ignored_choices(choices: Choices, pairs: [Match]) -> List<Text> {
  var ignored = choices.entry_list()
  ignored.retain(entry => not pairs.any(pair => pair.from.tool == entry.key))
  ignored.sorted_by(entry => entry.key).map(entry => {
    "warning: the program doesn't need T{entry.key}, so {option(entry.key, entry.value)} was ignored"
  })
}

pub fn late_choices(machine: Str, choices: Choices) -> List<Text> {
  choices.entry_list().sorted_by(entry => entry.key).map(entry => {
    "warning: the program is already labeled for {machine}, "
      + "so {option(entry.key, entry.value)} was ignored"
  })
}

pub fn stale_mention(mention: StaleMention, is_in_place: Bool) -> Problem {
  Problem {
    line: if is_in_place { mention.new_line } else { mention.old_line },
    message: "warning: a comment still says T{mention.old_tool}, which is now T{mention.new_tool}",
  }
}
