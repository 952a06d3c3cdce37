// What the machinist is told.
import unicode
import ./choosing { BadChoice }
import ./cutters { Cutter }
import ./matching { Choices, Match, Unmatched }
import ./mentions { StaleMention }
import ./problem { Problem }
import ./remap { Outcome }

// What was asked for: the program's file, the two machines, and the choices.
pub data Job { program: Text, is_in_place: Bool, from: Text, to: Text, choices: Choices }

type Warning = stale_mention(StaleMention) | ignored_choice(tool: Int, chosen: Int, why: WhyIgnored)
type WhyIgnored = not_needed | already_labeled

// Reports a run that succeeded. `tell` is given each message, in order.
pub fn success(job: Job, outcome: Outcome, show_table: fn(Str), tell: fn(Str)) {
  match outcome {
    :already_labeled => tell("{job.program} is already labeled for {job.to}, so it's unchanged")
    :remapped(done) => show_table(table_of_matches(job.from, job.to, done.matches))
  }

  each_warning(outcome, job.choices, warning => tell(warning.message(job)))
}

fn each_warning(outcome: Outcome, choices: Choices, warn: fn(Warning)) {
  if outcome is :remapped(done) {
    for mention in done.stale_mentions { warn(:stale_mention(mention)) }
  }

  for choice in choices.entry_list().sorted_by(entry => entry.key) {
    why = why_ignored(choice.key, outcome) else continue
    warn(:ignored_choice(choice.key, choice.value.tool, why))
  }
}

// Returns none if the choice for this tool was followed.
fn why_ignored(tool: Int, outcome: Outcome) -> WhyIgnored? {
  :remapped(done) = outcome else return :already_labeled
  if done.matches.any(pair => pair.from.tool == tool) { none } else { :not_needed }
}

fn Warning.message(self, job: Job) -> Text {
  match self {
    :stale_mention(mention) => at_line(
      job.program,
      if job.is_in_place { mention.new_line } else { mention.old_line },
      "warning: a comment still says T{mention.old_tool}, which is now T{mention.new_tool}",
    )
    :ignored_choice(tool, chosen, why) => {
      reason = match why {
        :not_needed => "doesn't need T{tool}"
        :already_labeled => "is already labeled for {job.to}"
      }

      "warning: the program {reason}, so {option(tool, chosen)} was ignored"
    }
  }
}

// A table to check against the machine before the first cut.
fn table_of_matches(from: Str, to: Str, pairs: [Match]) -> Text {
  var rows: List<List<Text>> = [[from, to, "cutter on {to}"]]
  for pair in pairs {
    rows.push([numbers(pair.from), numbers(pair.to), pair.to.description + mark(pair)])
  }

  unicode.format_table(rows, []).trim_end()
}

fn numbers(cutter: Cutter) -> Text {
  "T{cutter.tool} H{cutter.length_offset} D{cutter.radius_offset}"
}

fn mark(pair: Match) -> Str {
  if pair.is_chosen { " (chosen)" } else { "" }
}

pub fn why_unmatched(machine: Str, unmatched: Unmatched) -> Text {
  if unmatched.choice is some(choice) {
    return "{option(unmatched.cutter.tool, choice.tool)} can't be followed: "
      + "{machine}'s T{choice.tool} {objection(unmatched, choice)}"
  }

  var text = "{machine} has no cutter for T{unmatched.cutter.tool} ({unmatched.cutter.description})"
  for pair in unmatched.rivals {
    text += "; its T{pair.to.tool} already replaces T{pair.from.tool}{mark(pair)}"
  }

  text
}

fn objection(unmatched: Unmatched, choice: Cutter) -> Text {
  if unmatched.rivals is [pair] { return "already replaces T{pair.from.tool}{mark(pair)}" }

  original = unmatched.cutter
  fault = if choice.shape != original.shape {
    "is the wrong shape"
  } else if choice.diameter != original.diameter {
    "has the wrong diameter"
  } else {
    "has too little reach"
  }

  "({choice.description}) {fault} for T{original.tool} ({original.description})"
}

fn option(tool: Int, chosen: Int) -> Text { "--use T{tool}=T{chosen}" }

pub fn bad_choice(mistake: BadChoice) -> Text { "--use \"{mistake.typed}\": {mistake.reason}" }

pub fn problem(file: Str, found: Problem) -> Text { at_line(file, found.line, found.message) }

fn at_line(file: Str, line: Int, message: Str) -> Text { "{file}:{line}: {message}" }
