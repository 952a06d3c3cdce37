// Reads the machinist's choices of replacement, such as T2=T9. They're judged by the two lists
// alone, since one command line serves many programs. Whether a choice suits is left to the
// matching.
import ./cutters { Cutter }
import ./matching { Choices }
import ./tool_list { ToolList }

pub data BadChoice { typed: Text, reason: Text }
pub data BadChoices { mistakes: List<BadChoice> }

spec fn is_among(typed: Str, choices: Choices) -> Bool {
  sides(typed) is some((left, right))
    and left.parse_digits(10) is some(tool)
    and choices.get(tool) is some(choice)
    and right.parse_digits(10) == choice.tool
}

pub fn read(arguments: [Text], from: ToolList, to: ToolList) -> Choices {
  // No choice is dropped, or overwritten by another.
  claim if succeeds {
    every typed in arguments { is_among(typed, result) }
  }

  var choices: Choices = Map(), mistakes = List<BadChoice>()
  for at, typed in arguments {
    invariant if mistakes.is_empty() {
      every earlier in arguments[..at] { is_among(earlier, choices) }
    }

    (original, new) = read_choice(typed, from, to) catch e {
      mistakes.push(e)
      continue
    }

    if choices.has(original.tool) {
      mistakes.push(BadChoice { typed, reason: "there's already a choice for T{original.tool}" })
    } else {
      choices[original.tool] = new
    }
  }

  if not mistakes.is_empty() { fail BadChoices { mistakes } }
  choices
}

fn read_choice(typed: Str, from: ToolList, to: ToolList) -> (Cutter, Cutter) {
  (left, right) = sides(typed)
    else fail BadChoice { typed, reason: "expected a choice such as T2=T9" }
  (find_cutter(left, from, typed), find_cutter(right, to, typed))
}

// The digits on each side of the =.
fn sides(typed: Str) -> (Str, Str)? {
  (left, right) = typed.cut('=')
  (try tool_digits(left), try tool_digits(try right))
}

fn tool_digits(tool: Str) -> Str? {
  digits = try (tool.strip_prefix("T") else tool.strip_prefix("t"))
  if not digits.is_empty() and digits.bytes.all(byte => byte.is_digit()) { digits } else { none }
}

// No list has T0, or a number that's too long to read.
fn find_cutter(digits: Str, list: ToolList, typed: Str) -> Cutter {
  if digits.parse_digits(10) is some(tool) and list.cutters.get(tool) is some(cutter) {
    return cutter
  }

  fail BadChoice { typed, reason: "T{digits} isn't in the tool list of {list.machine}" }
}
