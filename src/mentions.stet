// A note such as (T1 ROUGHER) is the machinist's, and isn't rewritten. But it could mislead whoever
// sets up the other machine, so it's pointed out.
import ./edits { Edit }
import ./matching { Match }
import ./tokens { Span, blanks, digits }

pub data StaleMention { old_line: Int, new_line: Int, old_tool: Int, new_tool: Int }

const marks_after_tool = ascii_set(" \t#-:=")

// `new_label_at` is where a line was added for the label, if the program had none.
pub fn find_stale(
  source: [u8],
  matches: Map<Int, Match>,
  changes: [Edit],
  new_label_at: Size?,
) -> List<StaleMention> {
  var rewritten = Set<Int>()
  for change in changes {
    for at in change.span.start..change.span.end { rewritten.add(at) }
  }

  var stale = List<StaleMention>(), comments = tokens.Comments {}
  while comments.next(source) is some(contents) {
    old_line = comments.line
    has_moved = new_label_at is some(position) and position < contents.start
    new_line = if has_moved { old_line + 1 } else { old_line }
    for at in contents.start..contents.end {
      number = tool_digits(source, at) else continue
      old_tool = number.whole_number(source) else continue
      pair = matches.get(old_tool) else continue
      if pair.to.tool != old_tool and not rewritten.has(number.start) {
        stale.push(StaleMention { old_line, new_line, old_tool, new_tool: pair.to.tool })
      }
    }
  }

  stale
}

// The position is inside a comment. The end of a longer word, as in SLOT1, isn't a tool.
fn tool_digits(source: [u8], at: Size) -> Span? {
  if source[at] is not 'T' | 't' or source[at - 1].is_letter() { return none }
  if ends_with_alloy(source[..at]) { return none }
  start = if source[at..].first_items(4).equals_no_case_ascii("TOOL") {
    source.skip(at + 4, marks_after_tool)
  } else {
    source.skip(at + 1, blanks)
  }

  Span { start, end: source.skip(start, digits) }
}

// The T in 6061-T6 is a temper. But N1000 is a line's number, and O1000 a program's.
fn ends_with_alloy(text: [u8]) -> Bool {
  ending = text.last_items(6)
  ending is [first, _, _, _, _, '-']
    and first.upper_ascii() is not 'N' | 'O'
    and ending[1..5].all(byte => digits.has(byte))
}
