// A note such as (T1 ROUGHER) is the machinist's, and isn't rewritten. But it could mislead whoever
// sets up the other machine, so it's pointed out.
import ./edits { Edit }
import ./matching { Match }
import ./tokens { Span, digits }
import ./tool_list { name_characters }

pub data StaleMention { line: Int, old_tool: Int, new_tool: Int }

pub fn find_stale(source: [u8], matches: Map<Int, Match>, changes: [Edit]) -> List<StaleMention> {
  rewritten = Set.of(changes.map(change => change.span.start))
  var stale = List<StaleMention>(), comments = tokens.Comments {}
  while comments.next(source) is some(contents) {
    for at in contents.start..contents.end {
      old_tool = tool_at(source, at) else continue
      pair = matches.get(old_tool) else continue
      if pair.to.tool != old_tool and not rewritten.has(at + 1) {
        stale.push(StaleMention { line: comments.line, old_tool, new_tool: pair.to.tool })
      }
    }
  }

  stale
}

// The position is inside a comment. The end of a longer word, as in SLOT1 or 6061-T6, isn't a tool.
fn tool_at(source: [u8], at: Size) -> Int? {
  if source[at] is not 'T' | 't' or name_characters.has(source[at - 1]) { return none }
  Span { start: at + 1, end: source.skip(at + 1, digits) }.whole_number(source)
}
