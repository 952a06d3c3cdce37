import ./remap
import ./samples { new_mill, old_csv }
import ./tool_list

fn stale_in(comment: Str, from: Str = "OLD") -> List<StaleMention> {
  list = tool_list.read(old_csv.replace("OLD", from))
  :remapped(done) = remap.remap("({comment})\nT1 M6\nM30", list, new_mill())
    else panic("the program was left alone")
  done.stale_mentions
}

test "a tool is found however it's spelled, and whatever isn't a letter comes before it" {
  before = each("", "ROUGH", "N1000", "T9", "OP 10", "WEAR..")
  mark = u8(each(32..127))
  if mark.is_letter() or mark == ')' { return }
  for name in ["T1", "t01", "T 1", "T1M6", "TOOL1", "Tool 1", "TOOL #1", "TOOL - 1", "TOOL: 1"] {
    expect stale_in("{before}{Char(mark)}{name}")
      == [StaleMention { old_line: 1, new_line: 2, old_tool: 1, new_tool: 2 }]
  }
}

test "a longer word, an alloy or another number isn't the tool" {
  expect stale_in(each("SLOT1", "CUT 1", "STOOL 1", "6061-T1", "AL6061-T1", "T10", "T=1", "TOOL"))
    == []
}

test "a name that's rewritten isn't stale" {
  name = each("T1", "HAAS-T1")
  expect stale_in("SETUP MACHINE={name} TOOLS=T1", from: name) == []
}
