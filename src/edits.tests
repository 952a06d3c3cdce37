import ./samples { blocks_of }

fn with_tool_number(source: Str, number: Int) -> Text {
  var blocks = blocks_of(source)
  for edit block in blocks {
    if edit block.tool is some(word) { word.number = number }
  }

  apply(source, for_blocks(source, blocks)).utf8_lossy()
}

expect with_tool_number("n5 t 1m6 (T1)\r\nT12 H03 D0 X1.", 7) == "n5 t 7m6 (T1)\r\nT7 H03 D0 X1."
expect with_tool_number("T01\nT001\nT1", 7) == "T07\nT007\nT7"
expect with_tool_number("T01\nT001\nT1", 104) == "T104\nT104\nT104"
expect with_tool_number("", 7) == ""

test "an edit can insert, replace or remove" {
  edits = [
    Edit { span: Span { start: 0, end: 0 }, text: "<" },
    Edit { span: Span { start: 0, end: 1 }, text: "AA" },
    Edit { span: Span { start: 2, end: 3 }, text: "" },
  ]
  expect apply("abcd", edits) == "<AAbd".bytes
}
