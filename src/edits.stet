// A program is never printed back from its blocks. It's copied, with a few spans replaced, so that
// its spacing, spelling and line endings stay as the machinist left them.
import ./blocks { Block, Call }
import ./tokens { Span, digits }

pub data Edit { span: Span, text: Text }

// The edits that write these blocks' numbers over the old ones.
pub fn for_blocks(source: [u8], blocks: [Block]) -> List<Edit> {
  var edits = List<Edit>()
  for block in blocks {
    if block.tool is some(call) { edits.push(for_call(source, 'T', call)) }
    if block.length_offset is some(call) { edits.push(for_call(source, 'H', call)) }
    if block.radius_offset is some(call) { edits.push(for_call(source, 'D', call)) }
  }

  edits
}

// A number with a leading zero keeps its width, so T01 becomes T07 and not T7.
pub fn for_call(source: [u8], letter: u8, call: Call) -> Edit {
  // Even a slip in the reader can't make this overwrite a coordinate, a feed or a speed.
  require call.digits.of(source).all(byte => digits.has(byte))
  require source[..call.digits.start].trim_end().last()?.upper_ascii() == letter

  written = call.digits.of(source)
  width = if written.starts_with("0") { written.size } else { 1 }
  Edit { span: call.digits, text: call.number.zero_pad(width) }
}

// The source, with each edit's span replaced by its text, and every other byte as it was.
spec fn spliced(source: [u8], edits: [Edit], end: Int) -> [u8] {
  last = edits.last() else return source.slice(0, end) else []
  spliced(source, edits[..edits.size - 1], last.span.start)
    + last.text.bytes
    + (source.slice(last.span.end, end) else [])
}

pub fn apply(source: [u8], edits: [Edit]) -> List<u8> {
  require every at in 1..edits.size { edits[at - 1].span.end <= edits[at].span.start }
  claim result == spliced(source, edits, source.size)

  var output = List<u8>(), copied: Size = 0
  for at, change in edits {
    invariant every end in copied..=source.size {
      output + source[copied..end] == spliced(source, edits[..at], end)
    }

    output.extend(source[copied..change.span.start])
    output.extend(change.text)
    copied = change.span.end
  }

  output.extend(source[copied..])
  output
}
