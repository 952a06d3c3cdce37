// A program is never printed back from its blocks. It's copied, with a few spans replaced, so that
// its spacing, spelling and line endings stay as the machinist left them.
part proofs/edits

import ./blocks { Block, ToolWord }
import ./reading {
  Word, ends_line, is_in_number, is_number_of, line_index, lines_of, read, word_index,
}
import ./tokens { Span, digits }

pub data Edit { span: Span, text: Text }

// The edit writes the word's number, and nothing but digits, just where its old digits were.
pub spec fn writes(change: Edit, word: ToolWord?) -> Bool {
  opaque
  word is some(found)
    and change.span == found.digits
    and change.text.size > 0
    and (every byte in change.text.bytes { byte is '0'..='9' })
    and change.text.bytes.parse_digits(10) == found.number
}

pub spec fn writes_tool_word_of(change: Edit, block: Block) -> Bool {
  writes(change, block.tool)
    or writes(change, block.length_offset)
    or writes(change, block.radius_offset)
}

pub spec fn is_written(word: ToolWord?, edits: [Edit]) -> Bool {
  word is none or any change in edits { writes(change, word) }
}

// The edits that write these blocks' numbers over the old ones.
pub fn for_blocks(source: [u8], blocks: [Block]) -> List<Edit> {
  claim every change in result {
    any block in blocks { writes_tool_word_of(change, block) }
  }

  claim every block in blocks {
    is_written(block.tool, result)
      and is_written(block.length_offset, result)
      and is_written(block.radius_offset, result)
  }

  var edits = List<Edit>()
  for block in blocks {
    if block.tool is some(word) { edits.push(for_tool_word(source, 'T', word)) }
    if block.length_offset is some(word) { edits.push(for_tool_word(source, 'H', word)) }
    if block.radius_offset is some(word) { edits.push(for_tool_word(source, 'D', word)) }
  }

  edits
}

// A number with a leading zero keeps its width, so T01 becomes T07 and not T7.
pub fn for_tool_word(source: [u8], letter: u8, word: ToolWord) -> Edit {
  // Even a slip in the reader can't make this overwrite a coordinate, a feed or a speed.
  require word.digits.of(source).all(byte => digits.has(byte))
  require source[..word.digits.start].trim_end().last()?.upper_ascii() == letter
  claim writes(result, word)

  written = word.digits.of(source)
  width = if written.starts_with("0") { written.size } else { 1 }
  Edit { span: word.digits, text: word.number.zero_pad(width) }
}

// The source, with each edit's span replaced by its text, and every other byte as it was.
pub spec fn spliced(source: [u8], edits: [Edit], end: Int) -> [u8] {
  last = edits.last() else return source.slice(0, end) else []
  spliced(source, edits[..edits.size - 1], last.span.start)
    + last.text.bytes
    + (source.slice(last.span.end, end) else [])
}

// The edit replaces the whole of one word's number with another number.
pub spec fn replaces_number(change: Edit, source: [u8]) -> Bool {
  opaque
  (is_number_of('T', source, change.span.start, change.span.end)
      or is_number_of('H', source, change.span.start, change.span.end)
      or is_number_of('D', source, change.span.start, change.span.end))
    and change.text.size > 0
    and every byte in change.text.bytes { is_in_number(byte) }
}

// The edit is inside a comment, and doesn't move the comment's end.
pub spec fn stays_in_comment(change: Edit, source: [u8]) -> Bool {
  change.span.start < change.span.end <= source.size
    and read(source[..change.span.start]).place == :in_comment
    and (every at in change.span.start..change.span.end { reading.fits_in_comment(source[at]) })
    and (every byte in change.text.bytes { reading.fits_in_comment(byte) })
}

// The edit adds a line with no words, either at the top or after a line's last byte.
pub spec fn adds_wordless_line(change: Edit, source: [u8]) -> Bool {
  at = change.span.start
  if change.span.end != at or at > source.size { return false }
  if at <= reading.top_of(source) {
    reading.is_line_start(source, at)
      and read(source[..at] + change.text.bytes) == read(source[..at])
  } else {
    reading.is_line_end(source, at)
      and change.text.size > 0
      and ends_line(change.text.bytes[0])
      and read(source[..at] + change.text.bytes) == read(source[..at]).after('\n')
  }
}

pub spec fn is_harmless(change: Edit, source: [u8]) -> Bool {
  opaque
  replaces_number(change, source)
    or stays_in_comment(change, source)
    or adds_wordless_line(change, source)
}

pub spec fn replaces_word(change: Edit, source: [u8], line: Int, index: Int) -> Bool {
  replaces_number(change, source)
    and line_index(source, change.span.start) == line
    and word_index(source, change.span.start) == index
}

// The programs have the same words on the same lines, but for the numbers that the edits replace.
pub spec fn differs_only_by(
  edits: [Edit],
  source: [u8],
  before: [[Word]],
  after: [[Word]],
) -> Bool {
  after.size == before.size and every line, words in before {
    after[line].size == words.size and every index, word in words {
      after[line][index]
        == Word { ..word, number: new_text(edits, source, line, index) else word.number }
    }
  }
}

pub spec fn new_text(edits: [Edit], source: [u8], line: Int, index: Int) -> [u8]? {
  claim if result is some(text) {
    any change in edits {
      replaces_word(change, source, line, index) and change.text.bytes == text
    }
  } else {
    every change in edits { not replaces_word(change, source, line, index) }
  }

  last = try edits.last()
  if new_text(edits[..edits.size - 1], source, line, index) is some(text) { return text }
  if replaces_word(last, source, line, index) { last.text.bytes } else { none }
}

pub fn apply(source: [u8], edits: [Edit]) -> List<u8> {
  require every at in 1..edits.size { edits[at - 1].span.end <= edits[at].span.start }
  claim result == spliced(source, edits, source.size)
  claim if (every change in edits { is_harmless(change, source) }) {
    differs_only_by(edits, source, lines_of(source), lines_of(result))
  } by {
    reads_spliced(source, edits, source.size, [])
  }

  var output = List<u8>(), copied: Size = 0
  for at, change in edits {
    invariant every end in copied..=source.size {
      output + source[copied..end] == spliced(source, edits[..at], end)
    }

    output.extend(source[copied..change.span.start])
    output.extend(change.text)
    copied = change.span.end
  }

  output.extend(source[copied..])
  output
}
