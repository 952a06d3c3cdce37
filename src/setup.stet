// The setup comment, which labels a program with its machine and may list its tools:
//
//     (SETUP MACHINE=VF2 VISE ON THE LEFT TOOLS=T1,T2)
//
// Only those two fields are rewritten. Elsewhere in a comment, D2 or H13 may well be a tool steel.
import ./blocks { Block, ToolWord }
import ./edits { Edit, adds_wordless_line }
import ./labels {
  after_key, is_setup_comment, key_position, label_of, machine_in, may_be_label_for, setup_comments,
}
import ./problem { Problem }
import ./reading { comments_of, fits_in_comment, is_line_end, top_of }
import ./tokens { Span, blanks, digits }
import ./tool_list { name_characters }

pub data Comment { line: Int, contents: Span, machine: Span }

const opening = "SETUP"
const separators = ascii_set(", \t")
const name_endings = ascii_set(",:; \t")

pub fn Comment.problem(self, message: Str) -> Problem { Problem { line: @line, message } }

pub spec fn Comment.is_in(self, source: [u8]) -> Bool {
  reading.is_comment(source, @contents.start, @contents.end)
    and @contents.start <= @machine.start < @machine.end <= @contents.end
    and is_setup_comment(source[@contents.start..@contents.end])
    and machine_in(source[@contents.start..@contents.end]) == source[@machine.start..@machine.end]
    and after_key(source[@contents.start..@contents.end], "MACHINE")
      == source[@machine.start..@contents.end]
}

// A setup comment begins with SETUP, and its next word is a MACHINE field. Case, blanks and marks
// don't matter, since a label that's overlooked would let a program be remapped twice. But a word
// between the two, as in SETUP BACKUP_MACHINE=VF2, makes it a note that may be of any machine.
pub fn find(source: [u8]) -> Comment? {
  claim if fails { label_of(source) is none }
  claim if succeeds {
    if result is some(comment) {
      comment.is_in(source) and label_of(source) == comment.machine.of(source)
    } else {
      setup_comments(source).is_empty()
    }
  }

  var found: Comment? = none, comments = tokens.Comments {}
  while comments.next(source) is some(contents) {
    invariant if found is some(first) {
      first.is_in(source) and setup_comments(source[..comments.at]) == [first.contents.of(source)]
    } else {
      setup_comments(source[..comments.at]).is_empty()
    }

    proof keeps_setup_comments(source, comments.at)
    comment = read_comment(source, comments.line, contents) else continue
    if found is some(first) {
      fail comment.problem("there's already a setup comment on line {first.line}")
    }

    found = comment
  }

  found
}

proof fn keeps_setup_comments(source: [u8], at: Int) {
  require 0 <= at <= source.size
  claim setup_comments(source[..at]).is_prefix_of(setup_comments(source))
  decreases source.size - at

  if at < source.size { keeps_setup_comments(source, at + 1) }
}

// Returns none if it isn't a setup comment.
fn read_comment(source: [u8], line: Int, contents: Span) -> Comment? {
  proved require reading.is_comment(source, contents.start, contents.end)
  spec text = source[contents.start..contents.end]
  claim if fails { is_setup_comment(text) and machine_in(text) is none }
  claim if succeeds {
    if result is some(comment) {
      comment.contents == contents and comment.is_in(source)
    } else {
      not is_setup_comment(text)
    }
  }

  after_setup = try end_of_opening(source, contents)
  field = try find_field(source, contents, "MACHINE")
  if may_have_word(source, after_setup, field.start) { return none }

  start = field.end
  end = start + (source[start..contents.end].find_in(name_endings) else contents.end - start)
  comment = Comment { line, contents, machine: Span { start, end } }
  if start == end {
    fail comment.problem("the setup comment doesn't name its machine")
  }

  if find_field(source, Span { start: end, end: contents.end }, "MACHINE") is not none {
    fail comment.problem("the setup comment names more than one machine")
  }

  comment
}

// Returns none unless the comment begins with SETUP.
fn end_of_opening(source: [u8], contents: Span) -> Int? {
  trimmed = contents.of(source).trim_start()
  if not trimmed.first_items(opening.size).equals_no_case_ascii(opening) { return none }
  start = contents.end - trimmed.size
  start + opening.size
}

// A comment's encoding isn't known, so any byte outside ASCII may be part of a word.
fn may_have_word(source: [u8], start: Int, end: Int) -> Bool {
  for at in start..end {
    if source[at].is_letter() or source[at] >= 128 { return true }
  }

  false
}

// A program with no setup comment is taken to be for `from`. This fails if a comment puts that in
// doubt.
pub fn check_unlabeled(source: [u8], from: Str, to: Str) {
  claim if succeeds {
    every note in comments_of(source) { not may_be_label_for(note, to) }
  }

  var comments = tokens.Comments {}
  while comments.next(source) is some(contents) {
    invariant every note in comments_of(source[..comments.at]) { not may_be_label_for(note, to) }

    if find_field(source, contents, "MACHINE") is not none or has_name(contents.of(source), to) {
      fail Problem {
        line: comments.line,
        message: "this comment may say which machine the program is for: "
          + "add (SETUP MACHINE={from}) if it's for {from}, "
          + "or (SETUP MACHINE={to}) if it's for {to}",
      }
    }
  }
}

fn has_name(text: [u8], name: Str) -> Bool {
  claim result == labels.names(text, name)

  for at in 0..text.size {
    if text[at..].first_items(name.size).equals_no_case_ascii(name)
        and not continues_word(text.get(at - 1))
        and not continues_word(text.get(at + name.size)) {
      return true
    }
  }

  false
}

fn continues_word(neighbor: u8?) -> Bool {
  neighbor is some(byte) and (byte.is_letter() or byte.is_digit())
}

// Finds the key, with its = or colon and any blanks. The value begins at the span's end.
fn find_field(source: [u8], contents: Span, key: Str) -> Span? {
  spec value = after_key(source[contents.start..contents.end], key)
  spec position = key_position(source[contents.start..contents.end], key)
  claim if result is some(field) {
    contents.start <= field.start <= field.end <= contents.end
      and position == field.start - contents.start
      and value == source[field.end..contents.end]
  } else {
    position is none and value is none
  }

  text = source[..contents.end]
  for at in contents.start..contents.end {
    invariant position
      == key_position(source[at..contents.end], key).map(offset => at - contents.start + offset)

    if text[at..].first_items(key.size).equals_no_case_ascii(key) {
      sign = text.skip(at + key.size, blanks)
      if text.get(sign) is some('=' | ':') {
        return Span { start: at, end: text.skip(sign + 1, blanks) }
      }
    }
  }

  none
}

pub spec fn Comment.encloses(self, span: Span) -> Bool {
  @contents.start <= span.start < span.end <= @contents.end
}

// The block has only a T, whose digits are in this comment.
pub spec fn Comment.lists(self, block: Block) -> Bool {
  block.tool is some(word)
    and @encloses(word.digits)
    and not block.changes_tool
    and block.length_offset is none
    and block.radius_offset is none
}

// Returns a block with a T for each tool in the list, which runs to the comment's end.
pub fn Comment.tools(self, source: [u8]) -> List<Block> {
  proved require @is_in(source)
  claim if succeeds {
    every block in result { @lists(block) }
  }

  text = source[..@contents.end]

  // The machine's name may itself end with TOOLS.
  field =
    find_field(source, Span { start: @machine.end, end: @contents.end }, "TOOLS") else return []
  var tools = List<Block>(), at = field.end
  while at < text.size {
    span = Span { start: at + 1, end: text.skip(at + 1, digits) }
    if text[at] is 'T' | 't' and span.whole_number(source) is some(number) {
      tools.push(Block { line: @line, tool: ToolWord { number, digits: span } })
      at = text.skip(span.end, separators)
    } else {
      fail @problem("expected the setup comment to end with a list such as TOOLS=T1,T2")
    }
  }

  tools
}

// The edit changes some of the setup comment's contents, and they're still a comment.
pub spec fn is_inside(change: Edit, source: [u8]) -> Bool {
  edits.stays_in_comment(change, source) and any contents: Span {
    reading.is_comment(source, contents.start, contents.end)
      and is_setup_comment(source[contents.start..contents.end])
      and contents.start <= change.span.start
      and change.span.end <= contents.end
  }
}

pub proof fn encloses_edit(comment: Comment, change: Edit, source: [u8]) {
  claim if comment.is_in(source)
      and comment.encloses(change.span)
      and (every byte in change.text.bytes { fits_in_comment(byte) }) {
    is_inside(change, source)
  }

  if comment.is_in(source) and comment.encloses(change.span) {
    reading.opens_comment(source, comment.contents.start - 1, change.span.start)
  }
}

// The edit gives a line of its own to a setup comment, in a program that had none.
pub spec fn is_new_label(change: Edit, source: [u8], machine: [u8]) -> Bool {
  text = "(SETUP MACHINE=" + machine + ")"
  newlines: [[u8]] = ["\n", "\r", "\r\n"]
  setup_comments(source).is_empty()
    and adds_wordless_line(change, source)
    and any newline in newlines {
      change.text.bytes == newline + text or change.text.bytes == text + newline
    }
}

// The edit that labels the program for this machine, by adding a comment if there's none.
pub fn label(source: [u8], comment: Comment?, machine: Str) -> Edit {
  proved require every byte in machine.bytes { name_characters.has(byte) }
  proved require if comment is some(found) {
    found.is_in(source)
  } else {
    setup_comments(source).is_empty()
  }

  claim is_inside(result, source) or is_new_label(result, source, machine) by {
    if comment is some(found) { encloses_edit(found, result, source) }
  }

  if comment is some(found) { return Edit { span: found.machine, text: machine } }

  text = "(SETUP MACHINE={machine})"
  newline = first_line_ending(source)
  spec contents = "SETUP MACHINE=" + machine.bytes
  if end_of_preamble(source) is some(end) {
    proof {
      reading.reads_newline(source[..end], newline)
      reading.reads_whole_comment(source[..end] + newline.bytes, contents)
    }

    Edit { span: Span { start: end, end }, text: "{newline}{text}" }
  } else {
    start = tokens.start_of(source)
    proof {
      reading.reads_whole_comment(source[..start], contents)
      reading.reads_newline(source[..start] + text.bytes, newline)
    }

    Edit { span: Span { start, end: start }, text: "{text}{newline}" }
  }
}

// The preamble is the opening % and the program's number, which a control expects to come first.
fn end_of_preamble(source: [u8]) -> Size? {
  claim if result is some(at) {
    top_of(source) < at <= source.size and is_line_end(source, at)
  }

  var end: Size? = none
  _ = tokens.first_line_where(source, line => {
    code = line.code(source)
    has_number = code.any(token => token is :word(word) and word.letter == 'O')
    if has_number or (end is none and code is [:other('%')]) { end = line.span.end }
    code.any(token => token is :word(_))
  })

  end
}

fn first_line_ending(source: [u8]) -> Str {
  claim result == "\n" or result == "\r" or result == "\r\n"

  at = source.find_in(tokens.line_endings) else return "\n"
  if source[at..].starts_with("\r\n") { "\r\n" } else if source[at] == '\r' { "\r" } else { "\n" }
}
