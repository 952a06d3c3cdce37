part of reading

pub proof fn reads_byte(text: [u8], at: Int) {
  require 0 <= at < text.size
  claim read(text[..at + 1]) == read(text[..at]).after(text[at])
}

pub proof fn reads_blanks(text: [u8], start: Int, end: Int) {
  require 0 <= start <= end <= text.size, every at in start..end { is_blank(text[at]) }

  spec before = read(text[..start])
  spec after = read(text[..end])
  claim after.lines == before.lines and after.line == before.line
  claim (after.place == :in_comment) == (before.place == :in_comment)
  claim if before.line.last() is some(word) and word.number.is_empty() { after == before }

  if start < end { reads_blanks(text, start, end - 1) }
}

pub proof fn reads_number(text: [u8], start: Int, end: Int) {
  require 0 <= start <= end <= text.size, every at in start..end { is_in_number(text[at]) }

  spec before = read(text[..start])

  require before.place == :in_word, before.line.last() is some(word) and word.number.is_empty()

  claim read(text[..end]) == before.with_number(text[start..end])

  if start < end { reads_number(text, start, end - 1) }
}

pub proof fn reads_comment(text: [u8], start: Int, end: Int) {
  require 0 <= start <= end <= text.size, read(text[..start]).place == :in_comment
  require every at in start..end { text[at] != ')' and not ends_line(text[at]) }
  claim read(text[..end]) == read(text[..start])

  if start < end { reads_comment(text, start, end - 1) }
}

pub proof fn keeps_lines(text: [u8], at: Int, end: Int) {
  require 0 <= at <= end <= text.size
  claim read(text[..at]).lines.is_prefix_of(read(text[..end]).lines)

  if at < end { keeps_lines(text, at, end - 1) }
}

pub proof fn reads_last(text: [u8], rest: [u8]) {
  require rest.size > 0
  claim read(text + rest) == read(text + rest[..rest.size - 1]).after(rest[rest.size - 1])
}

pub proof fn reads_on_alike(a: [u8], b: [u8], rest: [u8]) {
  require read(a) == read(b)
  claim read(a + rest) == read(b + rest)

  if rest.size > 0 {
    reads_on_alike(a, b, rest[..rest.size - 1])
    reads_last(a, rest)
  }
}

pub proof fn reads_more_comment(text: [u8], more: [u8]) {
  require read(text).place == :in_comment, every byte in more { fits_in_comment(byte) }
  claim read(text + more) == read(text)
}

pub proof fn reads_more_number(text: [u8], more: [u8]) {
  require read(text).place == :in_word,
    read(text).line.last() is some(word) and word.number.is_empty()
  require every byte in more { is_in_number(byte) }
  claim read(text + more) == read(text).with_number(more)
}

// A line ending makes no difference just before another, or at the end.
pub proof fn ignores_line_ending(a: [u8], b: [u8], rest: [u8]) {
  require read(b) == read(a).after('\n'), is_line_end(rest, 0)
  claim lines_of(b + rest) == lines_of(a + rest)

  if rest.size > 0 { reads_on_alike(a + rest[..1], b + rest[..1], rest[1..]) }
}

pub spec fn words_differ_at(was: [Word], now: [Word], index: Int, number: [u8]) -> Bool {
  0 <= index < was.size
    and not is_mark(was[index].letter)
    and now == was.with_item_at(index, Word { ..was[index], number })
}

pub spec fn lines_differ_at(
  was: [[Word]],
  now: [[Word]],
  line: Int,
  index: Int,
  number: [u8],
) -> Bool {
  0 <= line < was.size
    and now.size == was.size
    and words_differ_at(was[line], now[line], index, number)
    and every other in 0..was.size { other == line or now[other] == was[other] }
}

// The readings differ in one word's number, which is complete.
spec fn differ_at(was: Reading, now: Reading, line: Int, index: Int, number: [u8]) -> Bool {
  opaque
  was.place == now.place
    and if line == was.lines.size {
      now.lines == was.lines and words_differ_at(was.line, now.line, index, number)
    } else {
      now.line == was.line and lines_differ_at(was.lines, now.lines, line, index, number)
    }
}

spec fn is_reading_word(state: Reading, line: Int, index: Int) -> Bool {
  state.place == :in_word and state.lines.size == line and state.line.size == index + 1
}

proof fn goes_on_differing(
  was: Reading,
  now: Reading,
  line: Int,
  index: Int,
  number: [u8],
  byte: u8,
) {
  require differ_at(was, now, line, index, number)
  require if is_reading_word(was, line, index) {
    not is_in_number(byte) and number.size > 0 and was.line[index].number.size > 0
  }

  claim differ_at(was.after(byte), now.after(byte), line, index, number)
  claim not is_reading_word(was.after(byte), line, index)
}

proof fn keeps_differing(a: [u8], b: [u8], rest: [u8], line: Int, index: Int, number: [u8]) {
  require differ_at(read(a), read(b), line, index, number), is_reading_word(read(a), line, index)
  require number.size > 0,
    read(a).line[index].number.size > 0,
    rest.size == 0 or not is_in_number(rest[0])
  claim differ_at(read(a + rest), read(b + rest), line, index, number)
  claim rest.size == 0 or not is_reading_word(read(a + rest), line, index)

  if rest.size > 0 {
    most = rest[..rest.size - 1]
    keeps_differing(a, b, most, line, index, number)
    goes_on_differing(read(a + most), read(b + most), line, index, number, rest[rest.size - 1])
  }
}

// Replacing a word's whole number changes nothing else that's read.
pub proof fn reads_new_number(text: [u8], was: [u8], now: [u8], rest: [u8]) {
  spec state = read(text)

  require state.place == :in_word,
    state.line.last() is some(word) and word.number.is_empty() and not is_mark(word.letter)
  require was.size > 0, now.size > 0, rest.size == 0 or not is_in_number(rest[0])
  require (every byte in was { is_in_number(byte) }), every byte in now { is_in_number(byte) }

  claim lines_differ_at(
    lines_of(text + was + rest),
    lines_of(text + now + rest),
    state.lines.size,
    state.line.size - 1,
    now,
  )

  reads_more_number(text, was)
  keeps_differing(text + was, text + now, rest, state.lines.size, state.line.size - 1, now)
}

pub proof fn finds_no_comment(text: [u8], start: Int, end: Int) {
  require 0 <= start <= end <= text.size, read(text[..start]).place != :in_comment
  require every at in start..end { text[at] != '(' }
  claim read(text[..end]).place != :in_comment
    and comments_of(text[..end]) == comments_of(text[..start])

  if start < end { finds_no_comment(text, start, end - 1) }
}

pub proof fn opens_comment(text: [u8], open: Int, end: Int) {
  require 0 <= open < end <= text.size, read(text[..open]).place != :in_comment, text[open] == '('
  require every at in open + 1..end { fits_in_comment(text[at]) }
  claim read(text[..end]).place == :in_comment
    and comments_of(text[..end]) == comments_of(text[..open])
  claim open_comment(text[..end]) == text[open + 1..end]

  if open + 1 < end { opens_comment(text, open, end - 1) }
}

pub proof fn reads_newline(text: [u8], newline: [u8]) {
  require 1 <= newline.size <= 2, every byte in newline { ends_line(byte) }
  claim read(text + newline) == read(text).after('\n')
}

pub proof fn reads_whole_comment(text: [u8], contents: [u8]) {
  require read(text).place == :between_words, every byte in contents { fits_in_comment(byte) }
  claim read(text + (['('] + contents + [')'])) == read(text)

  reads_more_comment(text + ['('], contents)
}
