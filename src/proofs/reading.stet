part of reading

pub proof fn reads_byte(text: [u8], at: Int) {
  require 0 <= at < text.size
  claim read(text[..at + 1]) == read(text[..at]).after(text[at])
}

pub proof fn reads_blanks(text: [u8], start: Int, end: Int) {
  require 0 <= start <= end <= text.size, every at in start..end { is_blank(text[at]) }

  spec before = read(text[..start])
  spec after = read(text[..end])
  claim after.lines == before.lines and after.line == before.line
  claim (after.place == :in_comment) == (before.place == :in_comment)
  claim if before.line.last() is some(word) and word.number.is_empty() { after == before }

  if start < end {
    reads_blanks(text, start, end - 1)
    reads_byte(text, end - 1)
  }
}

pub proof fn reads_number(text: [u8], start: Int, end: Int) {
  require 0 <= start <= end <= text.size, every at in start..end { is_in_number(text[at]) }

  spec before = read(text[..start])

  require before.place == :in_word, before.line.last() is some(word) and word.number.is_empty()

  claim read(text[..end]) == before.with_number(text[start..end])

  if start < end {
    reads_number(text, start, end - 1)
    reads_byte(text, end - 1)
    prove text[start..end - 1] + [text[end - 1]] == text[start..end]
  }
}

pub proof fn reads_comment(text: [u8], start: Int, end: Int) {
  require 0 <= start <= end <= text.size, read(text[..start]).place == :in_comment
  require every at in start..end { text[at] != ')' and not ends_line(text[at]) }
  claim read(text[..end]) == read(text[..start])

  if start < end {
    reads_comment(text, start, end - 1)
    reads_byte(text, end - 1)
  }
}

pub proof fn keeps_lines(text: [u8], at: Int, end: Int) {
  require 0 <= at <= end <= text.size
  claim read(text[..at]).lines.is_prefix_of(read(text[..end]).lines)

  if at < end {
    keeps_lines(text, at, end - 1)
    reads_byte(text, end - 1)
  }
}
