// What a program says, for claims to use. It's read one byte at a time, as a control reads a tape.
// None of this is built, and it shares nothing with the code that it checks.
part proofs/reading

// The letter is in upper case. A mark such as / counts as a letter, and so does any stray byte.
pub spec data Word { letter: u8, number: [u8] }

pub type Place = between_words | in_word | in_comment

// The lines that have been read, and the words so far of the next one.
pub spec data Reading { lines: [[Word]], line: [Word], place: Place }

pub spec fn ends_line(byte: u8) -> Bool { byte is '\n' | '\r' }
pub spec fn is_blank(byte: u8) -> Bool { byte is ' ' | '\t' }
pub spec fn is_mark(byte: u8) -> Bool { byte is '%' | '/' | ';' }
pub spec fn fits_in_comment(byte: u8) -> Bool { byte != ')' and not ends_line(byte) }
pub spec fn is_in_number(byte: u8) -> Bool { byte is '0'..='9' | '+' | '-' | '.' }

// The words of each line, leaving out the lines that have only comments and marks.
pub spec fn lines_of(text: [u8]) -> [[Word]] { read(text).finished() }

pub spec fn read(text: [u8]) -> Reading {
  last = text.last() else return Reading { lines: [], line: [], place: :between_words }
  read(text[..text.size - 1]).after(last)
}

pub spec fn Reading.finished(self) -> [[Word]] {
  if @line.all(word => is_mark(word.letter)) { @lines } else { @lines + [@line] }
}

pub spec fn Reading.after(self, byte: u8) -> Reading {
  if ends_line(byte) {
    return Reading { lines: @finished(), line: [], place: :between_words }
  }

  if @place == :in_comment {
    return if byte == ')' { Reading { ..self, place: :between_words } } else { self }
  }

  if byte == '(' { return Reading { ..self, place: :in_comment } }
  if @place == :in_word and @line.last() is some(word) {
    if is_in_number(byte) { return @with_number(word.number + [byte]) }
    if is_blank(byte) and word.number.is_empty() { return self }
  }

  // The high bytes are for a byte order mark.
  if is_blank(byte) or byte >= 128 { return Reading { ..self, place: :between_words } }
  Reading {
    ..self,
    line: @line + [Word { letter: byte.upper_ascii(), number: [] }],
    place: :in_word,
  }
}

pub spec fn Reading.with_number(self, number: [u8]) -> Reading {
  word = @line.last() else return self
  Reading { ..self, line: @line[..@line.size - 1] + [Word { letter: word.letter, number }] }
}

// Where in `lines_of` the word is whose number begins at this position.
pub spec fn line_index(text: [u8], at: Int) -> Int { read(text.slice(0, at) else []).lines.size }
pub spec fn word_index(text: [u8], at: Int) -> Int { read(text.slice(0, at) else []).line.size - 1 }

// These positions hold the whole of a word's number.
pub spec fn is_number_of(letter: u8, text: [u8], start: Int, end: Int) -> Bool {
  opaque
  0 <= start < end <= text.size
    and read(text[..start]).place == :in_word
    and read(text[..start]).line.last() == Word { letter, number: [] }
    and text[start..end].all(is_in_number)
    and (end == text.size or not is_in_number(text[end]))
}

pub spec fn is_line_start(text: [u8], at: Int) -> Bool {
  0 <= at <= text.size
    and read(text[..at]).line.is_empty()
    and read(text[..at]).place == :between_words
}

pub spec fn is_line_end(text: [u8], at: Int) -> Bool {
  at == text.size or (text.get(at) is some(byte) and ends_line(byte))
}

// Where the text begins, after any byte order mark.
pub spec fn top_of(text: [u8]) -> Int {
  if text.starts_with([0xef, 0xbb, 0xbf]) { 3 } else { 0 }
}

// What's between the parentheses of each comment that's closed.
pub spec fn comments_of(text: [u8]) -> [[u8]] {
  last = text.last() else return []
  most = text[..text.size - 1]
  if last == ')' and read(most).place == :in_comment {
    comments_of(most) + [open_comment(most)]
  } else {
    comments_of(most)
  }
}

pub spec fn open_comment(text: [u8]) -> [u8] {
  last = text.last() else return []
  most = text[..text.size - 1]
  if read(most).place == :in_comment { open_comment(most) + [last] } else { [] }
}

// These positions hold what's between a comment's parentheses.
pub spec fn is_comment(text: [u8], start: Int, end: Int) -> Bool {
  0 < start <= end < text.size
    and text[start - 1] == '('
    and text[end] == ')'
    and read(text[..start - 1]).place != :in_comment
    and every at in start..end { fits_in_comment(text[at]) }
}
