// Splits a program into lines and tokens. Nothing is refused here, so that the setup comment can be
// found even in a program that's outside the subset.
//
// A program is bytes and not text, since comments from older controls needn't be UTF-8.
part proofs/tokens

import ./reading {
  comments_of, ends_line, is_blank, is_in_number, is_line_start, is_mark, is_number_of, line_index,
  lines_of, read, word_index,
}

// Positions in the whole program.
pub data Span { start: Size, end: Size } where start <= end

// The span leaves out the line's ending, which is LF, CR LF or CR.
pub data Line { number: Int, span: Span, next_start: Size }

// A letter and its number, such as X-1.5. The letter is in upper case, however it was written.
pub data Word { letter: u8, number: Span }

pub type Token =
  | word(Word)
  | comment(Span)  // What's between the parentheses.
  | unclosed_comment
  | other(u8)

pub const blanks = ascii_set(" \t")
pub const line_endings = ascii_set("\r\n")
pub const digits = ascii_set("0123456789")
const comment_endings = ascii_set(")\r\n")
const byte_order_mark = "\u{feff}"

pub fn Span.of(self, source: [u8]) -> [u8] { source[@start..@end] }

// This is none if the span has anything but digits, or if they don't fit in an Int.
pub fn Span.whole_number(self, source: [u8]) -> Int? { Int.of(try @of(source).parse_digits(10)) }

// Where the first line begins.
pub fn start_of(source: [u8]) -> Size {
  claim result == reading.top_of(source)
  claim is_line_start(source, result) and read(source[..result]).lines.is_empty()

  if source.starts_with(byte_order_mark) { byte_order_mark.size } else { 0 }
}

// Tries each line in turn, and stops at the first that passes the test.
pub fn first_line_where(source: [u8], is_wanted: fn(Line) -> Bool) -> Line? {
  var start = start_of(source), number = 1
  while start < source.size {
    invariant start >= reading.top_of(source)

    line = line_at(source, start, number)
    if is_wanted(line) { return line }
    start = line.next_start
    number += 1
  }

  none
}

pub spec fn is_line(source: [u8], line: Line) -> Bool {
  line.span.end <= line.next_start <= source.size
    and every at in line.span.start..line.span.end { not ends_line(source[at]) }
    and every at in line.span.end..line.next_start { ends_line(source[at]) }
    and (line.span.end < line.next_start <= line.span.end + 2 or line.span.end == source.size)
}

pub fn line_at(source: [u8], start: Size, number: Int) -> Line {
  claim result.span.start == start and is_line(source, result)

  end = start + (source[start..].find_in(line_endings) else source.size - start)
  next_start = if source[end..].starts_with("\r\n") { end + 2 } else { min(end + 1, source.size) }
  Line { number, span: Span { start, end }, next_start }
}

pub spec fn is_plain(token: Token) -> Bool {
  token is :word(_) or (token is :other(byte) and is_mark(byte))
}

// The token is this word, which is `lines_of(source)[line][index]`.
pub spec fn spells(token: Token, word: reading.Word, source: [u8], line: Int, index: Int) -> Bool {
  if token is :other(byte) { return word.letter == byte }
  token is :word(found)
    and found.letter == word.letter
    and word.letter is 'A'..='Z'
    and source.slice(found.number.start, found.number.end) == word.number
    and is_number_of(word.letter, source, found.number.start, found.number.end)
    and line_index(source, found.number.start) == line
    and word_index(source, found.number.start) == index
}

// Nothing has been passed over between the line's start and `end`.
pub spec fn is_code_of(code: [Token], source: [u8], start: Int, end: Int) -> Bool {
  if not 0 <= start <= end <= source.size { return false }
  so_far = read(source[..end])
  so_far.lines == read(source[..start]).lines
    and so_far.line.size == code.size
    and every index, token in code {
      spells(token, so_far.line[index], source, so_far.lines.size, index)
    }
}

// The line's tokens, apart from its comments.
pub fn Line.code(self, source: [u8]) -> List<Token> {
  claim result.is_empty() or @span.start < @span.end
  claim if is_line(source, self) and is_line_start(source, @span.start) and result.all(is_plain) {
    is_code_of(result, source, @span.start, @span.end)
  }

  spec is_whole_line = is_line(source, self) and is_line_start(source, @span.start)
  text = source[..@span.end]
  var code = List<Token>(), at = text.skip(@span.start, blanks)
  proof reading.reads_blanks(source, @span.start, at)
  while at < text.size {
    invariant if is_whole_line
        and code.all(is_plain)
        and (at == text.size or not is_in_number(source[at])) {
      is_code_of(code, source, @span.start, at) and read(source[..at]).place != :in_comment
    }

    (token, end) = read_token(text, at)
    next = text.skip(end, blanks)
    proof reads_token(source, self, code, at, token, end, next)
    if token is not :comment(_) { code.push(token) }
    at = next
  }

  code
}

// Gives each comment's contents. `line` is the line of the last one.
pub data Comments { at: Size = 0, line: Int = 1 }

pub spec fn Comments.is_outside(self, source: [u8]) -> Bool {
  @at <= source.size and read(source[..@at]).place != :in_comment
}

pub fn Comments.next(edit self, source: [u8]) -> Span? {
  proved require @is_outside(source)
  spec earlier = comments_of(source[..old @at])
  claim if result is some(contents) {
    @is_outside(source)
      and reading.is_comment(source, contents.start, contents.end)
      and comments_of(source[..@at]) == earlier + [contents.of(source)]
  } else {
    comments_of(source) == earlier
  }

  var from = @at
  while source[from..].find('(') is some(offset) {
    // Only comments that aren't closed have been passed over.
    invariant from <= source.size and comments_of(source[..from]) == earlier

    start = from + offset + 1
    length = source[start..].find_in(comment_endings)
    proof {
      reading.finds_no_comment(source, from, start - 1)
      reading.opens_comment(source, start - 1, start + (length else source.size - start))
    }

    end = start + try length
    from = end + 1
    if source[end] == ')' {
      @line += count_line_endings(source[@at..start])
      @at = from
      return Span { start, end }
    }
  }

  proof reading.finds_no_comment(source, from, source.size)
  none
}

fn count_line_endings(text: [u8]) -> Int {
  var count = 0, previous: u8 = 0
  for byte in text {
    if byte == '\r' or (byte == '\n' and previous != '\r') { count += 1 }
    previous = byte
  }

  count
}

spec fn is_token(text: [u8], at: Int, token: Token, end: Int) -> Bool {
  if not 0 <= at < end <= text.size { return false }
  match token {
    :word(word) => text[at].upper_ascii() == word.letter
      and word.letter is 'A'..='Z'
      and at < word.number.start < word.number.end
      and word.number.end == end
      and every i in at + 1..word.number.start { is_blank(text[i]) }
      and every i in word.number.start..end { is_in_number(text[i]) }
    :comment(span) => text[at] == '('
      and span.start == at + 1
      and span.end == end - 1
      and text[end - 1] == ')'
      and every i in at + 1..end - 1 { text[i] != ')' }
    :unclosed_comment => text[at] == '('
      and end == text.size
      and every i in at..end { text[i] != ')' }
    :other(byte) => byte == text[at] and byte != '(' and end == at + 1
  }
}

// Returns the token and where it ends.
fn read_token(text: [u8], at: Size) -> (Token, Size) {
  require at < text.size
  claim is_token(text, at, result.0, result.1)

  first = text[at]
  if first == '(' {
    close = at + (text[at..].find(')') else return (:unclosed_comment, text.size))
    return (:comment(Span { start: at + 1, end: close }), close + 1)
  }

  if first.is_letter() and read_number(text, text.skip(at + 1, blanks)) is some(number) {
    return (:word(Word { letter: first.upper_ascii(), number }), number.end)
  }

  (:other(first), at + 1)
}

// Reads a number such as 12, -1.5, 2. or .25.
fn read_number(text: [u8], start: Size) -> Span? {
  whole = if text.get(start) is some('+' | '-') { start + 1 } else { start }
  point = text.skip(whole, digits)
  fraction = if text.get(point) == '.' { point + 1 } else { point }
  end = text.skip(fraction, digits)
  if point > whole or end > fraction { Span { start, end } } else { none }
}
