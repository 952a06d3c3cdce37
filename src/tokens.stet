// Splits a program into lines and tokens. Nothing is refused here, so that the setup comment can be
// found even in a program that's outside the subset.
//
// A program is bytes and not text, since comments from older controls needn't be UTF-8.

// Positions in the whole program.
pub data Span { start: Size, end: Size } where start <= end

// The span leaves out the line's ending, which is LF, CR LF or CR.
pub data Line { number: Int, span: Span, next_start: Size }

// A letter and its number, such as X-1.5. The letter is in upper case, however it was written.
pub data Word { letter: u8, number: Span }

pub type Token =
  | word(Word)
  | comment(Span)  // What's between the parentheses.
  | unclosed_comment
  | other(u8)

pub const blanks = ascii_set(" \t")
pub const line_endings = ascii_set("\r\n")
pub const digits = ascii_set("0123456789")
const byte_order_mark = "\u{feff}"

pub fn Span.of(self, source: [u8]) -> [u8] { source[@start..@end] }

// This is none if the span has anything but digits, or if they don't fit in an Int.
pub fn Span.whole_number(self, source: [u8]) -> Int? { Int.of(try @of(source).parse_digits(10)) }

// Where the first line begins.
pub fn start_of(source: [u8]) -> Size {
  if source.starts_with(byte_order_mark) { byte_order_mark.size } else { 0 }
}

pub fn each_line<E>(source: [u8], handle: fn(Line) fails E) {
  var start = start_of(source), number = 1
  while start < source.size {
    end = start + (source[start..].find_in(line_endings) else source.size - start)
    next_start = if source[end..].starts_with("\r\n") { end + 2 } else { min(end + 1, source.size) }
    handle(Line { number, span: Span { start, end }, next_start })
    start = next_start
    number += 1
  }
}

pub fn Line.tokens(self, source: [u8]) -> List<Token> {
  text = source[..@span.end]
  var tokens = List<Token>(), at = text.skip(@span.start, blanks)
  while at < text.size {
    (token, end) = read_token(text, at)
    tokens.push(token)
    at = text.skip(end, blanks)
  }

  tokens
}

// Passes on each comment's line number and contents.
pub fn each_comment<E>(source: [u8], handle: fn(Int, Span) fails E) {
  each_line(source, line => {
    if not line.span.of(source).has('(') { return }
    for token in line.tokens(source) {
      if token is :comment(span) { handle(line.number, span) }
    }
  })
}

// Returns the token and where it ends.
fn read_token(text: [u8], at: Size) -> (Token, Size) {
  first = text[at]
  if first == '(' {
    close = at + (text[at..].find(')') else return (:unclosed_comment, text.size))
    return (:comment(Span { start: at + 1, end: close }), close + 1)
  }

  if first.is_letter() and read_number(text, text.skip(at + 1, blanks)) is some(number) {
    return (:word(Word { letter: first.upper_ascii(), number }), number.end)
  }

  (:other(first), at + 1)
}

// Reads a number such as 12, -1.5, 2. or .25.
fn read_number(text: [u8], start: Size) -> Span? {
  whole = if text.get(start) is some('+' | '-') { start + 1 } else { start }
  point = text.skip(whole, digits)
  fraction = if text.get(point) == '.' { point + 1 } else { point }
  end = text.skip(fraction, digits)
  if point > whole or end > fraction { Span { start, end } } else { none }
}
