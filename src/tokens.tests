fn each_line(source: [u8], handle: fn(Line)) {
  _ = first_line_where(source, line => {
    handle(line)
    false
  })
}

// A line's code, with its comments left in.
fn Line.tokens(self, source: [u8]) -> List<Token> {
  text = source[..@span.end]
  var tokens = List<Token>(), at = text.skip(@span.start, blanks)
  while at < text.size {
    (token, end) = read_token(text, at)
    tokens.push(token)
    at = text.skip(end, blanks)
  }

  tokens
}

// Shows each line's tokens, with a | after each line.
fn shown(source: [u8]) -> Text {
  var parts = List<Text>()
  each_line(source, line => {
    for token in line.tokens(source) {
      parts.push(match token {
        :word(word) => "{Char(word.letter)}={word.number.of(source).utf8_lossy()}"
        :comment(span) => "<{span.of(source).utf8_lossy()}>"
        :unclosed_comment => "unclosed"
        :other(byte) => "?{Char(byte)}"
      })
    }

    parts.push("|")
  })

  parts.join(" ")
}

expect shown("G01x-1.5Y.25 z+2.\tT 07") == "G=01 X=-1.5 Y=.25 Z=+2. T=07 |"
expect shown("T1(T2 M6)M6()") == "T=1 <T2 M6> M=6 <> |"
expect shown("(A (B) C)") == "<A (B> ?C ?) |"
expect shown("(T1\nT2)") == "unclosed | T=2 ?) |"
expect shown("X. Y- T#1") == "?X ?. ?Y ?- ?T ?# ?1 |"
expect shown("T1 2 X1.2.3") == "T=1 ?2 X=1.2 ?. ?3 |"
expect shown("T\n1") == "?T | ?1 |"
expect shown("\u{feff}%\r\nT1\rT2\n\nT3\n") == "?% | T=1 | T=2 | | T=3 |"
expect shown("") == ""

test "the lines cover any input, in order" (source: List<u8>) {
  var at = start_of(source), count = 0
  each_line(source, line => {
    count += 1
    expect line.span.start == at and line.number == count
    expect line.code(source) == line.tokens(source).filter(token => token is not :comment(_))
    at = line.next_start
  })

  expect at == source.size
}

table Piece | text: Str {
  open      | "("
  close     | ")"
  lf        | "\n"
  cr        | "\r"
  word      | "T1"
}

test "finds the same comments as reading line by line" (pieces: List<Piece>) {
  source = pieces.map(piece => piece.text).join("")
  var comments = Comments {}
  each_line(source, line => {
    for token in line.tokens(source) {
      if token is :comment(span) {
        expect comments.next(source) == span and comments.line == line.number
      }
    }
  })

  expect comments.next(source) is none
}

test "a search stops at the first line that passes" {
  var tried = 0
  found = first_line_where("A\n\nB\n\nC", line => {
    tried += 1
    line.span.start == line.span.end
  })

  expect found?.number == 2 and tried == 2
}
