// The subset of machine code that can be remapped. A block is what one line tells the machine.
//
// Codes are listed and not just passed over, since an unknown one may choose a tool or an offset in
// a way that isn't tracked here, as macros, subprograms and G10 do.
import ./problem { Problem }
import ./tokens { Line, Span, Token, Word }

// The number after a T, an H or a D, and where its digits are.
pub data Call { number: Int, digits: Span }

pub data Block {
  line: Int,
  tool: Call? = none,           // T
  changes_tool: Bool = false,   // M6
  length_offset: Call? = none,  // H
  radius_offset: Call? = none,  // D
  ends_program: Bool = false,   // M2 or M30
}

table is_known_g(code: Int) -> Bool {
  0..=4 or 9 or 17..=21 or 28 or 30 or 40..=43 or 49 or 52..=59 or 61 or 64 => true
  73 or 74 or 76 or 80..=91 or 94 or 95 or 98 or 99 => true
  else => false
}

// Whether the block has anything to do with which cutter or offset is used.
pub fn Block.has_calls(self) -> Bool {
  @tool is not none or @changes_tool or @length_offset is not none or @radius_offset is not none
}

pub fn Block.problem(self, message: Str) -> Problem { Problem { line: @line, message } }

// Passes on a block for each line that has code.
pub fn each_block<E>(source: [u8], handle: fn(Block) fails E | Problem) {
  var has_ended = false
  tokens.each_line(source, line => {
    if read_block(source, line) is some(block) {
      if has_ended { fail block.problem("there's code after the program's end") }
      has_ended = block.ends_program
      handle(block)
    }
  })
}

fn read_block(source: [u8], line: Line) -> Block? {
  code = line.tokens(source).filter(token => token is not :comment(_))
  if code is [:other('%')] { return none }

  var block = Block { line: line.number }, has_words = false
  for at, token in code {
    match token {
      :word(word) => {
        block.add(word, source)
        has_words = true
      }
      :other('/') if at == 0 => {}
      // Some controls read what follows a semicolon as code, and others as a comment.
      :other(';') => if at + 1 < code.size { fail block.problem("a ; has to end its line") }
      :other(byte) => fail block.problem(unexpected(byte))
      :unclosed_comment => fail block.problem("a comment isn't closed")
      :comment(_) => {}
    }
  }

  if code is [:other('/'), ..] { block.make_optional() }
  if has_words { block } else { none }
}

fn unexpected(byte: u8) -> Text {
  match byte {
    'A'..='Z' | 'a'..='z' => "{Char(byte)} isn't followed by a plain number"
    '!'..='~' => "{Char(byte)} isn't in the supported subset"
    else => "the byte 0x{byte.hex(2)} is only allowed in a comment"
  }
}

// A switch on the machine decides whether a line that begins with / is run, so what's known about
// the spindle can't depend on one.
fn Block.make_optional(edit self) {
  if @has_calls() {
    fail @problem("a line that / may skip can't change a tool or an offset")
  }

  @ends_program = false
}

fn Block.add(edit self, word: Word, source: [u8]) {
  match word.letter {
    'T' => @tool = @only_call(@tool, word, source)
    'H' => @length_offset = @only_call(@length_offset, word, source)
    'D' => @radius_offset = @only_call(@radius_offset, word, source)
    'G' => @add_g(@whole_number(word, source))
    'M' => @add_m(@whole_number(word, source))
    'X' | 'Y' | 'Z' | 'A' | 'B' | 'C' => {}
    'F' | 'S' | 'I' | 'J' | 'K' | 'L' | 'N' | 'O' | 'P' | 'Q' | 'R' => {}
    else => fail @unsupported(spelling(word, source))
  }
}

fn Block.add_g(edit self, code: Int) {
  if not is_known_g(code) { fail @unsupported("G{code}") }
}

fn Block.add_m(edit self, code: Int) {
  match code {
    6 if @changes_tool => fail @problem("a line can only have one M6")
    6 => @changes_tool = true
    2 | 30 => @ends_program = true
    0 | 1 | 3..=5 | 7..=9 | 19 | 29 => {}
    else => fail @unsupported("M{code}")
  }
}

fn Block.only_call(self, earlier: Call?, word: Word, source: [u8]) -> Call {
  if earlier is not none {
    fail @problem("a line can only have one {Char(word.letter)}")
  }

  Call { number: @whole_number(word, source), digits: word.number }
}

fn Block.whole_number(self, word: Word, source: [u8]) -> Int {
  word.number.whole_number(source) else fail @unsupported(spelling(word, source))
}

fn Block.unsupported(self, word: Str) -> Problem {
  @problem("{word} isn't in the supported subset")
}

fn spelling(word: Word, source: [u8]) -> Text {
  "{Char(word.letter)}{word.number.of(source).utf8_lossy()}"
}
