// The subset of machine code that can be remapped. A block is what one line tells the machine.
//
// Codes are listed and not just passed over, since an unknown one may choose a tool or an offset in
// a way that isn't tracked here, as macros, M97 and G10 do.
part proofs/blocks

import ./flow
import ./meaning
import ./moves
import ./problem { Problem }
import ./reading { is_line_start, is_number_of, line_index, lines_of, read, word_index }
import ./tokens { Line, Span, Token, Word }

// A tool word is a T, an H or a D. This is its number, and where its digits are.
pub data ToolWord { number: Int, digits: Span } where number >= 0

pub type Switch = on | off

// What a line has to do with subprograms. The main program's O line is an ordinary one.
pub type Role =
  | ordinary
  | beginning(number: Int)           // O
  | call(number: Int, repeats: Int)  // M98
  | ending                           // M99

pub data Block {
  line: Int,
  tool: ToolWord? = none,           // T
  changes_tool: Bool = false,       // M6
  length_offset: ToolWord? = none,  // H
  radius_offset: ToolWord? = none,  // D
  length_switch: Switch? = none,    // G43 or G49
  radius_switch: Switch? = none,    // G41, G42 or G40
  feed_switch: Switch? = none,      // G1 to G3 or a drilling cycle, or G0
  cycle_switch: Switch? = none,     // A drilling cycle, or G0 to G3 or G80
  absolute_switch: Switch? = none,  // G90 or G91
  has_x: Bool = false,
  has_z: Bool = false,
  has_nonzero_z: Bool = false,
  has_other_coordinates: Bool = false,  // L counts, since it repeats a hole.
  dwells: Bool = false,                 // G4
  goes_home: Bool = false,              // G28 or G30
  ignores_offsets: Bool = false,        // G52 or G53
  is_optional: Bool = false,            // /
  begins_program: Bool = false,         // O
  has_end_code: Bool = false,           // M2 or M30
  has_m98_or_m99: Bool = false,         // M98 or M99
  role: Role = :ordinary,
}

// After a line that may be skipped, the program may go on.
pub fn Block.ends_program(self) -> Bool { @has_end_code and not @is_optional }

// A program's tooling is its tool words and M6s, which say which cutter or offset is used.
pub fn Block.has_tooling(self) -> Bool {
  @tool is not none or @changes_tool or @length_offset is not none or @radius_offset is not none
}

pub fn Block.problem(self, message: Str) -> Problem { Problem { line: @line, message } }

// The block says what the words do. That's all that it takes to judge its line, wherever it runs.
pub spec fn stands_for(block: Block, words: [reading.Word]) -> Bool {
  opaque
  block.tool?.number == meaning.number_in(words, 'T')
    and block.length_offset?.number == meaning.number_in(words, 'H')
    and block.radius_offset?.number == meaning.number_in(words, 'D')
    and has_actions_of(block, words)
    and has_skipping_of(block, words)
    and (if block.ends_program() { meaning.ends_program(words) })
    and meaning.is_understood(words)
}

spec fn has_actions_of(block: Block, words: [reading.Word]) -> Bool {
  block.changes_tool == meaning.changes_tool(words)
    and block.length_switch == switch_in(words, :length)
    and block.radius_switch == switch_in(words, :radius)
    and block.feed_switch == switch_in(words, :feed)
    and block.cycle_switch == switch_in(words, :cycle)
    and block.absolute_switch == switch_in(words, :absolute)
    and block.has_x == meaning.has_letter(words, 'X')
    and block.has_z == meaning.has_letter(words, 'Z')
    and block.has_nonzero_z == moves.has_nonzero_z(words)
    and block.has_other_coordinates == moves.has_other_coordinates(words)
    and block.dwells == moves.dwells(words)
    and block.goes_home == moves.goes_home(words)
    and block.ignores_offsets == moves.leaves_work(words)
}

spec fn switch_in(words: [reading.Word], mode: moves.Mode) -> Switch? {
  if moves.starts(words, mode) { :on } else if moves.ends(words, mode) { :off } else { none }
}

// A line that may be skipped leaves the offsets as they are.
spec fn has_skipping_of(block: Block, words: [reading.Word]) -> Bool {
  block.is_optional == meaning.is_optional(words)
    and (if block.is_optional { block.length_switch is none and block.radius_switch is none })
}

// The block has no role yet, but knows whether its line has a word that gives one.
pub spec fn awaits_role(block: Block, words: [reading.Word]) -> Bool {
  block.has_m98_or_m99 == (flow.has_m(words, 98) or flow.has_m(words, 99))
    and block.begins_program == meaning.has_letter(words, 'O')
    and block.role == :ordinary
}

// The block knows where to edit its line, whose words are `lines_of(source)[line]`.
pub spec fn locates_tool_words(
  block: Block,
  words: [reading.Word],
  source: [u8],
  line: Int,
) -> Bool {
  is_tool_word_in(block.tool, 'T', words, source, line)
    and is_tool_word_in(block.length_offset, 'H', words, source, line)
    and is_tool_word_in(block.radius_offset, 'D', words, source, line)
}

// The tool word is the only one with this letter, if there is one, and knows where its digits are.
spec fn is_tool_word_in(
  tool_word: ToolWord?,
  letter: u8,
  words: [reading.Word],
  source: [u8],
  line: Int,
) -> Bool {
  found = tool_word else return not meaning.has_letter(words, letter)
  index = word_index(source, found.digits.start)
  is_number_of(letter, source, found.digits.start, found.digits.end)
    and line_index(source, found.digits.start) == line
    and 0 <= index < words.size
    and meaning.value_of(words[index]) == found.number
    and every at, word in words { (word.letter == letter) == (at == index) }
}

// Returns none if the line has no words. The block's role is left for `read_role`.
pub fn read_block(source: [u8], line: Line) -> Block? {
  proved require tokens.is_line(source, line), is_line_start(source, line.span.start)
  spec earlier = read(source[..line.span.start]).lines
  spec words = read(source[..line.span.end]).line
  claim if succeeds {
    if result is some(block) {
      lines_of(source[..line.span.end]) == earlier + [words]
        and locates_tool_words(block, words, source, earlier.size)
        and stands_for(block, words)
        and awaits_role(block, words)
    } else {
      lines_of(source[..line.span.end]) == earlier
    }
  }

  code = line.code(source)
  if code is [:other('%')] { return none }

  spec is_plain = code.all(tokens.is_plain)
  var block = Block { line: line.number }, has_words = false
  for at, token in code {
    invariant every i in 0..at { tokens.is_plain(code[i]) }
    invariant every i in 1..at { code[i] is not :other('/') }
    invariant has_words == (any i in 0..at { code[i] is :word(_) })
    invariant if is_plain {
      every i in 0..at { meaning.is_supported(words[i]) }
    }

    invariant if is_plain { locates_tool_words(block, words[..at], source, earlier.size) }
    invariant if is_plain { has_actions_of(block, words[..at]) }
    invariant if is_plain { awaits_role(block, words[..at]) }
    invariant if is_plain and block.has_end_code { words[..at].any(meaning.is_end_code) }

    match token {
      :word(word) => {
        block.add(word, source)
        has_words = true
      }
      :other('/') if at == 0 => {}
      // Some controls read what follows a semicolon as code, and others as a comment.
      :other(';') => if at + 1 < code.size { fail block.problem("a ; has to end its line") }
      :other(byte) => fail block.problem(unexpected(byte))
      :unclosed_comment => fail block.problem("a comment isn't closed")
      :comment(_) => panic("a line's code has no comments")
    }
  }

  prove meaning.is_optional(words) == (code is [:other('/'), ..])
  if code is [:other('/'), ..] { block.make_optional() }
  proof reads_whole_line(block, words, source, earlier.size)
  if has_words { block } else { none }
}

// The line has an M98, an M99 or a subprogram's O. Controls differ on when they'd obey anything
// else on it.
pub fn Block.read_role(self, source: [u8], line: Line) -> Role {
  spec words = read(source[..line.span.end]).line
  proved require tokens.is_line(source, line), is_line_start(source, line.span.start)
  proved require awaits_role(self, words)
  claim if succeeds {
    result == flow.role_of(words, false) and flow.only_calls(words)
  }

  code = line.code(source)
  if not @has_m98_or_m99 {
    if not has_only(code, "NO") { fail @crowded("a subprogram's O line", "an N") }
    return :beginning(@small_number(find_word(code, 'O') else panic("the line has an O"), source))
  }

  if is_m99_line(code, source) {
    if not has_only(code, "NM") { fail @crowded("an M99 line", "an N") }
    return :ending
  }

  if not has_only(code, "NMPL") { fail @crowded("an M98 line", "a P, an L and an N") }
  number =
    find_word(code, 'P') else fail @problem("M98 needs a P, to say which subprogram it calls")
  repeats = if find_word(code, 'L') is some(count) { @small_number(count, source) } else { 1 }
  :call(@small_number(number, source), repeats)
}

// Only the line's first M counts.
pub fn is_m99_line(code: [Token], source: [u8]) -> Bool {
  find_word(code, 'M')?.number.whole_number(source) == 99
}

fn is_word(token: Token, letter: u8) -> Bool { token is :word(word) and word.letter == letter }

fn find_word(code: [Token], letter: u8) -> Word? {
  :word(word) = code[try code.find_where(token => is_word(token, letter))] else return none
  word
}

// Apart from a closing ;, the line has only these letters, and none of them twice.
fn has_only(code: [Token], letters: [u8]) -> Bool {
  claim if result {
    every at, token in code {
      token is :other(';')
        or token is :word(word)
          and letters.has(word.letter)
          and every earlier in 0..at { not is_word(code[earlier], word.letter) }
    }
  }

  for at, token in code {
    if token is :other(';') { continue }
    :word(word) = token else return false
    if not letters.has(word.letter) or code[..at].any(other => is_word(other, word.letter)) {
      return false
    }
  }

  true
}

fn Block.crowded(self, kind: Str, extras: Str) -> Problem {
  @problem("{kind} can have {extras}, but no other code and no /")
}

fn Block.small_number(self, word: Word, source: [u8]) -> Int {
  if word.number.whole_number(source) is some(number) and 1 <= number <= 9999 { return number }
  fail @problem("{spelling(word, source)} has to be digits alone, from 1 to 9999")
}

fn unexpected(byte: u8) -> Text {
  match byte {
    'A'..='Z' | 'a'..='z' => "{Char(byte)} isn't followed by a plain number"
    '!'..='~' => "{Char(byte)} isn't in the supported subset"
    else => "the byte 0x{byte.hex(2)} is only allowed in a comment"
  }
}

// A switch on the machine decides whether a line that begins with / is run, so what's known about
// the spindle can't depend on one.
fn Block.make_optional(edit self) {
  if @has_tooling() or @length_switch is not none or @radius_switch is not none {
    fail @problem("a line that / may skip can't change a tool or an offset")
  }

  @is_optional = true
}

fn Block.add(edit self, word: Word, source: [u8]) {
  claim if succeeds and source.slice(word.number.start, word.number.end) is some(number) {
    meaning.is_supported(reading.Word { letter: word.letter, number })
  }

  match word.letter {
    'T' => @tool = @only_tool_word(@tool, word, source)
    'H' => @length_offset = @only_tool_word(@length_offset, word, source)
    'D' => @radius_offset = @only_tool_word(@radius_offset, word, source)
    'G' => @add_g(@whole_number(word, source))
    'M' => @add_m(@whole_number(word, source))
    'X' => @has_x = true
    'Z' => {
      @has_z = true
      if word.number.of(source).any(byte => byte is '1'..='9') { @has_nonzero_z = true }
    }
    'Y' | 'A' | 'B' | 'C' | 'I' | 'J' | 'K' | 'R' | 'L' => @has_other_coordinates = true
    'O' => @begins_program = true
    'F' | 'S' | 'N' | 'P' | 'Q' => {}
    else => fail @unsupported(spelling(word, source))
  }
}

// If a line has both G0 and G1, or both G90 and G91, it's taken for the one that can do more harm.
fn Block.add_g(edit self, code: Int) {
  match code {
    0 => {
      @feed_switch = @feed_switch else :off
      @cycle_switch = @cycle_switch else :off
    }
    1..=3 => {
      @feed_switch = :on
      @cycle_switch = @cycle_switch else :off
    }
    73 | 74 | 76 | 81..=89 => {
      @feed_switch = :on
      @cycle_switch = :on
    }
    80 => @cycle_switch = @cycle_switch else :off
    90 => @absolute_switch = :on
    91 => @absolute_switch = @absolute_switch else :off
    4 => @dwells = true
    28 | 30 => @goes_home = true
    52 | 53 => @ignores_offsets = true
    40 => @radius_switch = @only_switch(@radius_switch, :off)
    41 | 42 => @radius_switch = @only_switch(@radius_switch, :on)
    43 => @length_switch = @only_switch(@length_switch, :on)
    49 => @length_switch = @only_switch(@length_switch, :off)
    9 | 17..=21 | 54..=59 | 61 | 64 | 94 | 95 | 98 | 99 => {}
    else => fail @unsupported("G{code}")
  }
}

fn Block.only_switch(self, earlier: Switch?, switch: Switch) -> Switch {
  if earlier is some(other) and other != switch {
    fail @problem("a line can't turn an offset both on and off")
  }

  switch
}

fn Block.add_m(edit self, code: Int) {
  match code {
    6 if @changes_tool => fail @problem("a line can only have one M6")
    6 => @changes_tool = true
    2 | 30 => @has_end_code = true
    98 | 99 => @has_m98_or_m99 = true
    0 | 1 | 3..=5 | 7..=9 | 19 | 29 => {}
    else => fail @unsupported("M{code}")
  }
}

fn Block.only_tool_word(self, earlier: ToolWord?, word: Word, source: [u8]) -> ToolWord {
  if earlier is not none {
    fail @problem("a line can only have one {Char(word.letter)}")
  }

  ToolWord { number: @whole_number(word, source), digits: word.number }
}

fn Block.whole_number(self, word: Word, source: [u8]) -> Int {
  word.number.whole_number(source) else fail @unsupported(spelling(word, source))
}

fn Block.unsupported(self, word: Str) -> Problem {
  @problem("{word} isn't in the supported subset")
}

fn spelling(word: Word, source: [u8]) -> Text {
  "{Char(word.letter)}{word.number.of(source).utf8_lossy()}"
}
