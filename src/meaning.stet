// What a program's lines tell a control to do, for claims to use. Each fact is found by looking
// back through the words, with none of the code's types.
import ./reading { Word, is_line_end, lines_of, read }

pub spec fn value_of(word: Word) -> Int? { word.number.parse_digits(10) }

pub spec fn is_tool_letter(letter: u8) -> Bool { letter is 'T' | 'H' | 'D' }

pub spec fn is_code(word: Word, letter: u8, low: Int, high: Int) -> Bool {
  word.letter == letter and value_of(word) is some(code) and low <= code <= high
}

pub spec fn is_g(word: Word, code: Int) -> Bool { is_code(word, 'G', code, code) }

pub spec fn has_letter(line: [Word], letter: u8) -> Bool { line.any(word => word.letter == letter) }
pub spec fn changes_tool(line: [Word]) -> Bool { line.any(word => is_code(word, 'M', 6, 6)) }
pub spec fn is_optional(line: [Word]) -> Bool { has_letter(line, '/') }

pub spec fn has_tooling(line: [Word]) -> Bool {
  changes_tool(line) or line.any(word => is_tool_letter(word.letter))
}

// The number of the line's T, H or D.
pub spec fn number_in(line: [Word], letter: u8) -> Int? {
  at = try line.find_where(word => word.letter == letter)
  value_of(line[at])
}

pub spec fn last_number(lines: [[Word]], letter: u8) -> Int? {
  last = try lines.last()
  number_in(last, letter) else last_number(lines[..lines.size - 1], letter)
}

pub spec fn fetched(lines: [[Word]]) -> Int { last_number(lines, 'T') else 0 }

// The tool in the spindle after these lines. It's 0 if that's empty, or hasn't been loaded yet.
pub spec fn loaded(lines: [[Word]]) -> Int {
  last = lines.last() else return 0
  if changes_tool(last) { fetched(lines) } else { loaded(lines[..lines.size - 1]) }
}

// An earlier line has changed the tool, and this one doesn't.
pub spec fn has_settled_cutter(earlier: [[Word]], line: [Word]) -> Bool {
  earlier.any(changes_tool) and not changes_tool(line)
}

// The tool that was loaded when the last H, or the last D, was given.
pub spec fn loaded_at_last(lines: [[Word]], letter: u8) -> Int {
  last = lines.last() else return 0
  if number_in(last, letter) is none {
    loaded_at_last(lines[..lines.size - 1], letter)
  } else {
    loaded(lines)
  }
}

pub spec fn is_end_code(word: Word) -> Bool {
  is_code(word, 'M', 2, 2) or is_code(word, 'M', 30, 30)
}

pub spec fn ends_program(line: [Word]) -> Bool { line.any(is_end_code) and not is_optional(line) }

// The program ends after this many lines of code, by the last of them or by a % line that follows.
pub spec fn ends_after(text: [u8], count: Int) -> Bool {
  last = lines_of(text).get(count - 1) else return false
  ends_program(last) or any at in 0..=text.size { is_percent_line(text, at, count) }
}

// A line that has only a % ends at this position, and this many lines of code come before it.
pub spec fn is_percent_line(text: [u8], at: Int, count: Int) -> Bool {
  if not 0 <= at <= text.size { return false }
  so_far = read(text[..at])
  is_line_end(text, at)
    and so_far.lines.size == count
    and so_far.line is [word]
    and word.letter == '%'
}

pub spec fn has_end(text: [u8]) -> Bool { ends_after(text, lines_of(text).size) }

// Every word is in README.md's subset, and it's clear which T, H and D the line gives.
pub spec fn is_understood(line: [Word]) -> Bool {
  (every word in line { is_supported(word) })
    and (every word in line {
      if is_tool_letter(word.letter) { value_of(word) == number_in(line, word.letter) }
    })
    and not (is_optional(line) and has_tooling(line))
}

pub spec fn is_supported(word: Word) -> Bool {
  match word.letter {
    'T' | 'H' | 'D' => value_of(word) is not none
    'G' => value_of(word) is some(
      0..=4 | 9 | 17..=21 | 28 | 30 | 40..=43 | 49 | 52..=59 | 61 | 64 | 73 | 74 | 76 | 80..=91 | 94
        | 95 | 98 | 99
    )
    'M' => value_of(word) is some(0..=9 | 19 | 29 | 30 | 98 | 99)
    else => word.letter is 'A'..='C' | 'F' | 'I'..='L' | 'N'..='S' | 'X'..='Z' | '/' | ';'
  }
}
