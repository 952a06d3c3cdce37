// Which lines cut, and which offsets they use, for claims to use. Where it depends on the control
// or on whether a line with / is skipped, these give the worse case.
import ./meaning { has_letter, is_code, is_g, is_optional, value_of }
import ./reading { Word }

pub table Mode | may_be_on_at_start: Bool {
  feed         | true
  cycle        | false
  absolute     | true
  length       | false
  radius       | false
}

pub spec fn turns_on(word: Word, mode: Mode) -> Bool {
  is_cycle = is_g(word, 73) or is_g(word, 74) or is_g(word, 76) or is_code(word, 'G', 81, 89)
  match mode {
    :feed => is_code(word, 'G', 1, 3) or is_cycle
    :cycle => is_cycle
    :absolute => is_g(word, 90)
    :length => is_g(word, 43)
    :radius => is_code(word, 'G', 41, 42)
  }
}

pub spec fn turns_off(word: Word, mode: Mode) -> Bool {
  match mode {
    :feed => is_g(word, 0)
    :cycle => is_code(word, 'G', 0, 3) or is_g(word, 80)
    :absolute => is_g(word, 91)
    :length => is_g(word, 49)
    :radius => is_g(word, 40)
  }
}

pub spec fn starts(line: [Word], mode: Mode) -> Bool { line.any(word => turns_on(word, mode)) }
pub spec fn ends(line: [Word], mode: Mode) -> Bool { line.any(word => turns_off(word, mode)) }

pub spec fn is_on_after(lines: [[Word]], mode: Mode) -> Bool {
  last = lines.last() else return mode.may_be_on_at_start
  if starts(last, mode) { return true }
  if ends(last, mode) and not is_optional(last) { return false }
  is_on_after(lines[..lines.size - 1], mode)
}

// Whether the mode may be on while `line` runs, after the earlier lines.
pub spec fn is_on(earlier: [[Word]], line: [Word], mode: Mode) -> Bool {
  starts(line, mode) or (is_on_after(earlier, mode) and not ends(line, mode))
}

pub spec fn dwells(line: [Word]) -> Bool { line.any(word => is_g(word, 4)) }
pub spec fn goes_home(line: [Word]) -> Bool { line.any(word => is_g(word, 28) or is_g(word, 30)) }
pub spec fn leaves_work(line: [Word]) -> Bool { line.any(word => is_code(word, 'G', 52, 53)) }

// A coordinate other than X and Z, or a count of holes.
pub spec fn has_other_coordinates(line: [Word]) -> Bool {
  line.any(word => word.letter is 'A'..='C' | 'I'..='L' | 'R' | 'Y')
}

pub spec fn has_nonzero_z(line: [Word]) -> Bool {
  line.any(word => word.letter == 'Z' and word.number.any(byte => byte is '1'..='9'))
}

pub spec fn may_cut(earlier: [[Word]], line: [Word]) -> Bool {
  x_is_a_time = dwells(line) and not starts(line, :feed)
  moves = has_letter(line, 'Z')
    or has_other_coordinates(line)
    or (has_letter(line, 'X') and not x_is_a_time)
  feeds = starts(line, :feed)
    or (is_on(earlier, line, :feed) and not goes_home(line) and not leaves_work(line))
  starts(line, :cycle) or (moves and (feeds or is_on(earlier, line, :cycle)))
}

// Whether the line may send the cutter's tip to another height on the work, even in rapid.
pub spec fn may_move_tip(earlier: [[Word]], line: [Word]) -> Bool {
  has_letter(line, 'Z')
    and if goes_home(line) {
      has_nonzero_z(line) or is_on(earlier, line, :absolute)
    } else {
      not leaves_work(line)
    }
}

pub spec fn uses_length(earlier: [[Word]], line: [Word]) -> Bool {
  is_on(earlier, line, :length) and (may_cut(earlier, line) or may_move_tip(earlier, line))
}

pub spec fn may_have_clearance(earlier: [[Word]], line: [Word]) -> Bool {
  is_on(earlier, line, :cycle) and line.any(word => word.letter == 'D' and value_of(word) != 0)
}
