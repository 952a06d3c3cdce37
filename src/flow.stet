// The order in which a control runs a file's lines, for claims to use. Every call is written out in
// full, however long that makes it.
part proofs/flow

import ./blocks { Role }
import ./meaning { has_letter, is_code, number_in }
import ./reading { Word, lines_of }

pub spec fn has_m(line: [Word], code: Int) -> Bool {
  line.any(word => is_code(word, 'M', code, code))
}

pub spec fn role_of(line: [Word], is_first: Bool) -> Role {
  if has_m(line, 98) {
    return :call(number_in(line, 'P') else 0, number_in(line, 'L') else 1)
  }

  if has_m(line, 99) { return :ending }
  if has_letter(line, 'O') and not is_first {
    :beginning(number_in(line, 'O') else 0)
  } else {
    :ordinary
  }
}

pub spec fn roles_of(lines: [[Word]]) -> [Role] {
  opaque

  claim result.size == lines.size
  claim every at in 0..lines.size { result[at] == role_of(lines[at], at == 0) }

  range_list(0, lines.size).map(at => role_of(lines.get(at) else [], at == 0))
}

// A line with an M98 does nothing but call, and it's clear what it calls and how often.
pub spec fn only_calls(line: [Word]) -> Bool {
  opaque
  if not has_m(line, 98) { return true }
  has_letter(line, 'P') and every word in line {
    match word.letter {
      'M' => is_code(word, 'M', 98, 98)
      'P' | 'L' => is_code(word, word.letter, 1, 9999)
        and meaning.value_of(word) == number_in(line, word.letter)
      else => word.letter is 'N' | ';'
    }
  }
}

pub spec fn main_size(roles: [Role]) -> Int {
  roles.find_where(role => role is :beginning(_)) else roles.size
}

// A subprogram runs from its O line through the next M99.
pub spec fn bounds(roles: [Role], number: Int) -> (Int, Int)? {
  opaque
  start = try roles.find_where(role => role is :beginning(found) and found == number)
  last = try roles[start..].find_where(role => role is :ending)
  (start, start + last + 1)
}

// Each call is to a subprogram in the file, there's no doubt which, and the main program has no
// M99.
pub spec fn is_complete(roles: [Role]) -> Bool {
  opaque
  (every role in roles {
    if role is :call(number, _) { bounds(roles, number) is not none }
  })
    and (every a, first in roles {
      every b, second in roles {
        if first is :beginning(_) and first == second { a == b }
      }
    })
    and every at in 0..main_size(roles) { roles[at] is not :ending }
}

// The places of the lines that run from `start` up to `end`. A call gives way to its subprogram's
// lines, once for each repeat. It only stays if it can't be followed, within this many more levels.
pub spec fn run(roles: [Role], start: Int, end: Int, levels: Int) -> [Int] {
  decreases (levels, end - start)

  if end <= start { return [] }
  earlier = run(roles, start, end - 1, levels)
  if levels > 0
      and roles.get(end - 1) is some(:call(number, repeats))
      and bounds(roles, number) is some((from, to)) {
    earlier + repeated(run(roles, from, to, levels - 1), repeats)
  } else {
    earlier + [end - 1]
  }
}

pub spec fn repeated(places: [Int], count: Int) -> [Int] {
  claim if count > 0 {
    every at in places { result.has(at) }
  }

  if count <= 0 { [] } else { repeated(places, count - 1) + places }
}

pub spec fn order(roles: [Role]) -> [Int] { run(roles, 0, main_size(roles), 4) }

// Every call is followed, and every other line runs.
pub spec fn runs_whole(roles: [Role]) -> Bool {
  opaque
  (every at in order(roles) { 0 <= at < roles.size and roles[at] is not :call(_, _) })
    and every at, role in roles { role is :call(_, _) or order(roles).has(at) }
}

pub spec fn at_places(lines: [[Word]], places: [Int]) -> [[Word]] {
  opaque

  claim result.size == places.size
  claim every index, at in places { result[index] == (lines.get(at) else []) }

  places.map(at => lines.get(at) else [])
}

// The program as it would be with each call written out.
pub spec fn unrolled(lines: [[Word]]) -> [[Word]] { at_places(lines, order(roles_of(lines))) }

// So what's claimed of a program as it runs is claimed of its own lines, if it calls nothing.
pub proof fn runs_as_written(lines: [[Word]]) {
  claim if runs_whole(roles_of(lines)) and (every line in lines { not has_m(line, 98) }) {
    unrolled(lines) == lines
  }

  roles = roles_of(lines)
  if runs_whole(roles) and (every line in lines { not has_m(line, 98) }) {
    runs_in_order(roles, main_size(roles), 4)
  }
}

// A % will only do for the main program's end if no subprogram follows.
pub spec fn has_end(text: [u8]) -> Bool {
  lines = lines_of(text)
  size = main_size(roles_of(lines))
  if size == lines.size { return meaning.has_end(text) }
  lines.get(size - 1) is some(last) and meaning.ends_program(last)
}
