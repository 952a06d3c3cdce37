// The rules of NOTES.md, for claims to use. `before` is the lines of the program that was given,
// and `after` is the lines of the one that's written.
part proofs/rules

import ./flow
import ./matching { Choices, Match }
import ./meaning { is_tool_letter, loaded, value_of }
import ./modes
import ./moves
import ./reading { Word }
import ./renumbering { are_good_matches, is_new_number, is_replaced_well }
import ./tool_list { ToolList }

// The same words are on the same lines, and only a T, an H or a D can have another number.
pub spec fn keeps_tuning(before: [[Word]], after: [[Word]]) -> Bool {
  after.size == before.size and every at, line in before { keeps_words(line, after[at]) }
}

pub spec fn keeps_words(was: [Word], now: [Word]) -> Bool {
  now.size == was.size and every at, word in was {
    now[at].letter == word.letter
      and if is_tool_letter(word.letter) {
        value_of(now[at]) is some(number) and (number == 0) == (value_of(word) == 0)
      } else {
        now[at].number == word.number
      }
  }
}

// The new program makes the same calls, each to a subprogram that's in the new file. So its lines
// run in the same order, and none is left out.
pub spec fn keeps_subprograms(before: [[Word]], after: [[Word]]) -> Bool {
  roles = flow.roles_of(after)
  roles == flow.roles_of(before) and flow.is_complete(roles) and flow.runs_whole(roles)
}

// While a drilling cycle may be on, a D may be a clearance. Only a 0 means the same either way.
pub spec fn has_no_clearances(lines: [[Word]]) -> Bool {
  every at, line in lines { not moves.may_have_clearance(lines[..at], line) }
}

// At every line, the cutter that's loaded and the one that was fetched last can each do the work of
// the one that it replaces.
pub spec fn keeps_cutters(before: [[Word]], after: [[Word]], from: ToolList, to: ToolList) -> Bool {
  after.size == before.size and every end in 0..=before.size {
    is_replaced_well(loaded(before[..end]), loaded(after[..end]), from, to)
      and is_replaced_well(meaning.fetched(before[..end]), meaning.fetched(after[..end]), from, to)
  }
}

// Two lines share a cutter only if they did before, and always if they did.
pub spec fn keeps_cutters_apart(before: [[Word]], after: [[Word]]) -> Bool {
  after.size == before.size and every a in 0..=before.size {
    every b in 0..=before.size {
      (loaded(after[..a]) == loaded(after[..b])) == (loaded(before[..a]) == loaded(before[..b]))
    }
  }
}

// A T that has a choice becomes the chosen one, wherever it is in the file.
pub spec fn fetches_choices(before: [[Word]], after: [[Word]], choices: Choices) -> Bool {
  every at, line in before {
    every index, word in line {
      if word.letter == 'T' and value_of(word) is some(tool) {
        after.get(at)?.get(index) is some(now)
          and value_of(now) is some(new)
          and is_as_chosen(tool, new, choices)
      }
    }
  }
}

// Whenever a cutter that has a choice would have been in the spindle, the chosen one is.
pub spec fn loads_choices(before: [[Word]], after: [[Word]], choices: Choices) -> Bool {
  after.size == before.size and every end in 0..=before.size {
    is_as_chosen(loaded(before[..end]), loaded(after[..end]), choices)
  }
}

// T0 isn't a cutter.
pub spec fn is_as_chosen(was: Int, now: Int, choices: Choices) -> Bool {
  if was != 0 and choices.get(was) is some(choice) { now == choice.tool }
}

// Every H and D is 0, or belongs to the cutter that's loaded at its line.
pub spec fn names_own_offsets(lines: [[Word]], list: ToolList) -> Bool {
  every at, line in lines {
    every word in line {
      if word.letter is 'H' | 'D' {
        is_own_offset(word.letter, value_of(word), loaded(lines[..at + 1]), list)
      }
    }
  }
}

// So does an offset that a line uses without naming it, which is the last one that was given.
pub spec fn uses_own_offsets(lines: [[Word]], list: ToolList) -> Bool {
  every at, line in lines {
    (if moves.uses_length(lines[..at], line) { is_last_offset_own('H', lines[..at + 1], list) })
      and (if moves.is_on(lines[..at], line, :radius) {
        is_last_offset_own('D', lines[..at + 1], list)
      })
  }
}

pub spec fn is_last_offset_own(letter: u8, lines: [[Word]], list: ToolList) -> Bool {
  is_own_offset(letter, meaning.last_number(lines, letter), loaded(lines), list)
}

// Nothing is cut with whatever the last job left in the spindle, or with a cutter that's on its way
// out, whether a control moves first or changes tools first.
pub spec fn cuts_after_tool_change(lines: [[Word]]) -> Bool {
  every at, line in lines {
    if moves.may_cut(lines[..at], line) { meaning.has_settled_cutter(lines[..at], line) }
  }
}

// No line with an M6 moves in Z, since a control that moves first would still hold the old cutter.
pub spec fn keeps_height_at_tool_changes(lines: [[Word]]) -> Bool {
  every at, line in lines {
    if meaning.changes_tool(line) { not moves.may_move_tip(lines[..at], line) }
  }
}

pub spec fn is_own_offset(letter: u8, number: Int?, tool: Int, list: ToolList) -> Bool {
  if number == 0 { return true }
  list.cutters.get(tool) is some(cutter)
    and number == if letter == 'H' { cutter.length_offset } else { cutter.radius_offset }
}
