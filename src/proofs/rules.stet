part of rules

// Each T, H and D has the number that the matches give it, and every other word is as it was.
pub spec fn is_renumbered(before: [[Word]], after: [[Word]], matches: Map<Int, Match>) -> Bool {
  after.size == before.size and every at, line in before {
    after[at].size == line.size
      and every index, word in line { is_word_renumbered(word, after[at][index], matches) }
  }
}

pub spec fn is_word_renumbered(was: Word, now: Word, matches: Map<Int, Match>) -> Bool {
  now.letter == was.letter
    and if is_tool_letter(was.letter) {
      value_of(was) is some(number)
        and value_of(now) is some(new)
        and is_new_number(was.letter, number, new, matches)
    } else {
      now.number == was.number
    }
}

proof fn keeps_role(was: [Word], now: [Word], is_first: Bool) {
  require keeps_words(was, now)
  claim flow.role_of(now, is_first) == flow.role_of(was, is_first)
}

pub proof fn runs_alike(before: [[Word]], after: [[Word]], matches: Map<Int, Match>) {
  require is_renumbered(before, after, matches)
  claim keeps_tuning(before, after)
  claim flow.roles_of(after) == flow.roles_of(before)
  claim is_renumbered(flow.unrolled(before), flow.unrolled(after), matches)

  prove every at in 0..before.size { flow.roles_of(after)[at] == flow.roles_of(before)[at] } by {
    keeps_role(before[at], after[at], at == 0)
  }
}

proof fn follows_line(
  before: [[Word]],
  after: [[Word]],
  matches: Map<Int, Match>,
  at: Int,
  letter: u8,
) {
  require is_renumbered(before, after, matches), 0 <= at < before.size, is_tool_letter(letter)
  claim meaning.changes_tool(after[at]) == meaning.changes_tool(before[at])
  claim if meaning.number_in(before[at], letter) is some(number) {
    meaning.number_in(after[at], letter) is some(new)
      and is_new_number(letter, number, new, matches)
  } else {
    meaning.number_in(after[at], letter) is none
  }
}

// After these lines, the new program has fetched and loaded the matches of the old one's cutters.
spec fn holds_matches(before: [[Word]], after: [[Word]], matches: Map<Int, Match>) -> Bool {
  is_new_number('T', meaning.fetched(before), meaning.fetched(after), matches)
    and is_new_number('T', loaded(before), loaded(after), matches)
}

proof fn follows_tools(before: [[Word]], after: [[Word]], matches: Map<Int, Match>, end: Int) {
  require is_renumbered(before, after, matches), 0 <= end <= before.size
  claim holds_matches(before[..end], after[..end], matches)

  if end > 0 {
    follows_tools(before, after, matches, end - 1)
    follows_line(before, after, matches, end - 1, 'T')
  }
}

pub proof fn follow_from_renumbering(
  before: [[Word]],
  after: [[Word]],
  matches: Map<Int, Match>,
  from: ToolList,
  to: ToolList,
  choices: Choices,
) {
  require is_renumbered(before, after, matches), are_good_matches(matches, from, to)
  require matching.follows_choices(matches, choices), names_own_offsets(before, from)
  claim keeps_tuning(before, after)
  claim keeps_cutters(before, after, from, to)
  claim keeps_cutters_apart(before, after)
  claim names_own_offsets(after, to)
  claim loads_choices(before, after, choices)

  prove every end in 0..=before.size { holds_matches(before[..end], after[..end], matches) } by {
    follows_tools(before, after, matches, end)
  }
}

proof fn follows_offsets(
  before: [[Word]],
  after: [[Word]],
  matches: Map<Int, Match>,
  from: ToolList,
  end: Int,
  letter: u8,
) {
  require is_renumbered(before, after, matches), names_own_offsets(before, from)
  require 0 <= end <= before.size, letter is 'H' | 'D'
  claim if meaning.last_number(before[..end], letter) is some(number) {
    is_own_offset(letter, number, meaning.loaded_at_last(before[..end], letter), from)
      and meaning.last_number(after[..end], letter) is some(new)
      and is_new_number(letter, number, new, matches)
  }

  if end > 0 {
    follows_offsets(before, after, matches, from, end - 1, letter)
  }
}

proof fn keeps_switches(was: [Word], now: [Word], mode: moves.Mode) {
  require keeps_words(was, now)
  claim moves.starts(now, mode) == moves.starts(was, mode)
    and moves.ends(now, mode) == moves.ends(was, mode)
  claim meaning.is_optional(now) == meaning.is_optional(was)
}

proof fn keeps_mode(before: [[Word]], after: [[Word]], end: Int, mode: moves.Mode) {
  require keeps_tuning(before, after), 0 <= end <= before.size
  claim moves.is_on_after(after[..end], mode) == moves.is_on_after(before[..end], mode)

  if end > 0 { keeps_mode(before, after, end - 1, mode) }
}

proof fn keeps_moves(before: [[Word]], after: [[Word]], at: Int) {
  require keeps_tuning(before, after), 0 <= at < before.size
  claim moves.may_cut(after[..at], after[at]) == moves.may_cut(before[..at], before[at])
  claim moves.may_move_tip(after[..at], after[at]) == moves.may_move_tip(before[..at], before[at])
  claim moves.uses_length(after[..at], after[at]) == moves.uses_length(before[..at], before[at])
  claim moves.is_on(after[..at], after[at], :radius)
    == moves.is_on(before[..at], before[at], :radius)

  prove every mode: moves.Mode {
    moves.is_on(after[..at], after[at], mode) == moves.is_on(before[..at], before[at], mode)
      and moves.starts(after[at], mode) == moves.starts(before[at], mode)
  } by {
    keeps_mode(before, after, at, mode)
    keeps_switches(before[at], after[at], mode)
  }
}

proof fn line_stays_safe(
  before: [[Word]],
  after: [[Word]],
  matches: Map<Int, Match>,
  from: ToolList,
  to: ToolList,
  at: Int,
) {
  require is_renumbered(before, after, matches), are_good_matches(matches, from, to)
  require names_own_offsets(before, from), 0 <= at < before.size
  claim if modes.is_current(before[..at + 1], 'H') { is_last_offset_own('H', after[..at + 1], to) }
  claim if modes.is_current(before[..at + 1], 'D') { is_last_offset_own('D', after[..at + 1], to) }
  claim if meaning.has_settled_cutter(before[..at], before[at]) {
    meaning.has_settled_cutter(after[..at], after[at])
  }

  follows_tools(before, after, matches, at + 1)
  follows_offsets(before, after, matches, from, at + 1, 'H')
  follows_offsets(before, after, matches, from, at + 1, 'D')
}

pub proof fn stays_safe(
  before: [[Word]],
  after: [[Word]],
  matches: Map<Int, Match>,
  from: ToolList,
  to: ToolList,
) {
  require is_renumbered(before, after, matches), are_good_matches(matches, from, to)
  require names_own_offsets(before, from), keeps_tuning(before, after)
  require every at in 0..before.size { modes.is_safe(before, at) }
  claim uses_own_offsets(after, to) and cuts_after_tool_change(after)
  claim keeps_height_at_tool_changes(after)
  claim has_no_clearances(before)

  prove every at, line in after {
    (if moves.uses_length(after[..at], line) { is_last_offset_own('H', after[..at + 1], to) })
      and (if moves.is_on(after[..at], line, :radius) {
        is_last_offset_own('D', after[..at + 1], to)
      })
      and (if moves.may_cut(after[..at], line) { meaning.has_settled_cutter(after[..at], line) })
      and (if meaning.changes_tool(line) { not moves.may_move_tip(after[..at], line) })
  } by {
    keeps_moves(before, after, at)
    line_stays_safe(before, after, matches, from, to, at)
  }
}
