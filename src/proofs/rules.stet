part of rules

// Each T, H and D has the number that the matches give it, and every other word is as it was.
pub spec fn is_renumbered(before: [[Word]], after: [[Word]], matches: Map<Int, Match>) -> Bool {
  after.size == before.size and every at, line in before {
    is_line_renumbered(line, after[at], loaded(before[..at + 1]), matches)
  }
}

pub spec fn is_line_renumbered(
  was: [Word],
  now: [Word],
  tool: Int,
  matches: Map<Int, Match>,
) -> Bool {
  now.size == was.size
    and every at, word in was { is_word_renumbered(word, now[at], tool, matches) }
}

pub spec fn is_word_renumbered(was: Word, now: Word, tool: Int, matches: Map<Int, Match>) -> Bool {
  now.letter == was.letter
    and if is_call(was.letter) {
      value_of(was) is some(number)
        and value_of(now) is some(new)
        and new == new_number(was.letter, number, tool, matches)
    } else {
      now.number == was.number
    }
}

proof fn follows_line(was: [Word], now: [Word], tool: Int, matches: Map<Int, Match>, letter: u8) {
  require is_line_renumbered(was, now, tool, matches), is_call(letter)
  claim meaning.changes_tool(now) == meaning.changes_tool(was)
  claim if meaning.number_in(was, letter) is some(number) {
    meaning.number_in(now, letter) is some(new) and new == new_number(letter, number, tool, matches)
  } else {
    meaning.number_in(now, letter) is none
  }
}

proof fn follows_tools(before: [[Word]], after: [[Word]], matches: Map<Int, Match>, end: Int) {
  require is_renumbered(before, after, matches), 0 <= end <= before.size
  claim becomes(meaning.called(before[..end]), meaning.called(after[..end]), matches)
  claim becomes(loaded(before[..end]), loaded(after[..end]), matches)

  if end > 0 {
    follows_tools(before, after, matches, end - 1)
    follows_line(before[end - 1], after[end - 1], loaded(before[..end]), matches, 'T')
  }
}

pub proof fn follow_from_renumbering(
  before: [[Word]],
  after: [[Word]],
  matches: Map<Int, Match>,
  from: ToolList,
  to: ToolList,
) {
  require is_renumbered(before, after, matches), are_good_matches(matches, from, to)
  claim keeps_tuning(before, after)
  claim keeps_cutters(before, after, from, to)
  claim keeps_cutters_apart(before, after)
  claim names_own_offsets(after, to)

  prove every end in 0..=before.size {
    becomes(meaning.called(before[..end]), meaning.called(after[..end]), matches)
      and becomes(loaded(before[..end]), loaded(after[..end]), matches)
  } by {
    follows_tools(before, after, matches, end)
  }
}
