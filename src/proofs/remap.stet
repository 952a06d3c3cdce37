part of remap

// If the edit replaces a word's number, it's with the one that the matches give it.
spec fn is_planned(change: Edit, source: [u8], matches: Map<Int, Match>) -> Bool {
  opaque
  if not edits.replaces_number(change, source) { return true }
  lines = lines_of(source)
  line = line_index(source, change.span.start)
  lines.get(line)?.get(word_index(source, change.span.start)) is some(word)
    and rules.is_word_renumbered(word, Word { ..word, number: change.text.bytes }, matches)
    and meaning.is_tool_letter(word.letter)
}

spec fn replace_every_tool_word(changes: [Edit], source: [u8]) -> Bool {
  every line, words in lines_of(source) {
    every index, word in words {
      if meaning.is_tool_letter(word.letter) {
        any change in changes { edits.replaces_word(change, source, line, index) }
      }
    }
  }
}

proof fn edit_follows_plan(
  source: [u8],
  was: Block,
  now: Block,
  loaded: Int,
  matches: Map<Int, Match>,
  change: Edit,
) {
  require checks.has_real_tool_words(was, loaded, source),
    renumbering.is_block_renumbered(was, now, matches)
  require edits.writes_tool_word_of(change, now)
  claim edits.replaces_number(change, source) and is_planned(change, source, matches)
}

proof fn edits_follow_plan(
  source: [u8],
  comment: setup.Comment?,
  tooling: [Block],
  count: Int,
  plan: renumbering.Plan,
  changes: [Edit],
  machine: [u8],
) {
  require 0 <= count <= tooling.size, plan.blocks.size == tooling.size
  require checks.is_tooling_of(tooling[..count], source, lines_of(source).size)
  require every at in count..tooling.size {
    comment is some(label) and label.is_in(source) and label.lists(tooling[at])
  }

  require every at, block in tooling {
    renumbering.is_block_renumbered(block, plan.blocks[at], plan.matches)
  }

  require every change in changes {
    any block in plan.blocks { edits.writes_tool_word_of(change, block) }
  }

  require every block in plan.blocks {
    edits.is_written(block.tool, changes)
      and edits.is_written(block.length_offset, changes)
      and edits.is_written(block.radius_offset, changes)
  }

  claim every change in changes {
    is_allowed(change, source, machine)
      and edits.is_harmless(change, source)
      and is_planned(change, source, plan.matches)
  }

  claim replace_every_tool_word(changes, source)

  prove every change in changes {
    is_allowed(change, source, machine)
      and edits.is_harmless(change, source)
      and is_planned(change, source, plan.matches)
  } by {
    if plan.blocks.find_where(block => edits.writes_tool_word_of(change, block)) is some(at) {
      // The edit is of a tool word in the code, or else of a tool in the setup comment's list.
      if at < count {
        edit_follows_plan(
          source,
          tooling[at],
          plan.blocks[at],
          loaded_after(tooling[..at + 1]),
          plan.matches,
          change,
        )
      } else if comment is some(label) {
        setup.encloses_edit(label, change, source)
        label_is_harmless(change, source, machine)
      }
    }
  }
}

proof fn label_is_harmless(change: Edit, source: [u8], machine: [u8]) {
  require setup.is_inside(change, source) or setup.is_new_label(change, source, machine)
  claim is_allowed(change, source, machine)
    and edits.is_harmless(change, source)
    and not edits.replaces_number(change, source)
}

proof fn writes_planned_numbers(
  source: [u8],
  changes: [Edit],
  matches: Map<Int, Match>,
  after: [[Word]],
) {
  require every change in changes { is_planned(change, source, matches) }
  require replace_every_tool_word(changes, source),
    edits.differs_only_by(changes, source, lines_of(source), after)
  claim rules.is_renumbered(lines_of(source), after, matches)
}

proof fn keeps_rules_and_choices(
  source: [u8],
  program: [u8],
  matches: Map<Int, Match>,
  from: ToolList,
  to: ToolList,
  choices: Choices,
) {
  require checks.is_checked(source, from), renumbering.are_good_matches(matches, from, to)
  require rules.is_renumbered(lines_of(source), lines_of(program), matches)
  require matching.follows_choices(matches, choices)
  claim keeps_rules(source, program, from, to)
  claim keeps_choices(source, program, choices)

  before = flow.unrolled(lines_of(source))
  after = flow.unrolled(lines_of(program))
  rules.runs_alike(lines_of(source), lines_of(program), matches)
  rules.follow_from_renumbering(before, after, matches, from, to, choices)
  rules.stays_safe(before, after, matches, from, to)
}
