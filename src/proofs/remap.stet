part of remap

// The tool word is in the program, on a line where this tool is loaded.
spec fn is_real_tool_word(tool_word: ToolWord?, letter: u8, loaded: Int, source: [u8]) -> Bool {
  found = tool_word else return true
  lines = lines_of(source)
  line = line_index(source, found.digits.start)
  is_number_of(letter, source, found.digits.start, found.digits.end)
    and lines.get(line)?.get(word_index(source, found.digits.start)) is some(word)
    and word.letter == letter
    and meaning.value_of(word) == found.number
    and loaded == meaning.loaded(lines[..line + 1])
}

spec fn has_real_tool_words(block: Block, loaded: Int, source: [u8]) -> Bool {
  opaque
  is_real_tool_word(block.tool, 'T', loaded, source)
    and is_real_tool_word(block.length_offset, 'H', loaded, source)
    and is_real_tool_word(block.radius_offset, 'D', loaded, source)
}

spec fn is_at(tool_word: ToolWord?, source: [u8], line: Int, index: Int) -> Bool {
  tool_word is some(found)
    and line_index(source, found.digits.start) == line
    and word_index(source, found.digits.start) == index
}

spec fn has_tool_word_at(block: Block, source: [u8], line: Int, index: Int) -> Bool {
  is_at(block.tool, source, line, index)
    or is_at(block.length_offset, source, line, index)
    or is_at(block.radius_offset, source, line, index)
}

// No T, H or D on this line was passed over.
spec fn has_every_tool_word(tooling: [Block], source: [u8], line: Int) -> Bool {
  words = lines_of(source).get(line) else return false
  every index, word in words {
    if meaning.is_tool_letter(word.letter) {
      any block in tooling { has_tool_word_at(block, source, line, index) }
    }
  }
}

// One step of `read_tooling`.
proof fn reads_one_block(source: [u8], line: Int, tooling: [Block], block: Block) {
  spec lines = lines_of(source)

  require 0 <= line < lines.size, blocks.stands_for(block, lines[line])
  require blocks.locates_tool_words(block, lines[line], source, line)
  require loaded_after(tooling) == meaning.loaded(lines[..line]),
    last_fetched(tooling) == meaning.fetched(lines[..line])

  spec kept = if block.has_tooling() { tooling + [block] } else { tooling }
  claim loaded_after(kept) == meaning.loaded(lines[..line + 1])
    and last_fetched(kept) == meaning.fetched(lines[..line + 1])
  claim has_real_tool_words(block, meaning.loaded(lines[..line + 1]), source)
  claim has_every_tool_word(kept, source, line)
}

// The first `count` blocks hold all of the program's tool words.
spec fn is_tooling_of(tooling: [Block], count: Int, source: [u8]) -> Bool {
  0 <= count <= tooling.size
    and (every line in 0..lines_of(source).size {
      has_every_tool_word(tooling[..count], source, line)
    })
    and (every at in 0..count {
      has_real_tool_words(tooling[at], loaded_after(tooling[..at + 1]), source)
    })
}

// If the edit replaces a word's number, it's with the one that the matches give it.
spec fn is_planned(change: Edit, source: [u8], matches: Map<Int, Match>) -> Bool {
  opaque
  if not edits.replaces_number(change, source) { return true }
  lines = lines_of(source)
  line = line_index(source, change.span.start)
  lines.get(line)?.get(word_index(source, change.span.start)) is some(word)
    and rules.is_word_renumbered(word, Word { ..word, number: change.text.bytes }, matches)
    and meaning.is_tool_letter(word.letter)
}

spec fn replace_every_tool_word(changes: [Edit], source: [u8]) -> Bool {
  every line, words in lines_of(source) {
    every index, word in words {
      if meaning.is_tool_letter(word.letter) {
        any change in changes { edits.replaces_word(change, source, line, index) }
      }
    }
  }
}

proof fn edit_follows_plan(
  source: [u8],
  was: Block,
  now: Block,
  loaded: Int,
  matches: Map<Int, Match>,
  change: Edit,
) {
  require has_real_tool_words(was, loaded, source),
    renumbering.is_block_renumbered(was, now, matches)
  require edits.writes_tool_word_of(change, now)
  claim edits.replaces_number(change, source) and is_planned(change, source, matches)
}

proof fn edits_follow_plan(
  source: [u8],
  comment: setup.Comment?,
  tooling: [Block],
  count: Int,
  plan: renumbering.Plan,
  changes: [Edit],
  machine: [u8],
) {
  require is_tooling_of(tooling, count, source), plan.blocks.size == tooling.size
  require every at in count..tooling.size {
    comment is some(label)
      and label.is_in(source)
      and tooling[at].tool is some(tool_word)
      and label.encloses(tool_word.digits)
      and tooling[at].length_offset is none
      and tooling[at].radius_offset is none
  }

  require every at, block in tooling {
    renumbering.is_block_renumbered(block, plan.blocks[at], plan.matches)
  }

  require every change in changes {
    any block in plan.blocks { edits.writes_tool_word_of(change, block) }
  }

  require every block in plan.blocks {
    edits.is_written(block.tool, changes)
      and edits.is_written(block.length_offset, changes)
      and edits.is_written(block.radius_offset, changes)
  }

  claim every change in changes {
    is_allowed(change, source, machine)
      and edits.is_harmless(change, source)
      and is_planned(change, source, plan.matches)
  }

  claim replace_every_tool_word(changes, source)

  prove every change in changes {
    is_allowed(change, source, machine)
      and edits.is_harmless(change, source)
      and is_planned(change, source, plan.matches)
  } by {
    if plan.blocks.find_where(block => edits.writes_tool_word_of(change, block)) is some(at) {
      // The edit is of a tool word in the code, or else of a tool in the setup comment's list.
      if at < count {
        edit_follows_plan(
          source,
          tooling[at],
          plan.blocks[at],
          loaded_after(tooling[..at + 1]),
          plan.matches,
          change,
        )
      } else if comment is some(label) {
        setup.encloses_edit(label, change, source)
        label_is_harmless(change, source, machine)
      }
    }
  }
}

proof fn label_is_harmless(change: Edit, source: [u8], machine: [u8]) {
  require setup.is_inside(change, source) or setup.is_new_label(change, source, machine)
  claim is_allowed(change, source, machine)
    and edits.is_harmless(change, source)
    and not edits.replaces_number(change, source)
}

proof fn checks_every_offset(source: [u8], tooling: [Block], count: Int, from: ToolList) {
  require is_tooling_of(tooling, count, source), spindle.offsets_belong(tooling, from)
  claim rules.names_own_offsets(lines_of(source), from)
}

proof fn writes_planned_numbers(
  source: [u8],
  changes: [Edit],
  matches: Map<Int, Match>,
  after: [[Word]],
) {
  require every change in changes { is_planned(change, source, matches) }
  require replace_every_tool_word(changes, source),
    edits.differs_only_by(changes, source, lines_of(source), after)
  claim rules.is_renumbered(lines_of(source), after, matches)
}

spec fn is_ordinary_and_safe(lines: [[Word]], at: Int) -> Bool {
  flow.roles_of(lines).get(at) == :ordinary and modes.is_safe(lines, at)
}

// The program makes sense on the machine that it was written for.
spec fn is_checked(source: [u8], from: ToolList) -> Bool {
  opaque
  lines = lines_of(source)
  run = flow.unrolled(lines)
  not lines.is_empty()
    and flow.has_end(source)
    and (every line in lines { meaning.is_understood(line) and flow.only_calls(line) })
    and flow.is_complete(flow.roles_of(lines))
    and flow.runs_whole(flow.roles_of(lines))
    and rules.names_own_offsets(run, from)
    and every at in 0..run.size { modes.is_safe(run, at) }
}

proof fn keeps_rules_and_choices(
  source: [u8],
  program: [u8],
  matches: Map<Int, Match>,
  from: ToolList,
  to: ToolList,
  choices: Choices,
) {
  require is_checked(source, from), renumbering.are_good_matches(matches, from, to)
  require rules.is_renumbered(lines_of(source), lines_of(program), matches)
  require matching.follows_choices(matches, choices)
  claim keeps_rules(source, program, from, to)
  claim keeps_choices(source, program, choices)

  before = flow.unrolled(lines_of(source))
  after = flow.unrolled(lines_of(program))
  rules.runs_alike(lines_of(source), lines_of(program), matches)
  rules.follow_from_renumbering(before, after, matches, from, to, choices)
  rules.stays_safe(before, after, matches, from, to)
}
