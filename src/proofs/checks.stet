part of checks

// The tool word is in the program, on a line where this tool is loaded.
spec fn is_real_tool_word(tool_word: ToolWord?, letter: u8, loaded: Int, source: [u8]) -> Bool {
  found = tool_word else return true
  lines = lines_of(source)
  line = line_index(source, found.digits.start)
  is_number_of(letter, source, found.digits.start, found.digits.end)
    and lines.get(line)?.get(word_index(source, found.digits.start)) is some(word)
    and word.letter == letter
    and meaning.value_of(word) == found.number
    and loaded == meaning.loaded(lines[..line + 1])
}

pub spec fn has_real_tool_words(block: Block, loaded: Int, source: [u8]) -> Bool {
  opaque
  is_real_tool_word(block.tool, 'T', loaded, source)
    and is_real_tool_word(block.length_offset, 'H', loaded, source)
    and is_real_tool_word(block.radius_offset, 'D', loaded, source)
}

spec fn is_at(tool_word: ToolWord?, source: [u8], line: Int, index: Int) -> Bool {
  tool_word is some(found)
    and line_index(source, found.digits.start) == line
    and word_index(source, found.digits.start) == index
}

spec fn has_tool_word_at(block: Block, source: [u8], line: Int, index: Int) -> Bool {
  is_at(block.tool, source, line, index)
    or is_at(block.length_offset, source, line, index)
    or is_at(block.radius_offset, source, line, index)
}

// No T, H or D on this line was passed over.
spec fn has_every_tool_word(tooling: [Block], source: [u8], line: Int) -> Bool {
  words = lines_of(source).get(line) else return false
  every index, word in words {
    if meaning.is_tool_letter(word.letter) {
      any block in tooling { has_tool_word_at(block, source, line, index) }
    }
  }
}

// The blocks hold the tool words of the first `count` lines. The lines that are left out make no
// difference to which cutter is loaded or waiting.
pub spec fn is_tooling_of(tooling: [Block], source: [u8], count: Int) -> Bool {
  opaque
  lines = lines_of(source)
  0 <= count <= lines.size
    and (every line in 0..count { has_every_tool_word(tooling, source, line) })
    and (every at, block in tooling {
      has_real_tool_words(block, loaded_after(tooling[..at + 1]), source)
    })
    and loaded_after(tooling) == meaning.loaded(lines[..count])
    and last_fetched(tooling) == meaning.fetched(lines[..count])
}

proof fn keeps_tooling(source: [u8], line: Int, tooling: [Block], block: Block) {
  require is_tooling_of(tooling, source, line), layout.is_block_of(block, source, line)

  spec kept = if block.has_tooling() { tooling + [block] } else { tooling }
  claim is_tooling_of(kept, source, line + 1)

  so_far = lines_of(source)[..line + 1]
  prove loaded_after(kept) == meaning.loaded(so_far)
    and last_fetched(kept) == meaning.fetched(so_far)
  prove has_real_tool_words(block, meaning.loaded(so_far), source)
}

proof fn filters_tooling(source: [u8], all: [Block], count: Int) {
  require layout.are_blocks_of(all, source), 0 <= count <= all.size
  claim is_tooling_of(all[..count].filter(block => block.has_tooling()), source, count)

  if count == 0 { return }
  last = count - 1
  filters_tooling(source, all, last)
  keeps_tooling(source, last, all[..last].filter(block => block.has_tooling()), all[last])
}

spec fn is_plain_and_safe(lines: [[Word]], at: Int) -> Bool {
  line = lines.get(at) else return false
  meaning.is_understood(line) and flow.roles_of(lines)[at] == :ordinary and modes.is_safe(lines, at)
}

proof fn checks_plain_program(source: [u8], tooling: [Block], list: ToolList) {
  spec lines = lines_of(source)

  require is_tooling_of(tooling, source, lines.size), spindle.offsets_belong(tooling, list)
  require meaning.has_end(source), every at in 0..lines.size { is_plain_and_safe(lines, at) }

  claim is_checked(source, list)

  prove rules.names_own_offsets(lines, list)
  flow.is_plain_program(lines)
}

proof fn checks_subprograms(source: [u8], file: layout.Layout, list: ToolList) {
  require file.is_of(source), running.runs_well(file, list)
  claim is_checked(source, list)
  claim is_tooling_of(file.blocks.filter(block => block.has_tooling()), source, file.blocks.size)

  running.runs_lines_well(file, source, list)
  filters_tooling(source, file.blocks, file.blocks.size)
}
