part of blocks

// The last step of `read_block`.
proof fn reads_whole_line(block: Block, words: [reading.Word], source: [u8], line: Int) {
  require locates_tool_words(block, words, source, line), has_actions_of(block, words)
  require has_skipping_of(block, words), not (block.is_optional and block.has_tooling())
  require if block.has_end_code { words.any(meaning.is_end_code) }
  require every word in words { meaning.is_supported(word) }
  claim stands_for(block, words)
}
