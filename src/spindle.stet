// Tracks which cutter is loaded and which is merely waiting. T fetches a cutter, and M6 loads it.
// Within a line, T comes first, then M6, and then H and D, in whatever order they're written.
import ./blocks { Block, ToolWord }
import ./tool_list { ToolList }

// The tool is 0 when the spindle is empty, or before the program has loaded it.
pub data Spindle { loaded: Int = 0, waiting: Int? = none }

pub fn Spindle.after(self, block: Block) -> Spindle {
  waiting = block.tool?.number else @waiting
  if block.changes_tool {
    Spindle { loaded: waiting else @loaded }
  } else {
    Spindle { loaded: @loaded, waiting }
  }
}

// The claims say which cutter is loaded by looking back through the program, with no Spindle: it's
// the one that had been fetched last at the time of the last tool change.
pub spec fn loaded_after(blocks: [Block]) -> Int {
  last = blocks.last() else return 0
  if last.changes_tool { last_fetched(blocks) } else { loaded_after(blocks[..blocks.size - 1]) }
}

pub spec fn last_fetched(blocks: [Block]) -> Int {
  last = blocks.last() else return 0
  if last.tool is some(word) { word.number } else { last_fetched(blocks[..blocks.size - 1]) }
}

// Every H and D, apart from H0 and D0, belongs to the cutter that's loaded at its line.
pub spec fn offsets_belong(blocks: [Block], list: ToolList) -> Bool {
  every at, block in blocks { uses_offsets_of(block, loaded_after(blocks[..at + 1]), list) }
}

pub spec fn uses_offsets_of(block: Block, tool: Int, list: ToolList) -> Bool {
  length = block.length_offset?.number else 0
  radius = block.radius_offset?.number else 0
  if list.cutters.get(tool) is some(cutter) {
    (length == 0 or length == cutter.length_offset)
      and (radius == 0 or radius == cutter.radius_offset)
  } else {
    length == 0 and radius == 0
  }
}

pub spec fn fetches_listed_tool(block: Block, list: ToolList) -> Bool {
  if block.tool is some(word) { word.number == 0 or list.cutters.has(word.number) }
}

// Fails unless the program makes sense on the machine that it was written for.
pub fn check(blocks: [Block], list: ToolList) {
  claim if succeeds { offsets_belong(blocks, list) }
  claim if succeeds {
    every block in blocks { fetches_listed_tool(block, list) }
  }

  var spindle = Spindle {}
  for at, block in blocks {
    invariant spindle.loaded == loaded_after(blocks[..at])
    invariant (spindle.waiting else spindle.loaded) == last_fetched(blocks[..at])

    spindle.check(block, list)
    spindle = spindle.after(block)
  }
}

// The same, for the next block to run.
pub fn Spindle.check(self, block: Block, list: ToolList) {
  if block.tool is some(word) and word.number != 0 and not list.cutters.has(word.number) {
    fail block.problem("T{word.number} isn't in the tool list of {list.machine}")
  }

  // What a bare M6 loads depends on the kind of tool changer.
  if block.changes_tool and block.tool is none and @waiting is none {
    fail block.problem("M6 has no tool waiting: give a T before it or on its line")
  }

  loaded = @after(block).loaded
  cutter = list.cutters.get(loaded)
  check_offset(block, 'H', block.length_offset, loaded, cutter?.length_offset)
  check_offset(block, 'D', block.radius_offset, loaded, cutter?.radius_offset)
}

fn check_offset(block: Block, letter: Char, word: ToolWord?, loaded: Int, own: Int?) {
  number = word?.number else return
  if number == 0 or number == own { return }
  expected = own else fail block.problem("{letter}{number} is used while no cutter is loaded")
  fail block.problem(
    "{letter}{number} doesn't belong to the loaded cutter, T{loaded}, which has {letter}{expected}"
  )
}
