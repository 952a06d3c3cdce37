// Works out a program's tool and offset numbers on the target machine.
import ./blocks { Block, Call }
import ./cutters { Cutter }
import ./matching { Match, cuts_like, is_one_to_one }
import ./spindle { Spindle, last_called, loaded_after, offsets_belong }
import ./tool_list { ToolList }

// The blocks have their new numbers, and the positions of the old digits.
pub data Plan { matches: Map<Int, Match>, blocks: List<Block> }

// An empty spindle stays empty, and a cutter is replaced by one that can do its work.
pub spec fn is_replaced_well(was: Int, now: Int, from: ToolList, to: ToolList) -> Bool {
  if was == 0 { return now == 0 }
  from.cutters.get(was) is some(original)
    and to.cutters.get(now) is some(new)
    and cuts_like(new, original)
}

// No call is added, lost or moved, and only one that was 0 is 0.
spec fn keeps_call(was: Call?, now: Call?) -> Bool {
  if was is some(before) {
    now is some(after)
      and after.digits == before.digits
      and (after.number == 0) == (before.number == 0)
  } else {
    now is none
  }
}

spec fn keeps_calls(was: Block, now: Block) -> Bool {
  now.changes_tool == was.changes_tool
    and keeps_call(was.tool, now.tool)
    and keeps_call(was.length_offset, now.length_offset)
    and keeps_call(was.radius_offset, now.radius_offset)
}

pub spec fn are_good_matches(matches: Map<Int, Match>, from: ToolList, to: ToolList) -> Bool {
  is_one_to_one(matches) and every tool, pair in matches {
    from.cutters.get(tool) == pair.from
      and to.cutters.get(pair.to.tool) == pair.to
      and cuts_like(pair.to, pair.from)
  }
}

// What a T, an H or a D becomes, on a line where this tool was loaded.
pub spec fn new_number(letter: u8, number: Int, loaded: Int, matches: Map<Int, Match>) -> Int? {
  if number == 0 { return 0 }
  pair = try matches.get(if letter == 'T' { number } else { loaded })
  match letter {
    'T' => pair.to.tool
    'H' => pair.to.length_offset
    else => pair.to.radius_offset
  }
}

pub spec fn has_new_number(
  letter: u8,
  was: Call?,
  now: Call?,
  loaded: Int,
  matches: Map<Int, Match>,
) -> Bool {
  before = was else return now is none
  now is some(after)
    and after.digits == before.digits
    and after.number == new_number(letter, before.number, loaded, matches)
}

pub spec fn has_new_numbers(was: Block, now: Block, loaded: Int, matches: Map<Int, Match>) -> Bool {
  has_new_number('T', was.tool, now.tool, loaded, matches)
    and has_new_number('H', was.length_offset, now.length_offset, loaded, matches)
    and has_new_number('D', was.radius_offset, now.radius_offset, loaded, matches)
}

pub fn plan(blocks: [Block], from: ToolList, to: ToolList) -> Plan {
  claim if succeeds {
    result.blocks.size == blocks.size
      and every at, block in blocks { keeps_calls(block, result.blocks[at]) }
  }

  claim if succeeds {
    offsets_belong(blocks, from) and offsets_belong(result.blocks, to)
  }

  claim if succeeds { are_good_matches(result.matches, from, to) }
  claim if succeeds {
    every at, block in blocks {
      has_new_numbers(block, result.blocks[at], loaded_after(blocks[..at + 1]), result.matches)
    }
  }

  // At every line, the spindle holds a cutter that can do the work of the one that it held before.
  claim if succeeds {
    every end in 0..=blocks.size {
      is_replaced_well(loaded_after(blocks[..end]), loaded_after(result.blocks[..end]), from, to)
    }
  }

  // Two lines share a cutter only if they did before.
  claim if succeeds {
    every a in 0..=blocks.size {
      every b in 0..=blocks.size {
        (loaded_after(result.blocks[..a]) == loaded_after(result.blocks[..b]))
          == (loaded_after(blocks[..a]) == loaded_after(blocks[..b]))
      }
    }
  }

  spindle.check(blocks, from)
  matches = match_called_tools(blocks, from, to)
  renumbered = renumber(blocks, matches)
  Plan { matches, blocks: renumbered }
}

fn match_called_tools(blocks: [Block], from: ToolList, to: ToolList) -> Map<Int, Match> {
  claim if succeeds { are_good_matches(result, from, to) }

  called = Set.of(blocks.filter_map(block => block.tool?.number))
  needed = from.cutters.values().filter(cutter => called.has(cutter.tool))
  matching.match_cutters(needed, to.cutters.values())
}

pub spec fn becomes(was: Int, now: Int, matches: Map<Int, Match>) -> Bool {
  if was == 0 { now == 0 } else { matches.get(was) is some(pair) and now == pair.to.tool }
}

spec fn has_new_offsets(block: Block, loaded: Int, matches: Map<Int, Match>) -> Bool {
  length = block.length_offset?.number else 0
  radius = block.radius_offset?.number else 0
  (length == 0 or length == matches.get(loaded)?.to.length_offset)
    and (radius == 0 or radius == matches.get(loaded)?.to.radius_offset)
}

fn renumber(blocks: [Block], matches: Map<Int, Match>) -> List<Block> {
  claim result.size == blocks.size
  claim every at, block in blocks { keeps_calls(block, result[at]) }
  claim every at, block in blocks {
    has_new_numbers(block, result[at], loaded_after(blocks[..at + 1]), matches)
  }

  claim every at, block in result {
    has_new_offsets(block, loaded_after(blocks[..at + 1]), matches)
  }

  claim every end in 0..=blocks.size {
    becomes(loaded_after(blocks[..end]), loaded_after(result[..end]), matches)
  }

  var state = Spindle {}, renumbered = List<Block>()
  for at, block in blocks {
    invariant state.loaded == loaded_after(blocks[..at])
    invariant (state.waiting else state.loaded) == last_called(blocks[..at])
    invariant becomes(last_called(blocks[..at]), last_called(renumbered), matches)

    state = state.after(block)
    renumbered.push(renumber_block(block, state.loaded, matches))
  }

  renumbered
}

// T names a cutter by itself, but H and D always mean the loaded one.
fn renumber_block(block: Block, loaded: Int, matches: Map<Int, Match>) -> Block {
  var new = block
  if edit new.tool is some(call) and call.number != 0 {
    call.number = replacement(call.number, matches).tool
  }

  if edit new.length_offset is some(call) and call.number != 0 {
    call.number = replacement(loaded, matches).length_offset
  }

  if edit new.radius_offset is some(call) and call.number != 0 {
    call.number = replacement(loaded, matches).radius_offset
  }

  new
}

fn replacement(tool: Int, matches: Map<Int, Match>) -> read Cutter {
  pair = matches.get(tool) else panic("every tool that's called has been matched")
  pair.to
}
