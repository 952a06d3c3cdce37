// The whole job, from one program's bytes to another's. It uses no files.
import ./blocks { Block }
import ./edits
import ./matching { Match }
import ./renumbering
import ./tool_list { ToolList }

// The matches are in the order of their old tool numbers.
pub data Remapped { program: List<u8>, matches: List<Match> }

pub fn remap(source: [u8], from: ToolList, to: ToolList) -> Remapped {
  plan = renumbering.plan(read_calls(source), from, to)
  changes = edits.for_blocks(source, plan.blocks).sorted_by(change => change.span.start)
  Remapped {
    program: edits.apply(source, changes),
    matches: plan.matches.values().sorted_by(pair => pair.from.tool),
  }
}

// A die's program can have millions of moves, so only the blocks with calls are kept.
fn read_calls(source: [u8]) -> List<Block> {
  var calls = List<Block>()
  blocks.each_block(source, block => if block.has_calls() { calls.push(block) })
  calls
}
