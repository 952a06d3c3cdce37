// Whether a program makes sense on the machine that it was written for. The first fault that's
// found is the one that's named, and the checks come in this order:
//
// 1. Each line, as it's read: that it's in the subset (blocks.stet), and doesn't come after the end
//    (layout.stet). Up to the first M98 or M99, also that it's safe to run (modes.stet).
// 2. That a plain program, which has no M98 or M99, has code and an end (layout.stet).
// 3. That the setup comment's list of tools can be read (setup.stet).
// 4. In a plain program, each T, M6, H and D (spindle.stet). In any other file, where its programs
//    are (layout.stet), and then the modes and the spindle each time a line runs (running.stet).
// 5. That the setup comment's tools are on the machine (spindle.stet).
part proofs/checks

import ./blocks { Block, ToolWord }
import ./flow
import ./layout
import ./meaning
import ./modes { Modes }
import ./reading { Word, is_number_of, line_index, lines_of, word_index }
import ./rules
import ./running
import ./setup
import ./spindle { last_fetched, loaded_after }
import ./tool_list { ToolList }

// The blocks that have a T, an M6, an H or a D, and one for each tool that the setup comment lists.
pub data Tooling { in_code: List<Block>, listed: List<Block> }

// A die's program can have millions of moves, which are only kept if they may have to be run again.
type Program = plain(tooling: List<Block>) | with_subprograms(all: List<Block>)

pub spec fn is_checked(source: [u8], list: ToolList) -> Bool {
  opaque
  lines = lines_of(source)
  run = flow.unrolled(lines)
  not lines.is_empty()
    and flow.has_end(source)
    and (every line in lines { meaning.is_understood(line) and flow.only_calls(line) })
    and flow.is_complete(flow.roles_of(lines))
    and flow.runs_whole(flow.roles_of(lines))
    and rules.names_own_offsets(run, list)
    and every at in 0..run.size { modes.is_safe(run, at) }
}

pub fn check(source: [u8], comment: setup.Comment?, list: ToolList) -> Tooling {
  proved require if comment is some(label) { label.is_in(source) }
  claim if succeeds { is_checked(source, list) }
  claim if succeeds { is_tooling_of(result.in_code, source, lines_of(source).size) }
  claim if succeeds {
    every block in result.listed { comment is some(label) and label.lists(block) }
  }

  program = read(source)
  listed = if comment is some(label) { label.tools(source) } else { List<Block>() }
  in_code = match take program {
    :plain(tooling) => {
      spindle.check(tooling, list)
      proof checks_plain_program(source, tooling, list)
      tooling
    }
    :with_subprograms(all) => {
      file = layout.of(all, source)
      running.check(file, list)
      proof checks_subprograms(source, file, list)
      file.blocks.filter(block => block.has_tooling())
    }
  }

  spindle.check(listed, list)
  Tooling { in_code, listed }
}

fn read(source: [u8]) -> Program {
  spec lines = lines_of(source)
  claim if succeeds and result is :with_subprograms(all) { layout.are_blocks_of(all, source) }
  claim if succeeds and result is :plain(tooling) {
    is_tooling_of(tooling, source, lines.size)
      and meaning.has_end(source)
      and every at in 0..lines.size { is_plain_and_safe(lines, at) }
  }

  var tooling = List<Block>(), in_force = Modes {}, reader = layout.Reader(source)
  spec var count = 0
  while reader.next(source) is some(block) {
    invariant reader.has_read(source, count) and reader.part.is_plain and 0 <= count <= lines.size

    // No T, H or D has been passed over.
    invariant is_tooling_of(tooling, source, count)

    // Each line is judged by the modes that the earlier ones left on.
    invariant in_force.follows(lines[..count])
    invariant every at in 0..count { is_plain_and_safe(lines, at) }

    if not reader.part.is_plain { return :with_subprograms(layout.read_all(source)) }

    proof modes.follows_line(in_force, block, lines, count)
    in_force.run(block)

    proof keeps_tooling(source, count, tooling, block)
    if block.has_tooling() { tooling.push(block) }
    spec count += 1
  }

  reader.check_end()
  :plain(tooling)
}
