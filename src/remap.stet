// The whole job, from one program's bytes to another's. It uses no files.
import ./blocks { Block }
import ./edits
import ./matching { Match }
import ./mentions { StaleMention }
import ./modes { Modes }
import ./renumbering
import ./setup
import ./tool_list { ToolList }

// The matches are in the order of their old tool numbers.
pub data Remapped { program: List<u8>, matches: List<Match>, stale_mentions: List<StaleMention> }

pub type Outcome = already_labeled | remapped(Remapped)

// What the target machine should run.
pub fn Outcome.program(self, source: [u8]) -> [u8] {
  match self {
    :already_labeled => source
    :remapped(remapped) => remapped.program
  }
}

pub fn remap(source: [u8], from: ToolList, to: ToolList) -> Outcome {
  comment = setup.find(source)
  if comment is some(label) {
    machine = label.machine.of(source)
    if to.is_named(machine) { return :already_labeled }
    if not from.is_named(machine) {
      fail label.problem(
        "the program is labeled for {machine.utf8_lossy()}, and not for {from.machine}"
      )
    }
  }

  // The comment's tools are planned as calls after the program's end, where none can be loaded.
  var calls = read_calls(source)
  if comment is some(label) { calls += label.tools(source) }
  plan = renumbering.plan(calls, from, to)

  var changes = edits.for_blocks(source, plan.blocks)
  changes.push(setup.label(source, comment, to.machine))
  changes.sort_by(change => change.span.start)
  :remapped(Remapped {
    program: edits.apply(source, changes),
    matches: plan.matches.values().sorted_by(pair => pair.from.tool),
    stale_mentions: mentions.find_stale(source, plan.matches, changes),
  })
}

// A die's program can have millions of moves, so only the blocks with calls are kept.
fn read_calls(source: [u8]) -> List<Block> {
  var calls = List<Block>(), in_force = Modes {}
  blocks.each_block(source, block => {
    in_force.run(block)
    if block.has_calls() { calls.push(block) }
  })

  calls
}
