// The whole job, from one program's bytes to another's. It uses no files.
import ./blocks { Block, Call }
import ./edits
import ./matching { Match }
import ./mentions { StaleMention }
import ./labels { is_labeled_for, setup_comments }
import ./meaning
import ./reading { is_number_of, line_index, lines_of, word_index }
import ./spindle { last_called, loaded_after }
import ./modes { Modes }
import ./renumbering
import ./setup
import ./tool_list { ToolList }

// The matches are in the order of their old tool numbers.
pub data Remapped { program: List<u8>, matches: List<Match>, stale_mentions: List<StaleMention> }

pub type Outcome = already_labeled | remapped(Remapped)

// What the target machine should run.
pub fn Outcome.program(self, source: [u8]) -> [u8] {
  match self {
    :already_labeled => source
    :remapped(remapped) => remapped.program
  }
}

pub fn remap(source: [u8], from: ToolList, to: ToolList) -> Outcome {
  // A program is left alone if it's labeled for the target, and only then.
  claim is_labeled_for(source, to.machine) == (succeeds and result is :already_labeled)

  // One that's labeled for a third machine is refused.
  claim if succeeds and result is :remapped(_) {
    setup_comments(source).is_empty() or is_labeled_for(source, from.machine)
  }

  comment = setup.find(source)
  if comment is some(label) {
    machine = label.machine.of(source)
    if to.is_named(machine) { return :already_labeled }
    if not from.is_named(machine) {
      fail label.problem(
        "the program is labeled for {machine.utf8_lossy()}, and not for {from.machine}"
      )
    }
  }

  // The comment's tools are planned as calls after the program's end, where none can be loaded.
  var calls = read_calls(source)
  if comment is some(label) { calls += label.tools(source) }
  plan = renumbering.plan(calls, from, to)

  var changes = edits.for_blocks(source, plan.blocks)
  changes.push(setup.label(source, comment, to.machine))
  changes.sort_by(change => change.span.start)
  :remapped(Remapped {
    program: edits.apply(source, changes),
    matches: plan.matches.values().sorted_by(pair => pair.from.tool),
    stale_mentions: mentions.find_stale(source, plan.matches, changes),
  })
}

// The call is a word of the program, on a line where this tool is loaded.
spec fn is_real_call(call: Call?, letter: u8, loaded: Int, source: [u8]) -> Bool {
  found = call else return true
  lines = lines_of(source)
  line = line_index(source, found.digits.start)
  is_number_of(letter, source, found.digits.start, found.digits.end)
    and lines.get(line)?.get(word_index(source, found.digits.start)) is some(word)
    and word.letter == letter
    and meaning.value_of(word) == found.number
    and loaded == meaning.loaded(lines[..line + 1])
}

spec fn has_real_calls(block: Block, loaded: Int, source: [u8]) -> Bool {
  opaque
  is_real_call(block.tool, 'T', loaded, source)
    and is_real_call(block.length_offset, 'H', loaded, source)
    and is_real_call(block.radius_offset, 'D', loaded, source)
}

spec fn is_at(call: Call?, source: [u8], line: Int, index: Int) -> Bool {
  call is some(found)
    and line_index(source, found.digits.start) == line
    and word_index(source, found.digits.start) == index
}

spec fn has_call_at(block: Block, source: [u8], line: Int, index: Int) -> Bool {
  is_at(block.tool, source, line, index)
    or is_at(block.length_offset, source, line, index)
    or is_at(block.radius_offset, source, line, index)
}

// No T, H or D on this line was passed over.
spec fn has_every_call(calls: [Block], source: [u8], line: Int) -> Bool {
  words = lines_of(source).get(line) else return false
  every index, word in words {
    if meaning.is_call(word.letter) {
      any block in calls { has_call_at(block, source, line, index) }
    }
  }
}

// A die's program can have millions of moves, so only the blocks with calls are kept.
fn read_calls(source: [u8]) -> List<Block> {
  spec lines = lines_of(source)
  claim if succeeds {
    every line in lines { meaning.is_understood(line) }
  }

  claim if succeeds {
    every line in 0..lines.size { has_every_call(result, source, line) }
  }

  claim if succeeds {
    every at, block in result {
      has_real_calls(block, loaded_after(result[..at + 1]), source)
    }
  }

  var calls = List<Block>(), in_force = Modes {}, reader = blocks.Reader(source)
  spec var count = 0
  while reader.next(source) is some(block) {
    invariant reader.is_between_lines(source)
      and reader.lines_read(source) == count
      and 0 <= count <= lines.size
    invariant every line in 0..count { meaning.is_understood(lines[line]) }
    invariant every line in 0..count { has_every_call(calls, source, line) }
    invariant every at, kept in calls {
      has_real_calls(kept, loaded_after(calls[..at + 1]), source)
    }

    invariant loaded_after(calls) == meaning.loaded(lines[..count])
    invariant last_called(calls) == (meaning.last_number(lines[..count], 'T') else 0)

    in_force.run(block)
    if block.has_calls() { calls.push(block) }
    spec count += 1
  }

  calls
}
