// The whole job, from one program's bytes to another's. It uses no files.
part proofs/remap

import ./blocks { Block }
import ./checks { Tooling }
import ./edits { Edit }
import ./flow
import ./labels { is_labeled_for, setup_comments }
import ./matching { Choices, Match }
import ./meaning
import ./mentions { StaleMention }
import ./reading { Word, line_index, lines_of, word_index }
import ./renumbering
import ./rules
import ./setup
import ./spindle { loaded_after }
import ./tool_list { ToolList }

// The matches are in the order of their old tool numbers.
pub data Remapped { program: List<u8>, matches: List<Match>, stale_mentions: List<StaleMention> }

pub type Outcome = already_labeled | remapped(Remapped)

// What the target machine should run.
pub fn Outcome.program(self, source: [u8]) -> [u8] {
  // The claims in main and below rely on this.
  claim result == if self is :remapped(done) { done.program[..] } else { source }

  match self {
    :already_labeled => source
    :remapped(remapped) => remapped.program
  }
}

// The rules hold of the new program's own bytes, as a control would read them.
pub spec fn keeps_rules(source: [u8], program: [u8], from: ToolList, to: ToolList) -> Bool {
  opaque
  before = lines_of(source)
  after = lines_of(program)
  not before.is_empty()
    and flow.has_end(source)
    and (every line in before { meaning.is_understood(line) and flow.only_calls(line) })
    and rules.keeps_tuning(before, after)
    and rules.keeps_subprograms(before, after)
    and runs_safely(flow.unrolled(before), flow.unrolled(after), from, to)
}

// These are the lines in the order that they run, with every call and every repeat written out.
pub spec fn runs_safely(before: [[Word]], after: [[Word]], from: ToolList, to: ToolList) -> Bool {
  opaque
  rules.keeps_tuning(before, after)
    and rules.has_no_clearances(before)
    and rules.keeps_cutters(before, after, from, to)
    and rules.keeps_cutters_apart(before, after)
    and rules.names_own_offsets(before, from)
    and rules.names_own_offsets(after, to)
    and rules.uses_own_offsets(after, to)
    and rules.cuts_after_tool_change(after)
    and rules.keeps_height_at_tool_changes(after)
}

pub spec fn keeps_choices(source: [u8], program: [u8], choices: Choices) -> Bool {
  opaque
  before = lines_of(source)
  after = lines_of(program)
  rules.fetches_choices(before, after, choices)
    and rules.loads_choices(flow.unrolled(before), flow.unrolled(after), choices)
}

// Spacing, spelling, line endings and the other comments are all as they were.
pub spec fn keeps_other_bytes(source: [u8], program: [u8], machine: [u8]) -> Bool {
  any changes: List<Edit> {
    program == edits.spliced(source, changes, source.size)
      and every change in changes { is_allowed(change, source, machine) }
  }
}

pub spec fn is_allowed(change: Edit, source: [u8], machine: [u8]) -> Bool {
  opaque
  edits.replaces_number(change, source)
    or setup.is_inside(change, source)
    or setup.is_new_label(change, source, machine)
}

pub fn remap(source: [u8], from: ToolList, to: ToolList, choices: Choices = Map()) -> Outcome {
  claim if succeeds and result is :remapped(done) {
    keeps_rules(source, done.program, from, to)
      and keeps_other_bytes(source, done.program, to.machine)
      and keeps_choices(source, done.program, choices)
  }

  // A program is left alone if it's labeled for the target, and only then.
  claim is_labeled_for(source, to.machine) == (succeeds and result is :already_labeled)

  claim if succeeds { is_labeled_for(result.program(source), to.machine) }

  // One that's labeled for a third machine is refused.
  claim if succeeds and result is :remapped(_) {
    setup_comments(source).is_empty() or is_labeled_for(source, from.machine)
  }

  // So is one that may be for the target, unless its label says otherwise.
  claim if succeeds and result is :remapped(_) and not is_labeled_for(source, from.machine) {
    every note in reading.comments_of(source) { not labels.may_be_label_for(note, to.machine) }
  }

  comment = setup.find(source)
  if comment is some(label) {
    machine = label.machine.of(source)
    if to.is_named(machine) { return :already_labeled }
    if not from.is_named(machine) {
      fail label.problem(
        "the program is labeled for {machine.utf8_lossy()}, and not for {from.machine}"
      )
    }
  } else {
    setup.check_unlabeled(source, from.machine, to.machine)
  }

  remapped = rewrite(source, comment, from, to, choices)

  // This isn't proved of the edits, and without it the program could be remapped twice.
  if not has_label(remapped.program, to) { panic("the new program isn't labeled for its machine") }
  :remapped(remapped)
}

// Running again changes nothing, whichever machine the program is then said to be from, and
// whatever is chosen.
pub proof fn second_run_leaves_alone(
  source: [u8],
  from: ToolList,
  other: ToolList,
  to: ToolList,
  choices: Choices,
  other_choices: Choices,
) {
  claim if remap(source, from, to, choices) returns first {
    remap(first.program(source), other, to, other_choices) is :already_labeled
  }
}

fn has_label(program: [u8], list: ToolList) -> Bool {
  claim result == is_labeled_for(program, list.machine)

  comment = setup.find(program) catch _ { return false }
  comment is some(label) and list.is_named(label.machine.of(program))
}

fn rewrite(
  source: [u8],
  comment: setup.Comment?,
  from: ToolList,
  to: ToolList,
  choices: Choices,
) -> Remapped {
  proved require if comment is some(label) {
    label.is_in(source)
  } else {
    setup_comments(source).is_empty()
  }

  claim if succeeds { keeps_rules(source, result.program, from, to) }
  claim if succeeds { keeps_other_bytes(source, result.program, to.machine) }
  claim if succeeds { keeps_choices(source, result.program, choices) }

  Tooling { in_code, listed } = checks.check(source, comment, from)
  spec count = in_code.size
  tooling = in_code + listed
  plan = renumbering.plan(tooling, from, to, choices)

  var changes = edits.for_blocks(source, plan.blocks)
  proof edits_follow_plan(source, comment, tooling, count, plan, changes, to.machine)

  label = setup.label(source, comment, to.machine)
  proof label_is_harmless(label, source, to.machine)
  new_label_at = if comment is none { label.span.start } else { none }
  changes.push(label)
  changes.sort_by(change => change.span.start)
  program = edits.apply(source, changes)
  proof {
    writes_planned_numbers(source, changes, plan.matches, lines_of(program))
    keeps_rules_and_choices(source, program, plan.matches, from, to, choices)
  }

  Remapped {
    program,
    matches: plan.matches.values().sorted_by(pair => pair.from.tool),
    stale_mentions: mentions.find_stale(source, plan.matches, changes, new_label_at),
  }
}
