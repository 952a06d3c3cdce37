// Checks a file with subprograms, in the order that a control would run its lines.
part proofs/running

import ./blocks { Block }
import ./flow
import ./layout { Layout }
import ./meaning
import ./modes { Modes }
import ./precedents { Run }
import ./problem { Problem }
import ./reading { Word, lines_of }
import ./rules
import ./steps
import ./tool_list { ToolList }

const max_levels = 4

// A call that hasn't returned yet.
data Caller { line: Int, subprogram: Int }

// All that a subprogram's run depends on, apart from the cutters.
data Setting { subprogram: Int, level: Int, modes: Modes }

data Progress { modes: Modes, has_run: List<Bool>, runs: Map<Setting, List<Run>> = Map() }

// Every line runs, and makes sense each time, on the machine that it was written for.
pub spec fn runs_well(file: Layout, list: ToolList) -> Bool {
  places = flow.order(file.roles())
  steps.goes_well(Modes {}, file.blocks, places, list)
    and every at, role in file.roles() { role is :call(_, _) or places.has(at) }
}

pub fn check(file: Layout, list: ToolList) {
  proved require flow.is_complete(file.roles()), file.main_size == flow.main_size(file.roles())
  claim if succeeds { runs_well(file, list) }

  var progress = Progress { modes: Modes {}, has_run: List.filled(file.blocks.size, false) }
  progress.run_lines(file, list, 0, file.main_size, [])
  if progress.has_run.find(false) is some(at) {
    fail file.blocks[at].problem(layout.Refusal.never_runs.message)
  }
}

// The lines at these places have run, and nothing went wrong.
spec fn Progress.is_after(
  self,
  before: Progress,
  file: Layout,
  list: ToolList,
  places: [Int],
) -> Bool {
  Run { entry: before.modes, exit: @modes }.is_of(file.blocks, places, list)
    and marks_only(before.has_run, @has_run, file, places)
    and are_true(@runs, file, list)
}

fn Progress.run_lines(
  edit self,
  file: Layout,
  list: ToolList,
  start: Size,
  end: Size,
  callers: [Caller],
) {
  proved require are_true(@runs, file, list), start <= end, flow.is_complete(file.roles())
  spec levels = max_levels - callers.size
  claim if succeeds {
    @is_after(old self, file, list, flow.run(file.roles(), start, end, levels))
  }

  for at in start..end {
    // The shortcuts give just what running every line would.
    invariant @is_after(old self, file, list, flow.run(file.roles(), start, at, levels))

    spec before = self
    block = file.blocks[at]
    if block.role is :call(number, repeats) {
      check_nesting(block, number, callers) catch e { fail with_callers(e, callers) }
      inner = callers + [Caller { line: block.line, subprogram: number }]
      @repeat(file, list, number, repeats, inner)
    } else {
      run_block(edit @modes, block, list) catch e { fail with_callers(e, callers) }
    }

    spec unmarked = self
    @has_run[at] = true
    proof runs_one_more(old self, before, unmarked, self, file, list, start, at, callers.size)
  }
}

fn Progress.repeat(
  edit self,
  file: Layout,
  list: ToolList,
  subprogram: Int,
  repeats: Int,
  callers: [Caller],
) {
  proved require are_true(@runs, file, list), flow.is_complete(file.roles())
  spec places = body(file, subprogram, callers.size)
  claim if succeeds {
    @is_after(old self, file, list, flow.repeated(places, repeats))
  }

  for done in 0..repeats {
    spec before = self
    entry = @modes
    @run_once(file, list, subprogram, callers)
    proof repeats_once_more(old self, before, self, file, list, places, done, repeats)

    // The other repeats would be just the same. It takes at most four to get here.
    if @modes == entry { return }
  }
}

fn Progress.run_once(edit self, file: Layout, list: ToolList, subprogram: Int, callers: [Caller]) {
  proved require are_true(@runs, file, list), flow.is_complete(file.roles())
  spec places = body(file, subprogram, callers.size)
  claim if succeeds { @is_after(old self, file, list, places) }

  entry = @modes
  setting = Setting { subprogram, level: callers.size, modes: entry.without_cutters() }
  if @runs.get(setting) is some(runs) and precedents.predict(runs, entry) is some(exit) {
    proof precedents.predicts_well(runs, entry, exit, file.blocks, places, list)
    @modes = exit
    return
  }

  (start, end) = file.bounds(subprogram)
  @run_lines(file, list, start, end, callers)
  prove is_true(Run { entry, exit: @modes }, setting, file, list)
  @runs.get_or_insert(setting, []).push(Run { entry, exit: @modes })
}

fn run_block(edit state: Modes, block: Block, list: ToolList) {
  claim if succeeds and block.role is not :call(_, _) {
    steps.allows(old state, block, list) and state == (old state).after(block)
  }

  before = state.spindle
  state.run(block)
  before.check(block, list)
}

fn check_nesting(block: Block, number: Int, callers: [Caller]) {
  if callers.any(caller => caller.subprogram == number) {
    fail block.problem("O{number} is already running, so this call would never return")
  }

  if callers.size >= max_levels { fail block.problem("calls can only nest {max_levels} deep") }
}

fn with_callers(found: Problem, callers: [Caller]) -> Problem {
  if callers.is_empty() { return found }
  lines = callers.reversed().map(caller => "from line {caller.line}")
  Problem { ..found, message: "{found.message} (called {lines.join(", ")})" }
}
