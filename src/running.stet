// Checks a file with subprograms, in the order that a control would run its lines.
import ./blocks { Block }
import ./layout { Layout }
import ./modes { Modes }
import ./precedents { Run }
import ./problem { Problem }
import ./tool_list { ToolList }

const max_levels = 4

// A call that hasn't returned yet.
data Caller { line: Int, subprogram: Int }

// All that a subprogram's run depends on, apart from the cutters.
data Setting { subprogram: Int, level: Int, modes: Modes }

data Progress { modes: Modes, has_run: List<Bool>, runs: Map<Setting, List<Run>> = Map() }

// Fails unless every line runs, and makes sense each time, on the machine that it was written for.
pub fn check(file: Layout, list: ToolList) {
  var progress = Progress { modes: Modes {}, has_run: List.filled(file.blocks.size, false) }
  progress.run_lines(file, list, 0, file.main_size, [])
  if progress.has_run.find(false) is some(at) { fail file.blocks[at].problem(blocks.never_runs) }
}

fn Progress.run_lines(
  edit self,
  file: Layout,
  list: ToolList,
  start: Size,
  end: Size,
  callers: [Caller],
) {
  for at in start..end {
    block = file.blocks[at]
    if block.role is :jump(number, repeats) {
      check_nesting(block, number, callers) catch e { fail with_callers(e, callers) }
      inner = callers + [Caller { line: block.line, subprogram: number }]
      @repeat(file, list, number, repeats, inner)
    } else {
      run_block(edit @modes, block, list) catch e { fail with_callers(e, callers) }
    }

    @has_run[at] = true
  }
}

fn Progress.repeat(
  edit self,
  file: Layout,
  list: ToolList,
  subprogram: Int,
  repeats: Int,
  callers: [Caller],
) {
  for _ in 0..repeats {
    entry = @modes
    @run_once(file, list, subprogram, callers)

    // The other repeats would be just the same. It takes at most four to get here.
    if @modes == entry { return }
  }
}

fn Progress.run_once(edit self, file: Layout, list: ToolList, subprogram: Int, callers: [Caller]) {
  entry = @modes
  setting = Setting { subprogram, level: callers.size, modes: entry.without_cutters() }
  if @runs.get(setting) is some(runs) and precedents.predict(runs, entry) is some(exit) {
    @modes = exit
    return
  }

  (start, end) = file.bounds(subprogram)
  @run_lines(file, list, start, end, callers)
  @runs.get_or_insert(setting, []).push(Run { entry, exit: @modes })
}

fn run_block(edit state: Modes, block: Block, list: ToolList) {
  before = state.spindle
  state.run(block)
  before.check(block, list)
}

fn check_nesting(block: Block, number: Int, callers: [Caller]) {
  if callers.any(caller => caller.subprogram == number) {
    fail block.problem("O{number} is already running, so this call would never return")
  }

  if callers.size >= max_levels { fail block.problem("calls can only nest {max_levels} deep") }
}

fn with_callers(found: Problem, callers: [Caller]) -> Problem {
  if callers.is_empty() { return found }
  lines = callers.reversed().map(caller => "from line {caller.line}")
  Problem { ..found, message: "{found.message} (called {lines.join(", ")})" }
}
