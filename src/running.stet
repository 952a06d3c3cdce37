// Checks a file with subprograms, in the order that a control would run its lines.
import ./blocks { Block }
import ./layout { Layout }
import ./modes { Modes }
import ./problem { Problem }
import ./tool_list { ToolList }

const max_levels = 4

// A call that hasn't returned yet.
data Caller { line: Int, subprogram: Int }

data Progress { modes: Modes, has_run: List<Bool> }

// Fails unless every line runs, and makes sense each time, on the machine that it was written for.
pub fn check(file: Layout, list: ToolList) {
  var progress = Progress { modes: Modes {}, has_run: List.filled(file.blocks.size, false) }
  progress.run_lines(file, list, 0, file.main_size, [])
  if progress.has_run.find(false) is some(at) { fail file.blocks[at].problem(blocks.never_runs) }
}

fn Progress.run_lines(
  edit self,
  file: Layout,
  list: ToolList,
  start: Size,
  end: Size,
  callers: [Caller],
) {
  for at in start..end {
    block = file.blocks[at]
    if block.role is :jump(number, repeats) {
      check_nesting(block, number, callers) catch e { fail with_callers(e, callers) }
      inner = callers + [Caller { line: block.line, subprogram: number }]
      (heading, after) = file.bounds(number)
      for _ in 0..repeats { @run_lines(file, list, heading, after, inner) }
    } else {
      run_block(edit @modes, block, list) catch e { fail with_callers(e, callers) }
    }

    @has_run[at] = true
  }
}

fn run_block(edit state: Modes, block: Block, list: ToolList) {
  before = state.spindle
  state.run(block)
  before.check(block, list)
}

fn check_nesting(block: Block, number: Int, callers: [Caller]) {
  if callers.any(caller => caller.subprogram == number) {
    fail block.problem("O{number} is already running, so this call would never return")
  }

  if callers.size >= max_levels { fail block.problem("calls can only nest {max_levels} deep") }
}

fn with_callers(found: Problem, callers: [Caller]) -> Problem {
  if callers.is_empty() { return found }
  lines = callers.reversed().map(caller => "from line {caller.line}")
  Problem { ..found, message: "{found.message} (called {lines.join(", ")})" }
}
