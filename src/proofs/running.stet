part of running

// Every run that's remembered is a true one, of its subprogram at its level.
spec fn are_true(runs: Map<Setting, List<Run>>, file: Layout, list: ToolList) -> Bool {
  opaque
  every setting, alike in runs {
    every run in alike { is_true(run, setting, file, list) }
  }
}

spec fn is_true(run: Run, setting: Setting, file: Layout, list: ToolList) -> Bool {
  opaque
  run.entry.without_cutters() == setting.modes
    and run.is_of(file.blocks, body(file, setting.subprogram, setting.level), list)
}

spec fn body(file: Layout, subprogram: Int, level: Int) -> [Int] {
  (start, end) = flow.bounds(file.roles(), subprogram) else return []
  flow.run(file.roles(), start, end, max_levels - level)
}

// The only lines that were marked as run are these ones, and calls.
spec fn marks_only(before: [Bool], after: [Bool], file: Layout, places: [Int]) -> Bool {
  opaque
  after.size == before.size and every at, has_run in after {
    if has_run and not before[at] { places.has(at) or file.roles().get(at) is some(:call(_, _)) }
  }
}

proof fn marks_more(a: [Bool], b: [Bool], c: [Bool], file: Layout, first: [Int], second: [Int]) {
  require marks_only(a, b, file, first), marks_only(b, c, file, second)
  claim marks_only(a, c, file, first + second)
}

proof fn joins(
  a: Modes,
  b: Modes,
  c: Modes,
  all: [Block],
  first: [Int],
  second: [Int],
  list: ToolList,
) {
  require Run { entry: a, exit: b }.is_of(all, first, list),
    Run { entry: b, exit: c }.is_of(all, second, list)
  claim Run { entry: a, exit: c }.is_of(all, first + second, list)

  if second.size > 0 {
    most = second[..second.size - 1]
    joins(a, b, steps.state_after(b, all, most), all, first, most, list)
  }
}

// Once a repeat ends as it began, so do all the others.
proof fn settles(
  a: Modes,
  b: Modes,
  all: [Block],
  places: [Int],
  done: Int,
  count: Int,
  list: ToolList,
) {
  require 0 <= done <= count,
    Run { entry: a, exit: b }.is_of(all, flow.repeated(places, done), list)
  require Run { entry: b, exit: b }.is_of(all, places, list)
  claim Run { entry: a, exit: b }.is_of(all, flow.repeated(places, count), list)

  if count > done {
    settles(a, b, all, places, done, count - 1, list)
    joins(a, b, b, all, flow.repeated(places, count - 1), places, list)
  }
}

proof fn repeats_once_more(
  a: Progress,
  b: Progress,
  c: Progress,
  file: Layout,
  list: ToolList,
  places: [Int],
  done: Int,
  repeats: Int,
) {
  require 0 <= done < repeats, b.is_after(a, file, list, flow.repeated(places, done))
  require c.is_after(b, file, list, places)
  claim c.is_after(a, file, list, flow.repeated(places, done + 1))
  claim if c.modes == b.modes { c.is_after(a, file, list, flow.repeated(places, repeats)) }

  joins(a.modes, b.modes, c.modes, file.blocks, flow.repeated(places, done), places, list)
  if c.modes == b.modes {
    settles(a.modes, b.modes, file.blocks, places, done, repeats, list)
    keeps_places(places, done + 1, repeats)
  }
}

proof fn keeps_places(places: [Int], done: Int, count: Int) {
  require done <= count
  decreases count - done
  claim every at in flow.repeated(places, done) { flow.repeated(places, count).has(at) }

  if done < count { keeps_places(places, done, count - 1) }
}

// One step of `run_lines`, from b to c, and then to d by marking the line.
proof fn runs_one_more(
  a: Progress,
  b: Progress,
  c: Progress,
  d: Progress,
  file: Layout,
  list: ToolList,
  start: Int,
  at: Int,
  level: Int,
) {
  require 0 <= start <= at < file.blocks.size, at < c.has_run.size

  spec earlier = flow.run(file.roles(), start, at, max_levels - level)
  spec block = file.blocks[at]

  require b.is_after(a, file, list, earlier)
  require d.modes == c.modes,
    are_true(d.runs, file, list),
    d.has_run == c.has_run.with_item_at(at, true)
  require if block.role is :call(number, repeats) {
    level < max_levels
      and flow.bounds(file.roles(), number) is not none
      and c.is_after(b, file, list, flow.repeated(body(file, number, level + 1), repeats))
  } else {
    steps.allows(b.modes, block, list)
      and c.modes == b.modes.after(block)
      and c.has_run == b.has_run
  }

  claim d.is_after(a, file, list, flow.run(file.roles(), start, at + 1, max_levels - level))

  places = if block.role is :call(number, repeats) {
    flow.repeated(body(file, number, level + 1), repeats)
  } else {
    [at]
  }

  joins(a.modes, b.modes, d.modes, file.blocks, earlier, places, list)
  marks_more(a.has_run, b.has_run, d.has_run, file, earlier, places)
}

// What `check` finds of the blocks is true of the file's own words.
pub proof fn runs_lines_well(file: Layout, source: [u8], list: ToolList) {
  require file.is_of(source), runs_well(file, list)

  spec lines = lines_of(source)
  spec run = flow.unrolled(lines)
  claim flow.runs_whole(flow.roles_of(lines))
  claim rules.names_own_offsets(run, list)
  claim every at in 0..run.size { modes.is_safe(run, at) }

  follows_lines(file.blocks, lines, flow.order(file.roles()), list)
}

proof fn follows_lines(all: [Block], lines: [[Word]], places: [Int], list: ToolList) {
  require all.size == lines.size, every at, block in all { blocks.stands_for(block, lines[at]) }
  require steps.goes_well(Modes {}, all, places, list)

  spec run = flow.at_places(lines, places)
  claim steps.state_after(Modes {}, all, places).follows(run)
  claim every at in places { 0 <= at < all.size and all[at].role is not :call(_, _) }
  claim every at in 0..run.size { is_good(run, at, list) }

  last = places.last() else return
  most = places[..places.size - 1]
  follows_lines(all, lines, most, list)
  prove flow.at_places(lines, most) == run[..most.size]
  takes_step(steps.state_after(Modes {}, all, most), all[last], run, most.size, list)
  prove every at in 0..most.size { is_good(run, at, list) }
}

spec fn is_good(run: [[Word]], at: Int, list: ToolList) -> Bool {
  opaque
  0 <= at < run.size and modes.is_safe(run, at) and every word in run[at] {
    if word.letter is 'H' | 'D' {
      rules.is_own_offset(word.letter, meaning.value_of(word), meaning.loaded(run[..at + 1]), list)
    }
  }
}

proof fn takes_step(state: Modes, block: Block, run: [[Word]], at: Int, list: ToolList) {
  require 0 <= at < run.size, state.follows(run[..at]), blocks.stands_for(block, run[at])
  require steps.allows(state, block, list)
  claim state.after(block).follows(run[..at + 1]) and is_good(run, at, list)

  modes.follows_line(state, block, run, at)
}
