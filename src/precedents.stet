// Lets earlier runs of a subprogram stand in for another, so that it's only read a few times.
//
// It isn't enough to remember each state that it began in. A state holds four cutters, so four
// levels of a hundred calls can have a hundred million of them. But a line only ever copies a
// cutter, or needs two to be the same. So any two that differed as a good run began are free to.
import ./modes { Modes, Slot }

// A run of a subprogram in which nothing went wrong.
pub data Run { entry: Modes, exit: Modes }

// A cutter that a subprogram was handed, or one that it names.
type Origin = slot(Slot) | tool(Int)

fn Origin.of(self, entry: Modes) -> Int {
  match self {
    :slot(slot) => entry.cutter(slot)
    :tool(tool) => tool
  }
}

fn origins(tool: Int) -> [Origin; 5] {
  [:tool(tool), :slot(:loaded), :slot(:called), :slot(:length), :slot(:radius)]
}

// Returns how another run would end, or none if these don't show that it's safe. They all began as
// it does, but for their cutters. Five runs that each get none are enough for any other.
pub fn predict(runs: [Run], entry: Modes) -> Modes? {
  first = try runs.first()
  for slot in Slot.all {
    for origin in origins(first.entry.cutter(slot)) {
      may_be_needed = runs.all(run => run.entry.cutter(slot) == origin.of(run.entry))
      if may_be_needed and entry.cutter(slot) != origin.of(entry) { return none }
    }
  }

  first.exit.with_cutters(
    loaded: exit_origin(runs, :loaded).of(entry),
    called: exit_origin(runs, :called).of(entry),
    length: exit_origin(runs, :length).of(entry),
    radius: exit_origin(runs, :radius).of(entry),
  )
}

// If several fit, they were the same cutter in every run, so they are in the one that's predicted.
fn exit_origin(runs: [Run], slot: Slot) -> Origin {
  for origin in origins(runs[0].exit.cutter(slot)) {
    if runs.all(run => run.exit.cutter(slot) == origin.of(run.entry)) { return origin }
  }

  panic("a subprogram ends with a cutter that it was handed, or one that it names")
}
