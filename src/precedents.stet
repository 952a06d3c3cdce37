// Lets earlier runs of a subprogram stand in for another, so that it's only read a few times.
//
// It isn't enough to remember each state that it began in. A state holds four cutters, so four
// levels of a hundred calls can have a hundred million of them. But a line only ever copies a
// cutter, or needs two to be the same. So if two differed when a good run began, the
// subprogram doesn't need them to be the same.
part proofs/precedents

import ./blocks { Block }
import ./modes { Modes, Slot }
import ./spindle { uses_offsets_of }
import ./steps { allows, goes_well, state_after }
import ./tool_list { ToolList }

// A run of a subprogram in which nothing went wrong.
pub data Run { entry: Modes, exit: Modes }

pub spec fn Run.is_of(self, all: [Block], places: [Int], list: ToolList) -> Bool {
  goes_well(@entry, all, places, list) and @exit == state_after(@entry, all, places)
}

// A cutter that a subprogram was handed, or one that it names.
type Origin = slot(Slot) | tool(Int)

fn Origin.of(self, entry: Modes) -> Int {
  match self {
    :slot(slot) => entry.cutter(slot)
    :tool(tool) => tool
  }
}

fn origins(tool: Int) -> [Origin; 5] {
  [:tool(tool), :slot(:loaded), :slot(:fetched), :slot(:length), :slot(:radius)]
}

// Returns how another run would end, or none if these don't show that it's safe. They all began as
// it does, but for their cutters. Five runs that each get none are enough for any other.
pub fn predict(runs: [Run], entry: Modes) -> Modes? {
  claim if result is some(exit) { is_prediction(runs, entry, exit) }

  first = try runs.first()
  if not Slot.all.all(slot => has_precedent(runs, entry, slot)) { return none }
  loaded = exit_cutter(runs, entry, :loaded)
  fetched = exit_cutter(runs, entry, :fetched)
  length = exit_cutter(runs, entry, :length)
  radius = exit_cutter(runs, entry, :radius)
  prove are_exit_cutters(runs, entry, (loaded, fetched, length, radius))
  first.exit.with_cutters(loaded, fetched, length, radius)
}

// Whatever the slot's cutter was the same as in every run may be needed, so it has to be now too.
fn has_precedent(runs: [Run], entry: Modes, slot: Slot) -> Bool {
  claim if result { is_like_in(runs, entry, slot) }

  origins(runs[0].entry.cutter(slot)).all(origin => {
    entry.cutter(slot) == origin.of(entry)
      or runs.any(run => run.entry.cutter(slot) != origin.of(run.entry))
  })
}

// If several origins fit, they were the same cutter in every run, so they are in the one that's
// predicted.
fn exit_cutter(runs: [Run], entry: Modes, slot: Slot) -> Int {
  claim is_exit_cutter(runs, entry, slot, result)

  for origin in origins(runs[0].exit.cutter(slot)) {
    if runs.all(run => run.exit.cutter(slot) == origin.of(run.entry)) { return origin.of(entry) }
  }

  panic("a subprogram ends with a cutter that it was handed, or one that it names")
}
