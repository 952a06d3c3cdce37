part of precedents

// Where the cutter that's in a slot after these lines came from.
spec fn origin_after(all: [Block], places: [Int], slot: Slot) -> Origin {
  last = places.last() else return :slot(slot)
  block = all.get(last) else return :slot(slot)
  most = places[..places.size - 1]
  fetched = if block.tool is some(word) {
    Origin.tool(word.number)
  } else {
    origin_after(all, most, :fetched)
  }

  loaded = if block.changes_tool { fetched } else { origin_after(all, most, :loaded) }
  offset = match slot {
    :fetched => return fetched
    :loaded => return loaded
    :length => block.length_offset
    :radius => block.radius_offset
  }

  named = offset else return origin_after(all, most, slot)
  if named.number == 0 { :tool(0) } else { loaded }
}

proof fn follows_origins(entry: Modes, all: [Block], places: [Int]) {
  claim every slot: Slot {
    state_after(entry, all, places).cutter(slot) == origin_after(all, places, slot).of(entry)
  }

  if places.size > 0 { follows_origins(entry, all, places[..places.size - 1]) }
}

// The cutters make no difference to anything else.
proof fn keeps_alike(a: Modes, b: Modes, all: [Block], places: [Int]) {
  require a.without_cutters() == b.without_cutters()
  claim state_after(a, all, places).without_cutters()
    == state_after(b, all, places).without_cutters()

  if places.size > 0 {
    most = places[..places.size - 1]
    keeps_alike(a, b, all, most)
    if all.get(places[places.size - 1]) is some(block) {
      modes.stay_alike(state_after(a, all, most), state_after(b, all, most), block)
    }
  }
}

// Any two cutters that were the same as every run began are the same now.
spec fn is_like(runs: [Run], entry: Modes) -> Bool {
  opaque
  every slot: Slot { is_like_in(runs, entry, slot) }
}

spec fn is_like_in(runs: [Run], entry: Modes, slot: Slot) -> Bool {
  runs.size > 0
    and keeps_same(runs, entry, :slot(slot), :tool(runs[0].entry.cutter(slot)))
    and every other: Slot { keeps_same(runs, entry, :slot(slot), :slot(other)) }
}

spec fn keeps_same(runs: [Run], entry: Modes, a: Origin, b: Origin) -> Bool {
  a.of(entry) == b.of(entry) or any run in runs { a.of(run.entry) != b.of(run.entry) }
}

proof fn keeps_any_same(runs: [Run], entry: Modes, a: Origin, b: Origin) {
  require is_like(runs, entry)
  claim keeps_same(runs, entry, a, b)
}

// If a slot ends up with this cutter in every run, it does now too.
proof fn ends_with(
  runs: [Run],
  entry: Modes,
  all: [Block],
  places: [Int],
  slot: Slot,
  origin: Origin,
) {
  require is_like(runs, entry)
  claim state_after(entry, all, places).cutter(slot) == origin.of(entry) or any run in runs {
    state_after(run.entry, all, places).cutter(slot) != origin.of(run.entry)
  }

  keeps_any_same(runs, entry, origin_after(all, places, slot), origin)
  follows_origins(entry, all, places)
  prove every run in runs {
    state_after(run.entry, all, places).cutter(slot)
      == origin_after(all, places, slot).of(run.entry)
  } by {
    follows_origins(run.entry, all, places)
  }
}

pub spec fn began_alike(runs: [Run], entry: Modes) -> Bool {
  every run in runs { run.entry.without_cutters() == entry.without_cutters() }
}

proof fn keeps_own(
  runs: [Run],
  entry: Modes,
  all: [Block],
  places: [Int],
  block: Block,
  list: ToolList,
  slot: Slot,
) {
  require is_like(runs, entry), began_alike(runs, entry)
  require places.last() is some(last) and all.get(last) == block

  spec most = places[..places.size - 1]

  require every run in runs { allows(state_after(run.entry, all, most), block, list) }

  claim modes.has_own(state_after(entry, all, most), block, slot)

  loaded = origin_after(all, places, :loaded)
  if not modes.has_own(state_after(entry, all, most), block, slot) {
    follows_origins(entry, all, places)
    prove every run in runs {
      state_after(run.entry, all, places).cutter(slot) == loaded.of(run.entry)
    } by {
      follows_origins(run.entry, all, places)
      keeps_alike(run.entry, entry, all, most)
      modes.refuse_alike(state_after(run.entry, all, most), state_after(entry, all, most), block)
    }

    ends_with(runs, entry, all, places, slot, loaded)
  }
}

proof fn keeps_offsets(
  runs: [Run],
  entry: Modes,
  all: [Block],
  places: [Int],
  block: Block,
  list: ToolList,
) {
  require is_like(runs, entry), runs.size > 0
  require every run in runs {
    uses_offsets_of(block, state_after(run.entry, all, places).cutter(:loaded), list)
  }

  claim uses_offsets_of(block, state_after(entry, all, places).cutter(:loaded), list)

  ends_with(
    runs,
    entry,
    all,
    places,
    :loaded,
    :tool(state_after(runs[0].entry, all, places).cutter(:loaded)),
  )
}

proof fn goes_as_well(runs: [Run], entry: Modes, all: [Block], places: [Int], list: ToolList) {
  require is_like(runs, entry), runs.size > 0, began_alike(runs, entry)
  require every run in runs { goes_well(run.entry, all, places, list) }
  claim goes_well(entry, all, places, list)

  last = places.last() else return
  most = places[..places.size - 1]
  goes_as_well(runs, entry, all, most, list)
  block = all[last]
  keeps_own(runs, entry, all, places, block, list, :length)
  keeps_own(runs, entry, all, places, block, list, :radius)
  keeps_offsets(runs, entry, all, places, block, list)
  keeps_alike(runs[0].entry, entry, all, most)
  modes.refuse_alike(state_after(runs[0].entry, all, most), state_after(entry, all, most), block)
}

spec fn fits_exit(runs: [Run], slot: Slot, origin: Origin) -> Bool {
  every run in runs { run.exit.cutter(slot) == origin.of(run.entry) }
}

pub proof fn predicts_well(
  runs: [Run],
  entry: Modes,
  exit: Modes,
  all: [Block],
  places: [Int],
  list: ToolList,
) {
  require is_prediction(runs, entry, exit), began_alike(runs, entry)
  require every run in runs { run.is_of(all, places, list) }
  claim Run { entry, exit }.is_of(all, places, list)

  goes_as_well(runs, entry, all, places, list)
  keeps_alike(runs[0].entry, entry, all, places)
  prove every slot: Slot {
    every origin: Origin {
      if fits_exit(runs, slot, origin) {
        origin.of(entry) == state_after(entry, all, places).cutter(slot)
      }
    }
  } by {
    ends_with(runs, entry, all, places, slot, origin)
  }
}

spec fn is_exit_cutter(runs: [Run], entry: Modes, slot: Slot, tool: Int) -> Bool {
  any origin: Origin { fits_exit(runs, slot, origin) and tool == origin.of(entry) }
}

spec fn are_exit_cutters(runs: [Run], entry: Modes, cutters: (Int, Int, Int, Int)) -> Bool {
  opaque
  is_exit_cutter(runs, entry, :loaded, cutters.0)
    and is_exit_cutter(runs, entry, :fetched, cutters.1)
    and is_exit_cutter(runs, entry, :length, cutters.2)
    and is_exit_cutter(runs, entry, :radius, cutters.3)
}

pub spec fn is_prediction(runs: [Run], entry: Modes, exit: Modes) -> Bool {
  opaque
  runs.size > 0 and is_like(runs, entry) and any cutters: (Int, Int, Int, Int) {
    are_exit_cutters(runs, entry, cutters)
      and exit == runs[0].exit.with_cutters(cutters.0, cutters.1, cutters.2, cutters.3)
  }
}
