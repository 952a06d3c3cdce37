// What it means to run some blocks one at a time, with no shortcuts, for claims to use. `places`
// says which of `all` run, and in what order.
import ./blocks { Block }
import ./modes { Modes }
import ./spindle { uses_offsets_of }
import ./tool_list { ToolList }

pub spec fn state_after(entry: Modes, all: [Block], places: [Int]) -> Modes {
  last = places.last() else return entry
  block = all.get(last) else return entry
  state_after(entry, all, places[..places.size - 1]).after(block)
}

pub spec fn goes_well(entry: Modes, all: [Block], places: [Int], list: ToolList) -> Bool {
  last = places.last() else return true
  block = all.get(last) else return false
  most = places[..places.size - 1]
  goes_well(entry, all, most, list) and allows(state_after(entry, all, most), block, list)
}

// A call isn't a step, since its subprogram's lines run in its place.
pub spec fn allows(state: Modes, block: Block, list: ToolList) -> Bool {
  block.role is not :call(_, _)
    and state.refusal(block) is none
    and uses_offsets_of(block, state.after(block).spindle.loaded, list)
}
