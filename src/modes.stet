// An offset stays in force until it's replaced or turned off, so a line can use one without naming
// it. Some controls cancel offsets at a tool change and some don't, so a program that relies on
// that may be safe on one machine and crash the next.
import ./blocks { Block, Call, Motion, Switch }
import ./spindle { Spindle }

// Whose offset the control holds. That the number is that cutter's own is for spindle.check to say.
type Owner = unknown | nobody | tool(Int)

data Offset { owner: Owner = :unknown, switch: Switch = :off }

pub data Modes {
  spindle: Spindle = Spindle {},
  length: Offset = Offset {},
  radius: Offset = Offset {},
  motion: Motion = :cutting,
}

// Fails if the block would use an offset that doesn't belong to the loaded cutter.
pub fn Modes.run(edit self, block: Block) {
  @spindle = @spindle.after(block)
  @length.update(block.length_offset, block.length_switch, @spindle.loaded)
  @radius.update(block.radius_offset, block.radius_switch, @spindle.loaded)
  @motion = block.motion else @motion

  if @radius.is_stale(@spindle.loaded) {
    fail block.problem("the radius offset in force isn't the loaded cutter's: give its D, or G40")
  }

  if @length.is_stale(@spindle.loaded) and @depends_on_length(block) {
    fail block.problem("the length offset in force isn't the loaded cutter's: give its H, or G49")
  }
}

// It's usual to change tools with G43 still on, and to move across in rapid before the next one.
fn Modes.depends_on_length(self, block: Block) -> Bool {
  if block.length_switch == :on { return true }
  block.has_coordinates and not block.ignores_offsets and (block.has_z or @motion == :cutting)
}

fn Offset.update(edit self, call: Call?, switch: Switch?, loaded: Int) {
  if call is some(named) {
    @owner = if named.number == 0 { :nobody } else { :tool(loaded) }
  }

  @switch = switch else @switch
}

fn Offset.is_stale(self, loaded: Int) -> Bool {
  @switch == :on and @owner != :nobody and @owner != :tool(loaded)
}
