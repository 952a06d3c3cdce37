// Tracks what the control remembers from line to line: the cutters, the offsets in force and the
// kind of motion. By that it refuses a line that isn't safe on every control: one that cuts or
// moves in Z beside an M6, cuts before the first M6, has a D in a drilling cycle, or uses an offset
// that's left from another cutter.
part proofs/modes

import ./blocks { Block, ToolWord, Switch }
import ./meaning { last_number, loaded_at_last }
import ./moves { is_on_after }
import ./reading { Word }
import ./spindle { Spindle }

// Whose offset the control holds. That the number is that cutter's own is for spindle.check to say.
type Owner = unknown | nobody | tool(Int)

pub table Refusal | message: Str {
  z_beside_m6     | "this may move in Z before its M6 is done: give the move a line of its own"
  cut_beside_m6   | "this may cut before its M6 has changed the cutter: give the M6 a line of its own"
  no_cutter       | "this may cut before a cutter is loaded: give a T and M6 first, or G0"
  clearance       | "a D in a drilling cycle may be a clearance: take it out, or give G80 first"
  stale_radius    | "the radius offset in force isn't the loaded cutter's: give its D, or G40"
  stale_length    | "the length offset in force isn't the loaded cutter's: give its H, or G49"
}

// An offset stays in force until it's replaced or turned off, so a line can use one without naming
// it. Some controls cancel offsets at a tool change and some don't, so a program that relies on
// that may be safe on one machine and crash the next.
data Offset { owner: Owner = :unknown, switch: Switch = :off }

pub data Modes {
  spindle: Spindle = Spindle {},
  has_changed_tool: Bool = false,
  length: Offset = Offset {},
  radius: Offset = Offset {},
  motion: Motion = Motion {},
}

// A program may begin in G1 or in G90, but a reset ends a drilling cycle.
data Motion { may_feed: Bool = true, may_drill: Bool = false, may_be_absolute: Bool = true }

// The places where the control holds a cutter's number: the spindle, the last T, and whose length
// and radius were given last.
pub type Slot = loaded | fetched | length | radius

pub fn Modes.cutter(self, slot: Slot) -> Int {
  match slot {
    :loaded => @spindle.loaded
    :fetched => @spindle.waiting else @spindle.loaded
    :length => @length.cutter()
    :radius => @radius.cutter()
  }
}

// A slot that has no cutter stays as it is.
pub fn Modes.with_cutters(self, loaded: Int, fetched: Int, length: Int, radius: Int) -> Modes {
  Modes {
    ..self,
    spindle: Spindle { loaded, waiting: @spindle.waiting.map(_ => fetched) },
    length: @length.with_cutter(length),
    radius: @radius.with_cutter(radius),
  }
}

pub fn Modes.without_cutters(self) -> Modes { @with_cutters(0, 0, 0, 0) }

fn Offset.cutter(self) -> Int {
  if @owner is :tool(tool) { tool } else { 0 }
}

fn Offset.with_cutter(self, tool: Int) -> Offset {
  if @owner is :tool(_) { Offset { ..self, owner: :tool(tool) } } else { self }
}

// This is the control's state after these lines.
pub spec fn Modes.follows(self, lines: [[Word]]) -> Bool {
  opaque
  @spindle.loaded == meaning.loaded(lines)
    and (@spindle.waiting else @spindle.loaded) == meaning.fetched(lines)
    and @has_changed_tool == lines.any(meaning.changes_tool)
    and @length.follows(lines, 'H', :length)
    and @radius.follows(lines, 'D', :radius)
    and @motion.may_feed == is_on_after(lines, :feed)
    and @motion.may_drill == is_on_after(lines, :cycle)
    and @motion.may_be_absolute == is_on_after(lines, :absolute)
}

spec fn Offset.follows(self, lines: [[Word]], letter: u8, mode: moves.Mode) -> Bool {
  (@switch == :on) == is_on_after(lines, mode) and match @owner {
    :unknown => last_number(lines, letter) is none
    :nobody => last_number(lines, letter) == 0
    :tool(tool) => last_number(lines, letter) is not none and tool == loaded_at_last(lines, letter)
  }
}

// The last H or D was 0, or was given for the cutter that's loaded now.
pub spec fn is_current(lines: [[Word]], letter: u8) -> Bool {
  last_number(lines, letter) is some(number)
    and (number == 0 or loaded_at_last(lines, letter) == meaning.loaded(lines))
}

pub spec fn is_safe(lines: [[Word]], at: Int) -> Bool {
  opaque
  line = lines.get(at) else return false
  (if moves.may_cut(lines[..at], line) { meaning.has_settled_cutter(lines[..at], line) })
    and (if meaning.changes_tool(line) { not moves.may_move_tip(lines[..at], line) })
    and (if moves.uses_length(lines[..at], line) { is_current(lines[..at + 1], 'H') })
    and (if moves.is_on(lines[..at], line, :radius) { is_current(lines[..at + 1], 'D') })
    and not moves.may_have_clearance(lines[..at], line)
}

pub fn Modes.run(edit self, block: Block) {
  claim if succeeds {
    (old self).refusal(block) is none and self == (old self).after(block)
  }

  if @refusal(block) is some(reason) { fail block.problem(reason.message) }
  self = @after(block)
}

pub fn Modes.after(self, block: Block) -> Modes {
  var next = self
  next.spindle = @spindle.after(block)
  if block.changes_tool { next.has_changed_tool = true }
  next.length.update(block.length_offset, block.length_switch, next.spindle.loaded)
  next.radius.update(block.radius_offset, block.radius_switch, next.spindle.loaded)
  motion = @motion.during(block)
  next.motion = if block.is_optional { @motion.worse(motion) } else { motion }
  next
}

pub fn Modes.refusal(self, block: Block) -> Refusal? {
  next = @after(block)
  motion = @motion.during(block)
  if block.changes_tool and motion.moves_tip_in_z(block) { return :z_beside_m6 }
  if block.changes_tool and motion.cuts(block) { return :cut_beside_m6 }
  if not next.has_changed_tool and motion.cuts(block) { return :no_cutter }
  if motion.may_drill and block.radius_offset is some(word) and word.number != 0 {
    return :clearance
  }

  if next.radius.is_stale(next.spindle.loaded) { return :stale_radius }
  if next.length.is_stale(next.spindle.loaded) and motion.depends_on_length(block) {
    return :stale_length
  }

  none
}

fn Motion.during(self, block: Block) -> Motion {
  Motion {
    may_feed: is_on(block.feed_switch, @may_feed),
    may_drill: is_on(block.cycle_switch, @may_drill),
    may_be_absolute: is_on(block.absolute_switch, @may_be_absolute),
  }
}

fn is_on(switch: Switch?, was_on: Bool) -> Bool {
  if switch is none { was_on } else { switch == :on }
}

fn Motion.worse(self, other: Motion) -> Motion {
  Motion {
    may_feed: @may_feed or other.may_feed,
    may_drill: @may_drill or other.may_drill,
    may_be_absolute: @may_be_absolute or other.may_be_absolute,
  }
}

// It's usual to change tools with G43 still on, and to move across in rapid before the next one.
fn Motion.depends_on_length(self, block: Block) -> Bool {
  block.length_switch == :on or @cuts(block) or @moves_tip_in_z(block)
}

fn Motion.cuts(self, block: Block) -> Bool {
  // Some controls drill as soon as they read a cycle's code.
  if block.cycle_switch == :on { return true }

  has_coordinates = block.has_x or block.has_z or block.has_other_coordinates
  if block.feed_switch == :on { return has_coordinates }

  is_dwell = block.dwells and not block.has_z and not block.has_other_coordinates
  if not has_coordinates or is_dwell { return false }
  @may_drill or (@may_feed and not block.goes_home and not block.ignores_offsets)
}

// G28 and G30 go home by way of the point that they name, which only G91 Z0 keeps where it is.
fn Motion.moves_tip_in_z(self, block: Block) -> Bool {
  if not block.has_z { return false }
  if block.goes_home { @may_be_absolute or block.has_nonzero_z } else { not block.ignores_offsets }
}

fn Offset.update(edit self, word: ToolWord?, switch: Switch?, loaded: Int) {
  if word is some(named) {
    @owner = if named.number == 0 { :nobody } else { :tool(loaded) }
  }

  @switch = switch else @switch
}

fn Offset.is_stale(self, loaded: Int) -> Bool {
  @switch == :on and @owner != :nobody and @owner != :tool(loaded)
}
