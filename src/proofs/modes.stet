part of modes

pub proof fn stay_alike(a: Modes, b: Modes, block: Block) {
  require a.without_cutters() == b.without_cutters()
  claim a.after(block).without_cutters() == b.after(block).without_cutters()
}

// Whether the block is refused unless the loaded cutter is the one in this slot.
pub spec fn needs_own(state: Modes, block: Block, slot: Slot) -> Bool {
  opaque
  next = state.after(block)
  match slot {
    :length => next.length.switch == :on
      and next.length.owner is :tool(_)
      and state.motion.during(block).depends_on_length(block)
    :radius => next.radius.switch == :on and next.radius.owner is :tool(_)
    else => false
  }
}

pub spec fn has_own(state: Modes, block: Block, slot: Slot) -> Bool {
  next = state.after(block)
  if needs_own(state, block, slot) { next.cutter(slot) == next.cutter(:loaded) }
}

// That's the only way in which the cutters decide a refusal.
pub proof fn refuse_alike(a: Modes, b: Modes, block: Block) {
  require a.without_cutters() == b.without_cutters(), a.refusal(block) is none
  claim every slot: Slot {
    has_own(a, block, slot) and needs_own(a, block, slot) == needs_own(b, block, slot)
  }

  claim if has_own(b, block, :length) and has_own(b, block, :radius) { b.refusal(block) is none }
}

pub proof fn follows_line(state: Modes, block: Block, lines: [[Word]], at: Int) {
  require 0 <= at < lines.size, state.follows(lines[..at]), blocks.stands_for(block, lines[at])
  claim state.after(block).follows(lines[..at + 1])
  claim if state.refusal(block) is none { is_safe(lines, at) }
}
