// Compares whole programs with a plain model of the brief. The model never reads machine code: it
// writes each step twice, once in each machine's numbers.
import ./problem { Problem }
import ./matching { CannotMatch }
import ./remap
import ./samples { new_mill, old_mill }

// The sample machines' numbers, matched by hand. The new machine has no tap.
table Tool | t: Int | h: Int | d: Int | new_t: Int | new_h: Int | new_d: Int {
  empty    | 0      | 0      | 0      | 0          | 0          | 0
  flat     | 1      | 1      | 21     | 2          | 32         | 2
  ball     | 2      | 2      | 22     | 1          | 31         | 1
  drill    | 3      | 3      | 23     | 12         | 42         | 12
  tap      | 5      | 5      | 25     | 0          | 0          | 0
}

table Move              | text: Str {
  rapid_across          | "G0  Y1\t;"
  rapid_down            | "G00 Z2."
  feed                  | "G1 X21. F21.50"
  arc                   | "g3i-2."
  carry_on              | "X.5"
  drill                 | "G98 G83 Z-3. R1. Q.5"
  tap                   | "G84"
  repeat                | "L2"
  end_cycle             | "G80"
  absolute              | "G90"
  incremental           | "G91"
  home_by_zero          | "G28 Z0."
  home_straight         | "G91 G28 Z0"
  home_by_point         | "G30 Z-20."
  home_across           | "G28 X0 Y0"
  shift                 | "G52 Z-1."
  to_machine_zero       | "G53 Z0"
  feed_to_machine_point | "G53 G1 Z-300."
  dwell                 | "G4 X1."
  coolant               | "M8 S900"
}

type Motion = rapid | feed | cycle

// One state that the control may be in.
data Control { motion: Motion, is_absolute: Bool }

// What a move does with the cutter.
type Use = nothing | places_tip | cuts

fn Control.run(edit self, move: Move) -> Use {
  match move {
    :rapid_across | :rapid_down => @motion = :rapid
    :feed | :arc | :feed_to_machine_point => @motion = :feed
    :drill | :tap => @motion = :cycle
    :end_cycle => if @motion == :cycle { @motion = :feed }
    :absolute => @is_absolute = true
    :incremental | :home_straight => @is_absolute = false
    else => {}
  }

  use_of(move, @motion, @is_absolute)
}

table use_of(move: Move, motion: Motion, is_absolute: Bool) -> Use {
  :end_cycle or :absolute or :incremental or :dwell or :coolant | _       | _    => :nothing
  _                             | :cycle                                  | _    => :cuts
  :feed or :arc or :feed_to_machine_point or :carry_on or :repeat | :feed | _    => :cuts
  :rapid_down or :home_by_point | _                                       | _    => :places_tip
  :home_by_zero                 | _                                       | true => :places_tip
  _                             | _                                       | _    => :nothing
}

type Step =
  | fetch(Tool)
  | change
  | change_to(Tool)
  | change_and_move(Tool, Move)
  | length_of(Tool)
  | radius_of(Tool)
  | own_length
  | own_radius
  | length_off
  | radius_off
  | cut(Int)
  | move(Move)
  | optional_move(Move)
  | move_with_radius(Move)
  | note(Tool)

data Model {
  before: Text = "O7 (SETUP MACHINE=OLD)",
  after: Text = "O7 (SETUP MACHINE=NEW)",
  loaded: Tool = :empty,
  waiting: Tool? = none,
  is_spindle_known: Bool = false,
  // The modes at the start aren't known, and nor is whether a line with / is skipped.
  controls: List<Control> = [
    Control { motion: :rapid, is_absolute: false },
    Control { motion: :feed, is_absolute: true },
  ],
  length: Tool = :empty,  // Whose offset is in force.
  radius: Tool = :empty,
  needs_tap: Bool = false,
}

fn Model.write(edit self, before: Str, after: Str) {
  @before += "\n{before}"
  @after += "\n{after}"
}

// Returns false if the step makes the program unsafe.
fn Model.take_step(edit self, step: Step) -> Bool {
  match step {
    :fetch(tool) => {
      @write("T{tool.t}", "T{tool.new_t}")
      @fetch(tool)
    }
    :change => {
      @write("M6", "M6")
      @loaded = @waiting.take() else return false
      @is_spindle_known = true
    }
    :change_to(tool) => {
      @write("N2 M06 t{tool.t} S2100", "N2 M06 t{tool.new_t} S2100")
      @fetch(tool)
      @loaded = @waiting.take() else return false
      @is_spindle_known = true
    }
    :change_and_move(tool, move) => {
      @write("T{tool.t} M6 {move.text}", "T{tool.new_t} M6 {move.text}")
      @fetch(tool)
      @loaded = @waiting.take() else return false
      if not @run(move, is_optional: false, has_m6: true) { return false }
      @is_spindle_known = true
    }
    :length_of(tool) => {
      @write("G43H{tool.h}Z2.", "G43H{tool.new_h}Z2.")
      @length = tool
      return @is_own(tool) and (@is_spindle_known or @controls.all(each => each.motion == :rapid))
    }
    :radius_of(tool) => {
      @write("G42 D{tool.d} F21", "G42 D{tool.new_d} F21")
      @radius = tool
      if @may_be_clearance(tool.d) { return false }
    }
    :own_length => return @take_step(:length_of(@loaded))
    :own_radius => return @take_step(:radius_of(@loaded))
    :length_off => {
      @write("G49", "G49")
      @length = :empty
    }
    :radius_off => {
      @write("G40", "G40")
      @radius = :empty
    }
    :cut(n) => {
      @write("G1 X{n}. F{n}.50", "G1 X{n}. F{n}.50")
      return @run(:feed, is_optional: false)
    }
    :move(move) => {
      @write(move.text, move.text)
      return @run(move, is_optional: false)
    }
    :optional_move(move) => {
      @write("/{move.text}", "/{move.text}")
      return @run(move, is_optional: true)
    }
    :move_with_radius(move) => {
      @write("G42 D{@loaded.d} {move.text}", "G42 D{@loaded.new_d} {move.text}")
      @radius = @loaded
      return @run(move, is_optional: false) and not @may_be_clearance(@loaded.d)
    }
    :note(tool) => @write("(T{tool.t} M6 D{tool.d})", "(T{tool.t} M6 D{tool.d})")
  }

  @is_own(@radius)
}

// Returns false if the move is unsafe in any state that the control may be in.
fn Model.run(edit self, move: Move, is_optional: Bool, has_m6: Bool = false) -> Bool {
  before = replace(edit @controls, [])
  for control in before {
    var next = control
    use = next.run(move)
    if use != :nothing and has_m6 { return false }  // The control may move first.
    if use != :nothing and not @is_own(@length) { return false }
    if use == :cuts and not @is_spindle_known { return false }
    @controls.push_unique(next)
    if is_optional { @controls.push_unique(control) }
  }

  true
}

fn Model.fetch(edit self, tool: Tool) {
  @waiting = tool
  if tool == :tap { @needs_tap = true }
}

fn Model.is_own(self, offset: Tool) -> Bool { offset == :empty or offset == @loaded }

fn Model.may_be_clearance(self, d: Int) -> Bool {
  d != 0 and @controls.any(control => control.motion == :cycle)
}

// A step that should be refused is tried and then left out, so that programs grow long.
fn check_steps(steps: [Step], newline: Str) {
  from = old_mill()
  to = new_mill()
  var model = Model {}
  for step in steps {
    var next = model
    is_safe = next.take_step(step)
    source = "{next.before}\nM30".replace("\n", newline)
    if not is_safe {
      step_line = next.before.lines().size
      expect remap.remap(source, from, to) fails Problem { line: step_line, .. }
    } else if next.needs_tap {
      expect remap.remap(source, from, to) fails CannotMatch { .. }
    } else {
      expected = "{next.after}\nM30".replace("\n", newline)
      expect remap.remap(source, from, to).program(source) == expected.bytes
      expect remap.remap(expected, from, to) == :already_labeled
      model = next
    }
  }
}

test "agrees with the model, after every step" (steps: List<Step>, uses_crlf: Bool) {
  check_steps(steps, if uses_crlf { "\r\n" } else { "\n" })
}

// Drawn steps seldom put a move just where it matters, so these try every pair there.
test "agrees with the model on any two moves, at the start or with another cutter's length" {
  set_time_limit(120s)
  moves = Move.all.flat_map(move => [Step.move(move), Step.optional_move(move)])
  for first in moves {
    for second in moves {
      check_steps([first, second], "\n")
      check_steps([:change_to(:flat), :own_length, first, :change_to(:ball), second], "\n")
    }
  }
}

test "agrees with the model on any move beside an M6, after any other" {
  first = each(Move.all)
  for earlier in [Step.move(first), Step.optional_move(first)] {
    for move in Move.all {
      check_steps([earlier, :change_and_move(:flat, move)], "\n")
      check_steps([:change_to(:flat), earlier, :change_and_move(:ball, move)], "\n")
    }
  }
}

test "agrees with the model on a D beside any move, in a drilling cycle or out of one" {
  (first, start) = (each(Move.all), each(Move.drill, Move.feed))
  for earlier in [Step.move(first), Step.optional_move(first)] {
    for last in Move.all.map(move => Step.move_with_radius(move)) + [Step.radius_of(:empty)] {
      check_steps([:change_to(:drill), :move(start), earlier, last], "\n")
    }
  }
}

type Damage = overwrite(u8, u8) | insert(u8, u8) | remove(u8)

// The program's bytes, without the digits of each T, H and D.
fn tuning(program: [u8]) -> List<u8> {
  var kept = List<u8>(), is_in_tool_word = false
  for byte in program {
    if not byte.is_digit() and byte is not ' ' | '\t' { is_in_tool_word = "THDthd".bytes.has(byte) }
    if not (is_in_tool_word and byte.is_digit()) { kept.push(byte) }
  }

  kept
}

test "a damaged program is refused, or keeps its tuning" (damages: List<Damage>) {
  var body = copy "T01M6(A)\nT2 S900\nG43H1Z5.\nG41D21G1X-1.5F20\nG40\n/M8;\nM6\nM30\n%".bytes
  for damage in damages.first_items(4) {
    match damage {
      :overwrite(at, byte) => body[Int(at) % body.size] = byte
      :insert(at, byte) => body.insert(Int(at) % body.size, byte)
      :remove(at) => _ = body.remove(Int(at) % body.size)
    }
  }

  source = concat(["(SETUP MACHINE=OLD)\n", body])
  outcome = remap.remap(source, old_mill(), new_mill()) catch _ { return }
  expect tuning(outcome.program(source)) == tuning(concat(["(SETUP MACHINE=NEW)\n", body]))
}
