// Compares whole jobs with a plain model, where both tool lists are drawn, and so are the label's
// place, its list of tools and the choices. The programs are safe ones: model.tests has the unsafe
// ones.
import ./matching { Choices, CannotMatch }
import ./problem { Problem }
import ./remap
import ./tool_list

// Sizes are in inches. There are few of each, so that cutters often tie and compete.
type Inches = Int where 1 <= it <= 3
data Sketch { is_ball: Bool, is_wide: Bool, reach: Inches }
type Rack = List<Sketch> where 1 <= it.size <= 6

data Machine { rack: Rack, first_pocket: u8, is_metric: Bool }

// T, H and D. They overlap, and aren't in the list's order, so one that's taken for another shows.
data Numbers { t: Int, h: Int, d: Int }

fn Machine.numbers(self, at: Int) -> Numbers {
  pocket = Int(@first_pocket) + at
  Numbers { t: pocket * 5 % 13 + 1, h: pocket * 3 % 11 + 1, d: pocket % 7 * 20 + 1 }
}

fn Machine.csv(self, name: Str) -> Text {
  var csv = "machine,{name}\nunits,{if @is_metric { "mm" } else { "inch" }}\n"
  csv += "reach,shape,diameter,radius_offset,tool,length_offset\n"
  sizes: List<Text> = if @is_metric { ["25.4", "50.80", "76.2"] } else { ["1", "2.0", "3"] }
  for at, sketch in @rack {
    Numbers { t, h, d } = @numbers(at)
    shape = if sketch.is_ball { "ball" } else { "flat" }
    diameter = sizes[if sketch.is_wide { 1 } else { 0 }]
    csv += "{sizes[sketch.reach - 1]},{shape},{diameter},{d},{t},{h}\n"
  }

  csv
}

// Positions in the rack, from the shortest reach up, and then by tool number.
fn Machine.by_reach(self) -> List<Int> {
  List.filled_by(@rack.size, at => Int(at)).sorted_by(at => (@rack[at].reach, @numbers(at).t))
}

// A u8 picks a cutter from the source machine's rack.
data Operation { cutter: u8, next: u8?, is_on_one_line: Bool }
type Place = missing | first_line | beside_number | beside_tool | last_line

data Job {
  operations: List<Operation>,
  place: Place,
  listed: List<u8>,
  has_preamble: Bool,
  has_last_newline: Bool,
} where operations.size <= 4 and listed.size <= 3

fn Job.picks(self) -> List<u8> {
  listed = if @place == :missing { List<u8>() } else { @listed }
  listed + @operations.map(each => each.cutter) + @operations.filter_map(each => each.next)
}

// The job's program, given a machine's numbers for each of the source's cutters. A job that has no
// label gets one if it's been remapped.
fn Job.program(self, name: Str, numbers: [Numbers], is_remapped: Bool) -> Text {
  tools = @listed.map(pick => "T{numbers[Int(pick) % numbers.size].t}").join(", ")
  label = "(SETUP MACHINE={name}: D2 STEEL{if tools.is_empty() { "" } else { " TOOLS={tools}" }})"

  var lines = List<Text>()
  if @place == :first_line { lines.push(label) }
  if @has_preamble { lines.push("%") }
  if @place == :beside_number {
    lines.push("O7 {label}")
  } else if @has_preamble {
    lines.push("O7")
  }

  if @place == :missing and is_remapped { lines.push("(SETUP MACHINE={name})") }
  lines.push("G17 G90{if @place == :beside_tool { "T0{label}M6" } else { "" }}")
  for operation in @operations {
    Numbers { t, h, d } = numbers[Int(operation.cutter) % numbers.size]
    lines.push(if operation.is_on_one_line { "h{h} M6 t {t}" } else { "T{t}\nM06 (T1 H1)" })
    if operation.next is some(next) { lines.push("T{numbers[Int(next) % numbers.size].t}") }
    lines.push("G0G43H{h}Z11.\nG41 G1 X1 D{d} F21 S1\nG40 G81 Z-1. R1.\nG80 G91 G28 Z0\nG90")
  }

  lines.push("M30")
  if @place == :last_line { lines.push(label) }
  lines.join("\n") + if @has_last_newline { "\n" } else { "" }
}

fn Sketch.suits(self, was: Sketch) -> Bool {
  @is_ball == was.is_ball and @is_wide == was.is_wide and @reach >= was.reach
}

// The chosen place in the target's rack, by the place in the source's.
type Chosen = Map<Int, Int>

// The target's numbers for each of the source's cutters, by the rules in README.md and NOTES.md.
fn new_numbers(job: Job, from: Machine, to: Machine, chosen: Chosen = Map()) -> List<Numbers>? {
  var numbers = List.filled(from.rack.size, Numbers { t: 0, h: 0, d: 0 }), free = to.by_reach()
  needed = from.by_reach().filter(at => job.picks().any(pick => Int(pick) % from.rack.size == at))
  for at, place in chosen {
    if not needed.has(at) { continue }
    if not to.rack[place].suits(from.rack[at]) { return none }
    numbers[at] = to.numbers(free.remove(try free.find(place)))
  }

  for at in needed {
    if chosen.has(at) { continue }
    found = try free.find_where(other => to.rack[other].suits(from.rack[at]))
    numbers[at] = to.numbers(free.remove(found))
  }

  numbers
}

fn check_job(
  job: Job,
  from: Machine,
  to: Machine,
  name: Str,
  newline: Str,
  chosen: Chosen = Map(),
) {
  from_list = tool_list.read(from.csv("Old"))
  to_list = tool_list.read(to.csv(name))
  var choices: Choices = Map()
  for at, place in chosen {
    choices[from.numbers(at).t] = to_list.cutters.get(to.numbers(place).t) else panic("it's listed")
  }

  old_numbers = List.filled_by(from.rack.size, at => from.numbers(at))
  source = job.program("OLD", old_numbers, is_remapped: false).replace("\n", newline)

  // Without a label, the note (T1 H1) names a machine that's called T1.
  lines = source.replace(newline, "\n").lines()
  if job.place == :missing and name == "T1" and lines.find("M06 (T1 H1)") is some(at) {
    expect remap.remap(source, from_list, to_list, choices) fails Problem { line: at + 1, .. }
    return
  }

  numbers = new_numbers(job, from, to, chosen) else {
    expect remap.remap(source, from_list, to_list, choices) fails CannotMatch { .. }
    return
  }

  expected = job.program(name, numbers, is_remapped: true).replace("\n", newline)
  expect remap.remap(source, from_list, to_list, choices).program(source).utf8() == expected
  expect remap.remap(expected, from_list, to_list, choices) == :already_labeled
}

table Style       | name: Str | newline: Str {
  plain           | "NEW"     | "\n"
  like_the_source | "OLD2"    | "\r\n"
  like_a_field    | "MACHINE" | "\r"
  like_a_list     | "tools"   | "\n"
  like_a_tool     | "T1"      | "\r\n"
  like_a_number   | "-1.5"    | "\r"
}

test "agrees with the model, on any two machines" (
  job: Job,
  from: Machine,
  to: Machine,
  style: Style,
) {
  check_job(job, from, to, style.name, style.newline)
}

// Two drawn racks seldom suit each other, so here the target has a twin of every cutter.
test "agrees with the model, on a machine that has every cutter" (
  job: Job,
  from: Machine,
  first_pocket: u8,
  is_metric: Bool,
  style: Style,
) {
  to = Machine { rack: from.rack.reversed(), first_pocket, is_metric }
  expect new_numbers(job, from, to) is not none
  check_job(job, from, to, style.name, style.newline)
}

// Two drawn cutters seldom suit each other, so only a careless choice is drawn from them all.
data Wish { cutter: u8, replacement: u8, is_careless: Bool }

test "agrees with the model, when some replacements are chosen" (
  job: Job,
  from: Machine,
  spares: Rack,
  first_pocket: u8,
  wishes: [Wish; 3],
) {
  to = Machine {
    rack: (from.rack + spares).first_items(6).reversed(),
    first_pocket,
    is_metric: true,
  }

  var chosen: Chosen = Map()
  for wish in wishes {
    at = Int(wish.cutter) % from.rack.size
    places = to.by_reach().filter(place => wish.is_careless or to.rack[place].suits(from.rack[at]))
    chosen[at] = places[Int(wish.replacement) % places.size]
    check_job(job, from, to, "NEW", "\n", chosen)
  }
}
