// A machine's name and its cutters, read from a CSV file:
//
//     machine,VF2
//     units,mm
//     tool,length_offset,radius_offset,shape,diameter,reach
//     1,1,21,bull 0.5,10,32
import csv
import ./cutters { Cutter, Degrees, Millimeters, Number, Shape }
import ./problem { Problem }

// A name goes into a program's setup comment, so it can't hold a space or a parenthesis.
pub const name_characters =
  ascii_set_where(c => c is 'A'..='Z' | 'a'..='z' | '0'..='9' | '-' | '_' | '.')

pub type ToolList { pub readonly machine: Text, pub readonly cutters: Map<Int, Cutter> }
  claim @machine.size > 0 and every byte in @machine.bytes { name_characters.has(byte) }
  claim every tool, cutter in @cutters { cutter.tool == tool }
  // An offset belongs to just one cutter.
  claim every _, a in @cutters {
    every _, b in @cutters {
      if a.tool != b.tool {
        a.length_offset != b.length_offset and a.radius_offset != b.radius_offset
      }
    }
  }

const columns: List<Text> = ["tool", "length_offset", "radius_offset", "shape", "diameter", "reach"]

pub fn ToolList.is_named(self, name: [u8]) -> Bool { name.equals_no_case_ascii(@machine) }

table Units | millimeters: Millimeters {
  mm        | 1
  inch      | 25.4
}

// A number as it's written in a list, in that list's units.
type Measure = Decimal(6)

// One row of the file, with its cells trimmed.
data Row { line: Int, cells: List<Text> }

pub fn read(text: Str) -> ToolList {
  rows = read_rows(text)
  [machine_row, units_row, header, ..] = rows else fail Problem {
    line: 1,
    message: "a tool list begins with a machine row, a units row and a row of headings",
  }

  machine = machine_row.setting("machine") else ""
  if machine.is_empty() or not machine.bytes.all(c => name_characters.has(c)) {
    fail machine_row.problem("expected machine,NAME, with a name of letters, digits, -, _ or .")
  }

  units = Units.from_name((units_row.setting("units") else "").lower_ascii())
    else fail units_row.problem("expected units,mm or units,inch")

  for column in columns {
    if header.cells.count(name => name.equals_no_case_ascii(column)) != 1 {
      fail header.problem("expected one column called {column}")
    }
  }

  var list = ToolList { machine, cutters: Map() }
  for row in rows[3..] { list.add(row.cutter(header, units), row) }
  list
}

fn ToolList.add(edit self, take cutter: Cutter, row: Row) {
  for _, other in @cutters {
    if other.tool == cutter.tool { fail row.problem("T{cutter.tool} is listed twice") }
    if other.length_offset == cutter.length_offset {
      fail row.problem("H{cutter.length_offset} already belongs to T{other.tool}")
    }

    if other.radius_offset == cutter.radius_offset {
      fail row.problem("D{cutter.radius_offset} already belongs to T{other.tool}")
    }
  }

  tool = cutter.tool
  @cutters[tool] = cutter
}

// Leaves out the rows that have only empty cells, as a spreadsheet writes its blank lines.
fn read_rows(text: Str) -> List<Row> {
  var rows = List<Row>()
  for at, line in text.lines() {
    cells = read_cells(line) catch e { fail Problem { line: at + 1, message: describe(e) } }
    if cells.any(cell => not cell.is_empty()) { rows.push(Row { line: at + 1, cells }) }
  }

  rows
}

// CSV lets a quoted cell run over line breaks, so two ditto marks would join two rows. That's why
// its reader is never given one, not even a lone CR.
fn read_cells(line: Str) -> List<Text> {
  (before_cr, after_cr) = line.cut('\r')
  var reader = csv.reader_with_blank_lines(before_cr, ',')
  _ = reader.next() catch e { fail e.kind }
  if after_cr is not none { fail csv.ErrorKind.bare_cr }
  reader.row.map(cell => Text(cell.trim()))
}

fn describe(mistake: csv.ErrorKind) -> Text {
  match mistake {
    :unclosed_quote => "a quote isn't closed on this line, and a cell can't have a line break"
    else => "{mistake.message()}"
  }
}

fn Row.problem(self, message: Str) -> Problem { Problem { line: @line, message } }

// The value of a row such as `units,mm`, which a spreadsheet may pad with empty cells.
fn Row.setting(self, name: Str) -> Str? {
  [key, value, ..] = @cells else return none
  if key.equals_no_case_ascii(name) and @cells[2..].all(cell => cell.is_empty()) {
    value
  } else {
    none
  }
}

fn Row.cutter(self, header: Row, units: Units) -> Cutter {
  // An extra cell may be a decimal comma, which would move the cells after it to the wrong columns.
  if @cells.size != header.cells.size {
    fail @problem("expected {header.cells.size} cells, but found {@cells.size}")
  }

  shape = @cell(header, "shape")
  diameter = @cell(header, "diameter")
  reach = @cell(header, "reach")
  Cutter {
    tool: @number(header, "tool"),
    length_offset: @number(header, "length_offset"),
    radius_offset: @number(header, "radius_offset"),
    shape: read_shape(shape, units) else fail @problem(shape_help),
    diameter: read_length(diameter, units) else fail @problem("the diameter {measure_help}"),
    reach: read_length(reach, units) else fail @problem("the reach {measure_help}"),
    description: "{shape.words().list().join(" ")}, diameter {diameter} {units}, reach {reach} {units}",
  }
}

const measure_help = "has to be a number above 0, with at most 6 decimal places"
const shape_help = "the shape has to be flat, ball, face, reamer, bull RADIUS, drill ANGLE, spot ANGLE, chamfer ANGLE, tap PITCH or special NAME"

fn Row.cell(self, header: Row, column: Str) -> Str {
  require @cells.size == header.cells.size

  at = header.cells.find_where(name => name.equals_no_case_ascii(column))
    else panic("the headings were checked")
  @cells[at]
}

fn Row.number(self, header: Row, column: Str) -> Number {
  require @cells.size == header.cells.size

  if @cell(header, column).parse_digits(10) is some(digits) and Number.of(digits) is some(number) {
    return number
  }

  fail @problem("the {column} has to be a whole number, from 1 up")
}

fn read_shape(text: Str, units: Units) -> Shape? {
  lower = text.lower_ascii()
  words = lower.words().list()
  match words {
    ["flat"] => :flat
    ["ball"] => :ball
    ["face"] => :face
    ["reamer"] => :reamer
    ["bull", radius] => :bull(try read_length(radius, units))
    ["drill", angle] => :drill(try read_angle(angle))
    ["spot", angle] => :spot(try read_angle(angle))
    ["chamfer", angle] => :chamfer(try read_angle(angle))
    ["tap", pitch] => :tap(try read_length(pitch, units))
    ["special", _, ..] => :special(words[1..].join(" "))
    else => none
  }
}

fn read_length(text: Str, units: Units) -> Millimeters? {
  measure = try Measure.read(text)
  if measure > 0 { units.millimeters.mul(measure, :down) } else { none }
}

fn read_angle(text: Str) -> Degrees? {
  angle = try Degrees.read(text)
  if 0 < angle <= 180 { angle } else { none }
}
