const headings = "tool,length_offset,radius_offset,shape,diameter,reach"

fn read_cutters(rows: Str, units: Str = "mm") -> Map<Int, Cutter> {
  read("machine,VF2\nunits,{units}\n{headings}\n{rows}").cutters
}

fn only_cutter(row: Str, units: Str = "mm") -> Cutter { read_cutters(row, units).values()[0] }

test "reads a machine and its cutters" {
  list = read("machine,VF2\nunits,mm\n{headings}\n3,13,23,bull 0.5,10,32.5\n")
  expect list.machine == "VF2"
  expect list.cutters.values() == [
    Cutter {
      tool: 3,
      length_offset: 13,
      radius_offset: 23,
      shape: :bull(0.5),
      diameter: 10,
      reach: 32.5,
      description: "bull 0.5, diameter 10 mm, reach 32.5 mm",
    },
  ]
}

test "reads what a spreadsheet saves, with its columns in any order" {
  list = read(
    "\u{feff}Machine,VF2,,,,,\r\nUnits,MM,,,,,\r\n,,,,,,\r\n"
      + "Note,Reach,Diameter,Shape,Radius_Offset,Length_Offset,Tool\r\n"
      + "\"worn, a bit\", 32 ,10,FLAT,23,13,03\r\n"
  )
  expect list.cutters.values() == [
    Cutter {
      ..only_cutter("3,13,23,flat,10,32"),
      description: "FLAT, diameter 10 mm, reach 32 mm",
    },
  ]
}

test "inches are converted exactly, and angles aren't converted" {
  cutter = only_cutter("1,1,1,bull 0.015625,0.25,1", units: "inch")
  expect (cutter.shape, cutter.diameter, cutter.reach) == (:bull(0.396875), 6.35, 25.4)
  expect only_cutter("1,1,1,flat,0.000001,1", units: "inch").diameter == 0.0000254
  expect only_cutter("1,1,1,drill 118,0.25,1", units: "inch").shape == :drill(118)
}

test "reads every shape" {
  (text, shape) = each(
    ("ball", Shape.ball),
    ("face", Shape.face),
    ("reamer", Shape.reamer),
    ("spot 90", Shape.spot(90)),
    ("chamfer 60.0", Shape.chamfer(60)),
    ("tap 1.25", Shape.tap(1.25)),
    ("Special  T-slot 4", Shape.special("t-slot 4")),
  )
  expect only_cutter("1,1,1,{text},10,30").shape == shape
}

test "refuses a bad cutter, and names its line" {
  (row, message) = each(
    ("1,2,2,flat,10,30", "T1 is listed twice"),
    ("2,1,2,flat,10,30", "H1 already belongs to T1"),
    ("2,2,1,flat,10,30", "D1 already belongs to T1"),
    ("0,2,2,flat,10,30", "the tool has to be a whole number, from 1 up"),
    ("99999999999999999999,2,2,flat,10,30", "the tool has to be a whole number, from 1 up"),
    ("2,2,,flat,10,30", "the radius_offset has to be a whole number, from 1 up"),
    ("2,2,2,flat,10,5,30", "expected 6 cells, but found 7"),
    ("2,2,2,flat,0,30", "the diameter {measure_help}"),
    ("2,2,2,flat,9999999999999,30", "the diameter {measure_help}"),
    ("2,2,2,flat,10,-30", "the reach {measure_help}"),
    ("2,2,2,bull,10,30", "{shape_help}"),
    ("2,2,2,drill 181,10,30", "{shape_help}"),
    ("2,2,2,special,10,30", "{shape_help}"),
    ("2,2,2,flat,10,1\"", "an unquoted cell contains a quote"),
    ("2,2,2,flat,10,30\r3,3,3,flat,8,30", "a CR isn't followed by an LF"),
  )
  expect read_cutters("1,1,1,ball,6,20\n\n{row}") fails Problem { line: 6, message }
}

test "refuses a bad heading" {
  (text, line) = each(
    ("", 1),
    ("machine,VF 2\nunits,mm\n{headings}", 1),
    ("machine,VF)\nunits,mm\n{headings}", 1),
    ("machine,VF,2\nunits,mm\n{headings}", 1),
    ("machine,VF2\nunits,cm\n{headings}", 2),
    ("machine,VF2\nunits,mm\n1,1,1,flat,10,30", 3),
    ("machine,VF2\nunits,mm\ntool,shape,diameter,reach\n1,flat,10,30", 3),
    ("machine,VF2\nunits,mm\n{headings},reach\n1,1,1,flat,10,30,40", 3),
    ("machine,VF2\nunits,mm\n{headings}\n\"1", 4),
  )
  _ = read(text) catch e {
    expect e.line == line
    return
  }

  expect false
}

const open_quote = "a quote isn't closed on this line, and a cell can't have a line break"

test "two ditto marks don't join two rows" {
  rows = each(
    "note,shape,diameter,reach\n2,2,52,\",flat,12,40\n3,3,53,\",flat,8,28\n",
    "shape,diameter,reach,note\r\n2,2,52,flat,12,40,\"\r\n3,3,53,flat,8,28,\"\r\n",
  )
  expect read("machine,VF2\nunits,mm\ntool,length_offset,radius_offset,{rows}") fails Problem {
    line: 4,
    message: open_quote,
  }
}

table Note     | cell: Str                | is_on_one_line: Bool {
  empty        | ""                       | true
  plain        | "worn"                   | true
  quoted       | "\"new, 3/8\"\" shank\"" | true
  quoted_ditto | "\"\"\"\""               | true
  ditto        | "\""                     | false
  left_open    | "\"worn"                 | false
  with_lf      | "\"worn\na bit\""        | false
  with_cr      | "\"worn\ra bit\""        | false
  only_a_break | "\"\r\n\""               | false
}

test "every line gives its own cutter, or the list is refused at the first row that runs on" (
  notes: [Note; 3],
  uses_crlf: Bool,
) {
  for column in 0..=6 {
    var lines: List<Text> = ["machine,VF2", "units,mm", with_cell(headings, column, "note")]
    var listed = List<Cutter>()
    for at, note in notes {
      row = "1{at},2{at},3{at},bull 0.{at}5,4{at},5{at}"
      lines.push(with_cell(row, column, note.cell))
      listed.push(only_cutter(row))

      text = lines.join(if uses_crlf { "\r\n" } else { "\n" })
      if notes[..at + 1].find_where(each => not each.is_on_one_line) is some(first) {
        expect read(text) fails Problem { line: 4 + first, message: open_quote }
      } else {
        expect read(text).cutters.values() == listed
      }
    }
  }
}

fn with_cell(row: Str, column: Int, cell: Str) -> Text {
  var cells = row.split(',').list()
  cells.insert(column, cell)
  cells.join(",")
}

test "any cell may be quoted, but none may have a line break, even at its edge" {
  plain = "machine,VF2,\nunits,mm\n\n,\n{headings},note\n1,1,21,bull 0.5,10,30,worn"
  rows = plain.lines().map(line => line.split(',').map(cell => "\"{cell}\""))
  expect read(written(rows)).cutters == read(plain).cutters

  line_break = each("\n", "\r\n", "\r")
  for row, cells in rows {
    for column, cell in cells {
      for at in 1..cell.size {
        var broken = copy rows
        broken[row][column].insert(at, line_break)
        expect read(written(broken)) fails Problem { line: row + 1, message: open_quote }
      }
    }
  }
}

fn written(rows: [List<Text>]) -> Text { rows.map(cells => cells.join(",")).join("\n") }
