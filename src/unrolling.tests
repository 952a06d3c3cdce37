// Compares files that have subprograms with a plain model: each call is written out in full, and
// the result is remapped as a program with no calls, which model.tests covers.
import random
import ./problem { Problem }
import ./remap
import ./samples { new_mill, old_mill }
import ./tool_list { ToolList }

type Line = code(Text) | call(number: Int, repeats: Int)

// The main program, and then O1 to O4.
data File { programs: List<List<Line>> }

// A line as it runs, with its place in the file and the calls that led there.
data Ran { code: Text, line: Int, callers: List<Int> }

fn File.text(self) -> Text {
  var text = ""
  for number, lines in @programs {
    text += if number == 0 { "(SETUP MACHINE=OLD)\n" } else { "O{number}\n" }
    for line in lines {
      text += match line {
        :code(code) => "{code}\n"
        :call(callee, repeats) => "M98 P{callee} L{repeats}\n"
      }
    }

    text += if number == 0 { "M30\n" } else { "M99\n" }
  }

  text
}

fn File.unroll(self, number: Int, callers: [Int], edit ran: List<Ran>) {
  top = 2 + @programs[..number].sum(lines => lines.size + 2)
  for at, line in @programs[number] {
    match line {
      :code(code) => ran.push(Ran { code, line: top + at, callers })
      :call(callee, repeats) => for _ in 0..repeats {
        @unroll(callee, [top + at] + callers, edit ran)
      }
    }
  }
}

fn flat_text(ran: [Ran]) -> Text {
  "{ran.map(each => "{each.code}\n").join("")}M30 (SETUP MACHINE=OLD)"
}

// The first line to go wrong. A program with no calls may be told of a later one.
fn first_problem(ran: [Ran], from: ToolList, to: ToolList) -> Problem? {
  _ = remap.remap(flat_text(ran), from, to) catch Problem(found) {
    if first_problem(ran[..found.line - 1], from, to) is some(earlier) { return earlier }
    Ran { line, callers, .. } = ran[found.line - 1]
    chain = callers.map(caller => "line {caller}").join(", from ")
    suffix = if callers.is_empty() { "" } else { " (called from {chain})" }
    return Problem { line, message: found.message + suffix }
  }

  none
}

// Returns whether the file is accepted.
fn check_file(file: File, ran: [Ran], from: ToolList, to: ToolList) -> Bool {
  source = file.text()
  if first_problem(ran, from, to) is some(Problem { line, message }) {
    expect remap.remap(source, from, to) fails Problem { line, message }
    return false
  }

  flat = flat_text(ran)
  new_flat = remap.remap(flat, from, to).program(flat).utf8_lossy()
  var expected = source.replace("OLD", "NEW").lines().map(line => Text(line))
  for at, line in new_flat.lines()[..ran.size] { expected[ran[at].line - 1] = line }
  expect remap.remap(source, from, to).program(source).utf8() == "{expected.join("\n")}\n"
  true
}

// Some faults take several lines of one kind, so each file draws from just one of these.
table Palette | lines: Str {
  tools       | "T1|T2|T3|T0|M6|M6 T1|T1 M6|T2 M6|H1|H2|D21|D23"
  lengths     | "T1|T2|M6|T1 M6|T2 M6|T3 M6|G43 H1|G43 H2|H3|H0|G43|G49|G0 Z5."
  radii       | "T1|T2|M6|T1 M6|T2 M6|T3 M6|D21|D22|D23|D0|G41|G40|G42 X1."
  moves       | "T1 M6|T2 M6|G43 H1|G49|D21|G0|/G0|G1|G81|G80|/G80|G90|G91|G28 Z0|X1.|T1 M6 X1."
  heights     | "G0|G90|G91|/G90|/G91|T1 M6|T2 M6 Z5.|T2 M6 G28 Z0|T1 M6 G53 Z0"
}

// A line that should be refused is tried and then left out, so that files grow long.
test "agrees with the same program written out in full" (seed: u32, palette: Palette) {
  set_time_limit(120s)
  (from, to) = (old_mill(), new_mill())
  codes = palette.lines.split('|').list()
  var rng = random.new(seed)
  var file = File { programs: [[:call(1, 1)], [:call(2, 1)], [:call(3, 1)], [:call(4, 1)], []] }
  for _ in 0..40 {
    number = rng.below(5)
    line = if number < 4 and rng.below(4) == 0 {
      Line.call(number + 1 + rng.below(4 - number), 1 + rng.below(2) * rng.below(5))
    } else {
      Line.code(codes[rng.below(codes.size)])
    }

    var next = file, ran = List<Ran>()
    next.programs[number].insert(rng.below(file.programs[number].size + 1), line)
    next.unroll(0, [], edit ran)
    if ran.size <= 200 and check_file(next, ran, from, to) { file = next }
  }
}
