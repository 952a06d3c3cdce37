import ./matching { CannotMatch }
import ./problem { Problem }
import ./samples { new_mill, old_mill, remapped }

// A | stands for a line break.
fn outcome(lines: [u8]) -> Outcome { remap(lines.replace("|", "\n"), old_mill(), new_mill()) }

// The ways that a program can begin.
table Preamble      | text: Str {
  bare              | ""
  mark              | "%|"
  number            | "O7|"
  both              | "%|O7 (DIE)|"
  after_notes       | "(DIE)|%|(OP 1)||o7|"
  after_empty_block | "%|;|O7;|"
  on_numbered_line  | "%|N1 O7|"
}

test "rewrites the machine and the tools, and keeps the rest of the setup comment" {
  (before, after) = each(
    ("(SETUP MACHINE=OLD)", "(SETUP MACHINE=NEW)"),
    ("(SETUP MACHINE=OLD D2 H13 TOOLS=T1,T02)", "(SETUP MACHINE=NEW D2 H13 TOOLS=T2,T01)"),
    ("( setup: machine = old, tools: t3, t1 )", "( setup: machine = NEW, tools: t12, t2 )"),
    ("(SETUP MACHINE=OLD;VISE)", "(SETUP MACHINE=NEW;VISE)"),
    ("O7 (DIE) (SETUP #2, MACHINE:OLD)", "O7 (DIE) (SETUP #2, MACHINE:NEW)"),
  )
  expect remapped("{before}|T1 M6 H1|M30") == "{after}|T2 M6 H32|M30"
}

test "a tool in the setup comment isn't waiting" {
  expect outcome("(SETUP MACHINE=OLD TOOLS=T1)|M6|M30") fails Problem { line: 2, .. }
  expect remapped("T1|(SETUP MACHINE=OLD TOOLS=T2)|M6 H1|M30")
    == "T2|(SETUP MACHINE=NEW TOOLS=T1)|M6 H32|M30"
}

test "a tool in the setup comment needs a replacement" {
  expect outcome("(SETUP MACHINE=OLD TOOLS=T5)|M30") fails CannotMatch { .. }
}

test "adds a label after the preamble" {
  label = "(SETUP MACHINE=NEW)"
  (before, after) = each(
    ("M30 T1", "{label}|M30 T2"),
    ("\u{feff}T1\rM30\r", "\u{feff}{label}\rT2\rM30\r"),
    ("(SETUP ON PARALLELS)|T1|M30", "{label}|(SETUP ON PARALLELS)|T2|M30"),
    ("%\r|T1\r|%\r|", "%\r|{label}\r|T2\r|%\r|"),
    ("%|(DIE)||O7 (OP 1)|T1|%", "%|(DIE)||O7 (OP 1)|{label}|T2|%"),
    ("O7 M30 T1", "O7 M30 T2|{label}"),
    ("%|N1 O7|N2 T1|%", "%|N1 O7|{label}|N2 T2|%"),
  )
  expect remapped(before) == after
  expect outcome(after) == :already_labeled
}

test "a new label follows the whole preamble, whatever lines without code come before it" {
  preamble = each(Preamble.all)
  if preamble == :bare { return }
  top = "{each("", "|", " \t|", "(O9)|", ";|", "/|", "(DIE);|")}{preamble.text}"
  expect remapped("{top}T1 M6|%") == "{top}(SETUP MACHINE=NEW)|T2 M6|%"
}

test "a machine's name isn't taken for a field" {
  name = each("BIG-MACHINE", "ACME-TOOLS")
  named = tool_list.read(samples.new_csv.replace("NEW", name))
  source = "(SETUP MACHINE=OLD: VISE ON THE LEFT TOOLS=T2)\nM30"
  expected = "(SETUP MACHINE={name}: VISE ON THE LEFT TOOLS=T1)\nM30"
  expect remap(source, old_mill(), named).program(source) == expected.bytes
  expect remap(expected, old_mill(), named) == :already_labeled
  expect remap(expected, named, old_mill()).program(expected) == source.bytes
}

test "a program for the target is left alone, whatever else is in it" {
  source = each(
    "(SETUP MACHINE=new TOOLS=ALL)|T99 M6|M98 P1",
    "#1=2|T1 (SETUP MACHINE=NEW)",
    "M98 P1|M30|O2 (SETUP MACHINE=NEW)|H1",
    "(SETUP MACHINE=NEW)|G1 Z-5. F100. T14 M6|G83 Z-5. R1. Q1. D2|",
    "(SETUP MACHINE=NEW EVO)|(MACHINE: OLD)",
  )
  expect outcome(source) == :already_labeled
}

test "refuses a setup comment that it can't trust" {
  bad_list = "expected the setup comment to end with a list such as TOOLS=T1,T2"
  (source, line, message) = each(
    ("(SETUP MACHINE=NEW2)", 1, "the program is labeled for NEW2, and not for OLD"),
    ("(SETUP MACHINE=NEW FROM-MACHINE=OLD)", 1, "the setup comment names more than one machine"),
    ("(SETUP MACHINE=)", 1, "the setup comment doesn't name its machine"),
    ("(SETUP MACHINE=NEW)|(SETUP MACHINE=OLD)", 2, "there's already a setup comment on line 1"),
    ("(SETUP MACHINE=OLD TOOLS=T9)", 1, "T9 isn't in the tool list of OLD"),
    ("(SETUP MACHINE=OLD TOOLS=1,2)", 1, bad_list),
    ("(SETUP MACHINE=OLD TOOLS=T1 H1,T2)", 1, bad_list),
    ("(SETUP MACHINE=OLD TOOLS=T)", 1, bad_list),
    ("(SETUP MACHINE=OLD TOOLS=T1 VISE)", 1, bad_list),
  )
  expect outcome("{source}|M30") fails Problem { line, message }
}

test "refuses a program whose label is in another form" {
  (top, line) = each(
    ("(OP1 SETUP MACHINE=NEW)|T2 M6", 2),
    ("(MACHINE: NEW)|T2 M6", 2),
    ("(SETUP MACHINE NEW)|T2 M6", 2),
    ("(DIE PLATE)|T2 M6 (proved on new, op 1)", 3),
  )
  expect outcome("O1|{top}|G0 G43 H2 Z5.|G1 Z-5. F300.|M30|") fails Problem {
    line,
    message: "this comment may say which machine the program is for: "
      + "add (SETUP MACHINE=OLD) if it's for OLD, or (SETUP MACHINE=NEW) if it's for NEW",
  }
}

test "a note that begins with SETUP isn't the label" {
  note = each("(SETUP FOR NEW, OLD MACHINE: OLD)", "(SETUP BACKUP_MACHINE=NEW)")
  expect outcome("O1|{note}|T3 M6|M30") fails Problem { line: 2, .. }
  expect remapped("{note}|(SETUP 2: MACHINE=OLD)|T3 M6|M30")
    == "{note}|(SETUP 2: MACHINE=NEW)|T12 M6|M30"
}

test "refuses a file that has no code" {
  source = each("", "\u{feff} \r|", "%|;|%|", "%|(SETUP MACHINE=OLD TOOLS=T1)|")
  expect outcome(source) fails Problem { line: 1, message: "the program has no code" }
}

test "refuses a file that was cut short" {
  (source, line) = each(
    ("%|O1|T1 M6|G0 G43 H1 Z5.|G1 Z-6. F180.|G41 D21 X19.8 F420.", 6),
    ("%|O1|T1 M6|G0 G43 H1 Z5.|/M30|G1 Z-6. F1||(ROUGH)|", 6),
  )
  expect outcome(source) fails Problem {
    line,
    message: "the program has no end, and may have been cut short: if it's whole, add M30",
  }
}

test "a copy that stops anywhere before the program's end is refused" {
  body = "%\r|O1 (M30)|(SETUP MACHINE=OLD)|T1 M6 (%)|/M2|/M30;|G1 Z-6. F180.\rM3 S30|"
  end = each("M2", "m02", "M30", "G0 Z5. M030", "%", "(DONE)|;| %")
  tail = each("", ";", " (END)||/|(NOTE)", "|%|")
  if end.ends_with("%") and tail == ";" { return }  // A % has to be on its own line.
  whole = body + end + tail
  expect outcome(whole) is :remapped(_)
  for size in 0..body.size + end.size { expect outcome(whole.bytes[..size]) fails Problem { .. } }
}

test "a label that only begins with a machine's name isn't for that machine" {
  name = each("NEW#2", "NEW/2", "NEW\u{2013}2", "OLD+", "OLD/THIRD")
  expect outcome("(SETUP MACHINE={name})|T1 M6|M30") fails Problem {
    line: 1,
    message: "the program is labeled for {name}, and not for OLD",
  }
}

test "refuses an offset that's left over from another cutter" {
  expect outcome("T1 M6|G43 H1|T2 M6|G0 Z5.|M30") fails Problem { line: 4, .. }
}

test "refuses a cut on the line of a tool change" {
  (source, line) = each(
    ("G1 Y-5. F100. T1 M6|M30|", 1),
    ("O1|T1 M6|G0 G43 H1 Z5.|G1 Z-5. F100.|G49|X9. T2 M6|M30|", 6),
  )
  expect outcome(source) fails Problem {
    line,
    message: "this may cut before its M6 has changed the cutter: give the M6 a line of its own",
  }
}

test "refuses a rapid plunge on the line of a tool change" {
  expect outcome("T1 M6|G0 G43 H1 Z5.|T2 M6 G43 H2 Z-4.|M30") fails Problem {
    line: 3,
    message: "this may move in Z before its M6 is done: give the move a line of its own",
  }
}

test "refuses a D beside a drilling cycle, which may be a clearance" {
  (holes, line) = each(("G83 Z-5. R1. Q1. D23", 4), ("G83 Z-5. R1. Q1. F70.|X9. D23", 5))
  expect outcome("O1|T3 M6|G0 G43 H3 Z5.|{holes}|G80|M30|") fails Problem {
    line,
    message: "a D in a drilling cycle may be a clearance: take it out, or give G80 first",
  }
}

test "a second program can't cut with the first one's cutter" {
  expect outcome("%|O1|T1 M6|G43 H1|%|%|O2|G1 Z-5.|%|") fails Problem { line: 7, .. }
}

test "programs that are accepted alone are refused together, whatever marks the join" {
  (ending, preamble) = (each("", "M2|", "M30|", "%|", "/M30|%|"), each(Preamble.all).text)
  first = "{each(Preamble.all).text}T1 M6|{ending}"
  second = "{preamble}T2 M6|M30|"
  expect outcome(if ending.is_empty() { "{first}M30|" } else { first }) is :remapped(_)
  expect outcome(second) is :remapped(_)
  if ending.is_empty() and preamble.is_empty() {
    expect outcome(first + second) is :remapped(_)
  } else {
    expect outcome(first + second) fails Problem { .. }
  }
}

test "accepts a program that only comes close to each refusal" {
  preamble = "%|O1 (MACHINE THE POCKET, NOT ON THE NEW0)|"
  holes = "G83 Z-5. R1. Q1. F70.|X9. D0|"
  expect remapped("{preamble}T3 M6 G0 X0. Y0.|G43 H3 Z5.|{holes}G80 D23|%|")
    == "{preamble}(SETUP MACHINE=NEW)|T12 M6 G0 X0. Y0.|G43 H42 Z5.|{holes}G80 D12|%|"
}

test "a setup comment decides, whatever another comment says" {
  (note, ending) = ("(SPARE MACHINE: NEW)", "Z5.|G1 Z-5. F300.|M02")
  expect remapped("(SETUP MACHINE=OLD)|{note}|T2 M6|G0 G43 H2 {ending}")
    == "(SETUP MACHINE=NEW)|{note}|T1 M6|G0 G43 H31 {ending}"
}

test "a comment needn't be UTF-8" {
  diameter_sign: List<u8> = [0xd8]
  source = concat(["(SETUP MACHINE=OLD ", diameter_sign, ")T1\nM30"])
  expect outcome(source).program(source)
    == concat(["(SETUP MACHINE=NEW ", diameter_sign, ")T2\nM30"])
}

test "a choice counts wherever its cutter is named" {
  (before, after) = each(
    (")\nT01 M6 H01 D21\nM30", ")\nT14 M6 H104 D14\nM30"),
    (")\nT2 M6\nT1\nM30", ")\nT1 M6\nT14\nM30"),
    (" TOOLS=T1)\nM30", " TOOLS=T14)\nM30"),
    (")\nM98 P1 L2\nM30\nO1\nT1 M6 H1\nM99", ")\nM98 P1 L2\nM30\nO1\nT14 M6 H104\nM99"),
  )
  source = "(SETUP MACHINE=OLD{before}"
  choices = Map.of_pairs([(1, new_mill().cutters.get(14) else panic("it's listed"))])
  expect remap(source, old_mill(), new_mill(), choices).program(source).utf8()
    == "(SETUP MACHINE=NEW{after}"
}
