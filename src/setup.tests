import ./remap
import ./samples { new_mill, old_mill }

// Without a label, the note is refused or is passed over. With one, it makes no difference.
fn check_note(note: [u8], is_refused: Bool) {
  (from, to) = (old_mill(), new_mill())
  source = concat(["(DIE)\r\nT1 M6 (", note, ")\r\n(", note, ")\r\nM30\r\n"])
  expected = source.replace("T1 M6", "T2 M6")
  if is_refused {
    expect remap.remap(source, from, to) fails Problem { line: 2, .. }
  } else {
    expect remap.remap(source, from, to).program(source)
      == concat(["(SETUP MACHINE=NEW)\r\n", expected])
  }

  labeled = concat([source, "(SETUP MACHINE=OLD)"])
  relabeled = concat([expected, "(SETUP MACHINE=NEW)"])
  expect remap.remap(labeled, from, to).program(labeled) == relabeled
  expect remap.remap(relabeled, from, to) == :already_labeled
}

test "a note names the target unless a letter or a digit is just before or after the name" {
  byte = u8(each(0..256))
  if byte is ')' | '\r' | '\n' { return }
  is_apart = byte is not 'A'..='Z' | 'a'..='z' | '0'..='9'
  check_note(concat([[byte], "NEW"]), is_refused: is_apart)
  check_note(concat(["RENEWED ON nEw", [byte]]), is_refused: is_apart)
}

test "a note with a MACHINE field is refused, whatever is around it" {
  key = "{each("", "OP1 ", "SUB", "MACHINE ")}{each("MACHINE", "machine")}{each("", " \t")}"
  check_note("{key}{each("=", ":")}{each("", "OLD", " THIRD")}", is_refused: true)
}

test "a comment is the label unless a letter, or what may be one, comes between SETUP and MACHINE" {
  byte = u8(each(0..256))
  if byte is ')' | '\r' | '\n' { return }
  for (left, right) in [("SETUP", "MACHINE="), (" setup 2", ": machine : ")] {
    opening = concat([left, [byte], right])
    if byte.is_letter() or byte > 127 {
      check_note(concat([opening, "OLD"]), is_refused: true)
    } else {
      source = concat(["(", opening, "OLD)\nT1 M6\nM30"])
      expect remap.remap(source, old_mill(), new_mill()).program(source)
        == concat(["(", opening, "NEW)\nT2 M6\nM30"])
    }
  }
}

test "a comment with a word between SETUP and MACHINE is a note, whatever else it holds" {
  word = each("S ", " OP1 ", " FROM-", " MACHINE ", " THE MACHINE, ", " SETUP ", " TOOLS=T1 ")
  rest = each("", "OLD", "NEW", "THIRD", "OLD MACHINE=NEW", "OLD TOOLS=T1", "X SETUP MACHINE=OLD")
  check_note("SETUP{word}MACHINE={rest}", is_refused: true)
}

test "other notes about machines are passed over" {
  note = each("", "MACHINE THE POCKET", "MACHINED: 2", "MACHINE", "NE W", "FROM OLD", "NEW2 2NEW")
  check_note(note, is_refused: false)
}
