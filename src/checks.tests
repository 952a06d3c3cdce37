// Most of these programs have two faults, so they show which check comes first.
import ./problem { Problem }
import ./samples { remapped }

fn refusal(lines: Str) -> Text {
  remapped(lines) catch Problem(found) { "{found.line}: {found.message}" }
}

const bad_list = "(SETUP MACHINE=OLD TOOLS=ALL)"
const unknown_listed = "(SETUP MACHINE=OLD TOOLS=T9)"

test "which of a plain program's faults is named" {
  (lines, start) = each(
    ("X1.|#|M30", "1: this may cut before"),
    ("T9|#|M30", "2: # isn't in"),
    ("T9|X1.|M30", "2: this may cut before"),
    ("M30|#", "2: # isn't in"),
    ("M30|X1.|#", "2: there's code after"),
    ("{bad_list}|T9", "2: the program has no end"),
    ("T9|M30|{bad_list}", "3: expected the setup comment"),
    ("{unknown_listed}|H1|M30", "2: H1 is used while"),
  )
  expect refusal(lines).starts_with(start)
}

test "a file is judged as a plain program up to its first M98 or M99" {
  (lines, start) = each(
    ("T9|X1.|M98 P1|#", "2: this may cut before"),
    ("G21|O2 X1.|M98 P1", "2: an O number begins"),
    ("G21|O2 M98 P1", "2: an M98 line can have"),
    ("M30|M98 X1.", "2: there's code after"),
    ("G21|%|O2 X1.|#|M99", "3: this subprogram never runs"),
    ("M30|O2 M99", "2: this subprogram never runs"),
    ("M30|O2|M9 M99", "2: there's code after"),
    ("M30|G21|M99", "2: there's code after"),
  )
  expect refusal(lines).starts_with(start)
}

test "which fault is named after a call" {
  (lines, start) = each(
    ("X1.|M99|#", "4: # isn't in"),
    ("M99|%|O1|M99|#", "4: there's code after"),
    ("M99|{bad_list}", "3: expected the setup comment"),
    ("M30|O1|M99|O1", "5: the subprogram has no end"),
    ("M30|O2|M99|O2|M99", "5: O2 is already used"),
    ("X1.|M98 P2|M30|O1|M99", "3: O2 isn't a subprogram"),
    ("T9|X1.|M30|O1|M99", "2: T9 isn't in"),
    ("M30|O2|M99|O1|H1|M99", "6: H1 is used while"),
    ("{unknown_listed}|M30|O1|M99|O2|M99", "6: this subprogram never runs"),
  )
  expect refusal("M98 P1|{lines}").starts_with(start)
}
