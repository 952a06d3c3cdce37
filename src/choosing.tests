import ./samples { new_mill, old_mill }

fn chosen_tools(arguments: [Text]) -> List<(Int, Int)> {
  read(arguments, old_mill(), new_mill()).map((tool, choice) => (tool, Int(choice.tool)))
}

test "the T may be in either case, and leading zeros don't count" {
  typed: Text = each("T1=T14", "t1=T14", "T01=t0014", "T{"0".repeat(40)}1=T14")
  expect chosen_tools([typed]) == [(1, 14)]
}

test "choices needn't suit or differ, since a program may not need them" {
  expect chosen_tools(["T4=T14", "T1=T14", "T2=T12"]) == [(4, 14), (1, 14), (2, 12)]
}

test "refuses any other form" {
  typed: Text = each(
    "",
    "=",
    "T1",
    "T1=",
    "=T2",
    "T=T2",
    "T1=T",
    "1=2",
    "T1=2",
    "1=T2",
    "H1=H32",
    "TT1=T2",
    "T1:T2",
    "T1==T2",
    "T1=T2=T14",
    "T1=T2,T4=T14",
    " T1=T2",
    "T1 =T2",
    "T1= T2",
    "T 1=T2",
    "T1=T2\n",
    "T+1=T2",
    "T1=T-2",
    "T1.=T2",
    "T1=T1_4",
    "T\u{ff11}=T2",
  )
  expect chosen_tools([typed]) fails BadChoices {
    mistakes: [BadChoice { typed, reason: "expected a choice such as T2=T9" }],
  }
}

test "refuses a tool that isn't in its own list" {
  (typed, reason) = each(
    ("T14=T2", "T14 isn't in the tool list of OLD"),
    ("T1=T4", "T4 isn't in the tool list of NEW"),
    ("T0=T2", "T0 isn't in the tool list of OLD"),
    ("T1=t00", "T00 isn't in the tool list of NEW"),
    ("T18446744073709551617=T2", "T18446744073709551617 isn't in the tool list of OLD"),
  )
  expect chosen_tools([typed]) fails BadChoices { mistakes: [BadChoice { typed, reason }] }
}

test "refuses the second choice for a cutter, even if it's the same" {
  typed: Text = each("T1=T14", "t01=T14", "T1=T2")
  expect chosen_tools(["T1=T14", "T2=T1", typed]) fails BadChoices {
    mistakes: [BadChoice { typed, reason: "there's already a choice for T1" }],
  }
}

test "names every bad choice" {
  expect chosen_tools(["1=2", "T2=T1", "T1=T9"]) fails BadChoices {
    mistakes: [BadChoice { typed: "1=2", .. }, BadChoice { typed: "T1=T9", .. }],
  }
}
