// These tests run the real main on a simulated machine.
import server/scenarios {
  CommandResult, check_all_or_nothing, check_concurrent, read_file, run_command, start_command,
  write_file,
}
import ./samples { new_csv, old_csv }

const command = "die.nc --from old.csv --to new.csv"

fn with_program(program: Str, scene: fn()) {
  files: List<(Str, [u8])> = [("old.csv", old_csv), ("new.csv", new_csv), ("die.nc", program)]
  scenarios.run(main, autostart: false, files: files, scene)
}

const old_body = "(SETUP MACHINE=OLD)\nT1 M6\nT2\nG43 H1 Z5.\nM6\nG43 H2 Z5. F200\n"
const old_program = "{old_body}M30\n"
const new_program = "(SETUP MACHINE=NEW)\nT2 M6\nT1\nG43 H32 Z5.\nM6\nG43 H31 Z5. F200\nM30\n"

const matches_table = """
  OLD        NEW        cutter on NEW
  T1 H1 D21  T2 H32 D2  flat, diameter 10 mm, reach 32 mm
  T2 H2 D22  T1 H31 D1  ball, diameter 6 mm, reach 25 mm

  """

test "prints the new program, and reports the matches" with scenarios {
  with_program(old_program, () => {
    expect run_command(command) == CommandResult { stdout: new_program, stderr: matches_table }
  })
}

test "a program that's labeled for the target is passed on as it is" with scenarios {
  with_program(new_program, () => {
    expect run_command(command) == CommandResult {
      stdout: new_program,
      stderr: "toolremap: die.nc is already labeled for NEW, so it's unchanged\n",
    }
  })
}

test "warns of a comment that names a tool by its old number" with scenarios {
  notes = "(ROUGH WITH t01)\n(SLOT1 IN 6061-T2, NOT T9 OR T)\nM30\n"
  with_program("(SETUP MACHINE=OLD T2 LAST TOOLS=T1,T2)\n{notes}", () => {
    expect run_command(command) == CommandResult {
      stdout: "(SETUP MACHINE=NEW T2 LAST TOOLS=T2,T1)\n{notes}",
      stderr: matches_table
        + "toolremap: die.nc:1: warning: a comment still says T2, which is now T1\n"
        + "toolremap: die.nc:2: warning: a comment still says T1, which is now T2\n",
    }
  })
}

test "warns of an old number in code that's commented out, or after a dash" with scenarios {
  notes = "(N10T1M6)\n(FINISH-T2)\nM30\n"
  with_program(old_body + notes, () => {
    expect run_command(command).stderr
      == matches_table
        + "toolremap: die.nc:7: warning: a comment still says T1, which is now T2\n"
        + "toolremap: die.nc:8: warning: a comment still says T2, which is now T1\n"
  })
}

test "with --in-place, a warning names its comment's new line" with scenarios {
  with_program("O1\n(T1 ROUGHER)\n(T2 FINISHER)\nT1 M6\nT2 M6\nM30\n", () => {
    expect run_command("{command} --in-place").stderr
      == matches_table
        + "toolremap: die.nc:3: warning: a comment still says T1, which is now T2\n"
        + "toolremap: die.nc:4: warning: a comment still says T2, which is now T1\n"
  })
}

test "every warning names a line that has its comment, in the file as it's left" with scenarios {
  top = each(
    "",
    "\u{feff}(T1)|",
    "(T1)|% (T1)||(T1)|",
    "%|(T1)|(T1) O1 (T1)|",
    "(T1)|O1|(T1) (SETUP MACHINE=OLD) (T1)|",
  )
  newline = each("\n", "\r\n", "\r")
  with_program("{top}(T1) T1 M6|M30 (T1)".replace("|", newline), () => {
    for option in ["", "--out new.nc", "--in-place"] {
      ran = run_command("{command} {option}")
      program = read_file("die.nc") else panic("the program is still there")
      var expected = ""
      for at, line in program.replace(newline, "\n").lines() {
        warning = "toolremap: die.nc:{at + 1}: warning: a comment still says T1, which is now T2\n"
        expected += warning.repeat(line.count("(T1)"))
      }

      expect ran.stderr == "{matches_table.lines()[..2].join("\n")}\n{expected}"
    }
  })
}

test "missing cutters are all named, and nothing is printed" with scenarios {
  with_program("T1 M6\nT4 M6\nT5 M6\nT6 M6\nM30\n", () => {
    expect run_command(command) == CommandResult {
      exit_code: 1,
      stderr: "toolremap: NEW has no cutter for T5 (tap 1, diameter 6 mm, reach 20 mm)\n"
        + "toolremap: NEW has no cutter for T6 (flat, diameter 10 mm, reach 35 mm); "
        + "its T14 already replaces T4\n",
    }
  })
}

test "a bad last line stops the whole edit" with scenarios {
  with_program("{old_body}M97 P1 M30", () => {
    expect run_command(command) == CommandResult {
      exit_code: 1,
      stderr: "toolremap: die.nc:7: M97 isn't in the supported subset\n",
    }
  })
}

test "a subprogram's line is named, with the calls that led there" with scenarios {
  with_program("{old_body}M98 P1\nM30\nO1\nM98 P2\nM99\nO2\nD21\nM99\n", () => {
    expect run_command(command) == CommandResult {
      exit_code: 1,
      stderr: "toolremap: die.nc:13: D21 doesn't belong to the loaded cutter, T2, which has D22"
        + " (called from line 10, from line 7)\n",
    }
  })
}

test "input that can't be used exits with 2" with scenarios {
  with_program(old_program, () => {
    expect run_command("x --from old.csv --to new.csv")
      == CommandResult { exit_code: 2, stderr: "toolremap: x: no such file or folder\n" }
    expect run_command("die.nc --from old.csv").exit_code == 2
    expect run_command("die.nc --from old.csv --to old.csv")
      == CommandResult { exit_code: 2, stderr: "toolremap: both tool lists are for OLD\n" }

    write_file("new.csv", new_csv.replace("units,mm", "units,cm"))
    expect run_command(command) == CommandResult {
      exit_code: 2,
      stderr: "toolremap: new.csv:2: expected units,mm or units,inch\n",
    }
  })
}

test "output that's lost exits with 3" with scenarios {
  with_program(old_program, () => {
    process = start_command(command)
    process.close_output()
    expect process.wait_for_exit(1m) == 3
  })
}

test "--out saves a copy, and --in-place replaces the program" with scenarios {
  with_program(old_program, () => {
    expect run_command("{command} --out new.nc") == CommandResult { stderr: matches_table }
    expect read_file("new.nc") == new_program and read_file("die.nc") == old_program

    expect run_command("{command} --in-place") == CommandResult { stderr: matches_table }
    expect read_file("die.nc") == new_program

    expect run_command("{command} --in-place") == CommandResult {
      stderr: "toolremap: die.nc is already labeled for NEW, so it's unchanged\n",
    }

    expect read_file("die.nc") == new_program
  })
}

test "a refused program changes no file" with scenarios {
  program = each(
    "{old_body}{each("T5", "H1", "M98", "G83 Z-5. D22", "G49 G1 Z-5. T1 M6")}\nM30",
    old_body,
    "{old_body}M98 P1\nM30\n{each("O1\nH1\nM99", "O1\nM9", "O2\nM99", "O1\nM99\nO2\nM99")}",
    old_program.replace("SETUP MACHINE=OLD", "OP1 SETUP MACHINE=NEW"),
  )
  with_program(program, () => {
    write_file("earlier.nc", "earlier")
    for option in ["--in-place", "--out new.nc", "--out earlier.nc"] {
      expect run_command("{command} {option}").exit_code == 1
    }

    expect read_file("die.nc") == program
    expect read_file("new.nc") is none and read_file("earlier.nc") == "earlier"
  })
}

test "an empty file doesn't replace a good program" with scenarios {
  with_program("", () => {
    write_file("new.nc", new_program)
    expect run_command("{command} --out new.nc")
      == CommandResult { exit_code: 1, stderr: "toolremap: die.nc:1: the program has no code\n" }
    expect read_file("new.nc") == new_program
  })
}

test "--out never overwrites an input" with scenarios {
  with_program(old_program, () => {
    for input in ["./die.nc", "old.csv", "new.csv"] {
      expect run_command("{command} --out {input}") == CommandResult {
        exit_code: 2,
        stderr: "toolremap: --out is one of the inputs; to replace the program, use --in-place\n",
      }
    }

    expect run_command("{command} --out new.nc --in-place").exit_code == 2
  })
}

test "a file that can't be replaced is reported" with scenarios {
  with_program(old_program, () => {
    expect run_command("x --from old.csv --to new.csv --in-place")
      == CommandResult { exit_code: 2, stderr: "toolremap: x: no such file or folder\n" }
    expect run_command("{command} --out missing/new.nc").exit_code == 3
  })
}

test "--in-place exits with 2 for a folder, or a program in a missing one" with scenarios {
  (path, reason) = each(("dies", "it's a folder"), ("gone/die.nc", "no such file or folder"))
  with_program(old_program, () => {
    write_file("dies/die.nc", old_program)
    expect run_command("{path} --from old.csv --to new.csv --in-place")
      == CommandResult { exit_code: 2, stderr: "toolremap: {path}: {reason}\n" }
  })
}

test "a program that can't be read gets the same answer, wherever the output goes" with scenarios {
  folder = each("", "dies/", "gone/", "die.nc/")
  arguments = "{folder}{each(".", "x", "x/", "dies", "locked.nc")} --from old.csv --to new.csv"
  with_program(old_program, () => {
    write_file("dies/die.nc", old_program)
    write_file("locked.nc", old_program)
    scenarios.main_host().edit_disk(disk => disk.denied.push("locked.nc"))
    printing = run_command(arguments)
    expect printing.exit_code == 2
    expect run_command("{arguments} {each("--in-place", "--out new.nc")}") == printing
  })
}

test "a good program that can't be replaced exits with 3" with scenarios {
  with_program(old_program, () => {
    scenarios.main_host().edit_disk(disk => { disk.free_bytes = 0 })
    expect run_command("{command} --in-place").exit_code == 3
    expect read_file("die.nc") == old_program
  })
}

const chosen_program = "(SETUP MACHINE=NEW)\nT14 M6\nT1\nG43 H104 Z5.\nM6\nG43 H31 Z5. F200\nM30\n"

const chosen_table = """
  OLD        NEW           cutter on NEW
  T1 H1 D21  T14 H104 D14  flat, diameter 10 mm, reach 45 mm (chosen)
  T2 H2 D22  T1 H31 D1     ball, diameter 6 mm, reach 25 mm

  """

test "a choice is followed and marked, wherever the output goes" with scenarios {
  chosen = each("{command} --use T1=T14", "--use=t01=t014 {command}")
  with_program(old_program, () => {
    expect run_command(chosen) == CommandResult { stdout: chosen_program, stderr: chosen_table }
    expect run_command("{chosen} --out new.nc") == CommandResult { stderr: chosen_table }
    expect run_command("{chosen} --in-place") == CommandResult { stderr: chosen_table }
    expect read_file("new.nc") == chosen_program and read_file("die.nc") == chosen_program
  })
}

test "a choice that isn't needed only gets a warning, whatever it names" with scenarios {
  with_program(old_program, () => {
    expect run_command("{command} --use t05=t2 --use T4=T2") == CommandResult {
      stdout: new_program,
      stderr: matches_table
        + "toolremap: warning: the program doesn't need T4, so --use T4=T2 was ignored\n"
        + "toolremap: warning: the program doesn't need T5, so --use T5=T2 was ignored\n",
    }

    expect run_command("{command} --use T4=T14 --use T1=T14").stdout == chosen_program
  })
}

test "a program for the target is left alone, with a warning of each choice" with scenarios {
  warning = "toolremap: warning: the program is already labeled for NEW"
  with_program(new_program, () => {
    write_file("old.csv", "{old_csv}\n10,10,30,flat,10,30")
    expect run_command("{command} --use T10=T2 --use t02=t3 --use T1=T14") == CommandResult {
      stdout: new_program,
      stderr: "toolremap: die.nc is already labeled for NEW, so it's unchanged\n"
        + "{warning}, so --use T1=T14 was ignored\n"
        + "{warning}, so --use T2=T3 was ignored\n"
        + "{warning}, so --use T10=T2 was ignored\n",
    }
  })
}

test "a choice that comes after the program was remapped gets a warning" with scenarios {
  with_program(old_program, () => {
    expect run_command("{command} --in-place").exit_code == 0
    expect run_command("{command} --in-place --use T1=T14") == CommandResult {
      stderr: "toolremap: die.nc is already labeled for NEW, so it's unchanged\n"
        + "toolremap: warning: the program is already labeled for NEW, "
        + "so --use T1=T14 was ignored\n",
    }

    expect read_file("die.nc") == new_program
  })
}

test "a run that exits with 0 either marks each choice as followed or warns of it" with scenarios {
  (machine, fetched) = (each("OLD", "NEW"), each("", "T1\n", "T3\nT2\n", "T1\nT2\nT3\n"))
  with_program("(SETUP MACHINE={machine})\n{fetched}M30\n", () => {
    for option in ["", "--out new.nc", "--in-place"] {
      ran = run_command("{command} --use T3=T12 --use t01=t014 --use T2=T1 {option}")
      expect ran.exit_code == 0
      lines = ran.stderr.lines()
      for (tool, choice) in [("T1", "T14"), ("T2", "T1"), ("T3", "T12")] {
        marks = lines.count(line => line.starts_with(tool) and line.ends_with("(chosen)"))
        warnings = lines.count(line => line.ends_with("--use {tool}={choice} was ignored"))
        is_followed = machine == "OLD" and fetched.contains(tool)
        expect (marks, warnings) == if is_followed { (1, 0) } else { (0, 1) }
      }
    }
  })
}

test "a comment's warning names the chosen cutter" with scenarios {
  with_program("{old_body}M30 (T1)\n", () => {
    expect run_command("{command} --use T1=T14").stderr
      == "{chosen_table}toolremap: die.nc:7: warning: a comment still says T1, which is now T14\n"
  })
}

fn check_writes_nothing(program: Str, arguments: Str, exit_code: u8, message: Str) {
  for option in ["", "--in-place", "--out new.nc"] {
    expect run_command("{command} {arguments} {option}")
      == CommandResult { exit_code, stderr: "toolremap: {message}\n" }
  }

  expect read_file("die.nc") == program and read_file("new.nc") is none
}

test "a bad choice exits with 2 and is quoted, whatever the program holds" with scenarios {
  program = each(old_program, new_program, "")
  (arguments, message) = each(
    ("--use 'T1 =  t2'", `--use "T1 =  t2": expected a choice such as T2=T9`),
    ("--use -T1=T2", `--use "-T1=T2": expected a choice such as T2=T9`),
    ("--use ''", `--use "": expected a choice such as T2=T9`),
    ("--use t0=T2", `--use "t0=T2": T0 isn't in the tool list of OLD`),
    ("--use T4=T9", `--use "T4=T9": T9 isn't in the tool list of NEW`),
    ("--use T4=T2 --use t04=T2", `--use "t04=T2": there's already a choice for T4`),
  )
  with_program(program, () => check_writes_nothing(program, arguments, 2, message))
}

test "choices that can't be followed exit with 1, and say why" with scenarios {
  program = "T1 M6\nT3 M6\nT6 M6\nM30\n"
  flat = "T1 (flat, diameter 10 mm, reach 30 mm)"
  (arguments, message) = each(
    (
      "--use T1=T1",
      "--use T1=T1 can't be followed: NEW's T1 (ball, diameter 6 mm, reach 25 mm) "
        + "is the wrong shape for {flat}",
    ),
    (
      "--use T1=T20",
      "--use T1=T20 can't be followed: NEW's T20 (flat, diameter 9.98 mm, reach 30 mm) "
        + "has the wrong diameter for {flat}",
    ),
    (
      "--use T3=T3",
      "--use T3=T3 can't be followed: NEW's T3 (drill 118, diameter 5 mm, reach 39 mm) "
        + "has too little reach for T3 (drill 118, diameter 5 mm, reach 40 mm)",
    ),
    (
      "--use T6=T14 --use T1=T14",
      "--use T6=T14 can't be followed: NEW's T14 already replaces T1 (chosen)",
    ),
    (
      "--use T1=T14 --use T4=T2",
      "NEW has no cutter for T6 (flat, diameter 10 mm, reach 35 mm); "
        + "its T14 already replaces T1 (chosen)",
    ),
  )
  with_program(program, () => {
    write_file("new.csv", "{new_csv}\n20,20,20,flat,9.98,30")
    check_writes_nothing(program, arguments, 1, message)
  })
}

test "whatever fails, a file holds the old program or the new one" (in_place: Bool) with scenarios {
  option = if in_place { "--in-place" } else { "--out new.nc" }
  with_program(old_program, () => check_all_or_nothing("{command} {option}"))
}

table Run  | arguments: Str {
  to_new   | "die.nc --from old.csv --to new.csv --in-place"
  chosen   | "die.nc --from old.csv --to new.csv --in-place --use T1=T14"
  to_third | "die.nc --from old.csv --to third.csv --in-place"
  print    | "die.nc --from old.csv --to new.csv"
}

test "two runs at once act as if one ran after the other" (first: Run, second: Run) with scenarios {
  with_program(old_program, () => {
    write_file("third.csv", old_csv.replace("OLD", "THIRD"))
    check_concurrent(first.arguments, second.arguments)
  })
}
