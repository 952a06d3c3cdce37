// toolremap PROGRAM --from LIST --to LIST [--use T2=T9]... [--out FILE | --in-place]
//
// Reads the files, and says how the run ended. Only this module uses ports.
import cli
import io
import system
import ./choosing
import ./matching { Choices, CannotMatch }
import ./problem { Problem }
import ./remap { Outcome }
import ./report
import ./tool_list { ToolList }

// Changes a milling program's tool and offset numbers to suit another machine.
data Options {
  program: cli.File,
  from: cli.File,          // the tool list of the machine that the program was written for
  to: cli.File,            // the tool list of the machine that will run it
  use: List<cli.AnyText>,  // choose T9 of --to as the replacement for T2 of --from
  out: cli.File?,          // save the new program here, and don't print it
  in_place: Bool,          // replace the program
} where out is none or not in_place, "give either --out or --in-place, and not both"

Options is cli.Cli {
  program as "PROGRAM",
  from as "--from LIST",
  to as "--to LIST",
  use as "--use T2=T9",
  out as "-o --out FILE"
}

table Cause   | exit_code: u8 {
  refused     | 1
  bad_input   | 2
  not_written | 3
}

data Failure { cause: Cause, messages: List<Text> }

fn failure(cause: Cause, message: Str) -> Failure { Failure { cause, messages: [message] } }

// Only these write files.
claim never uses files except [files.read, write_output, io.update]

fn read_tool_list(file: cli.File) -> ToolList {
  text = io.read_text(file.path()) catch e { fail failure(:bad_input, "{e.unquoted()}") }
  tool_list.read(text) catch e { fail failure(:bad_input, report.problem(file.text(), e)) }
}

fn read_choices(options: Options, from: ToolList, to: ToolList) -> Choices {
  choosing.read(options.use.map(each => each.text()), from, to) catch e {
    fail Failure { cause: :bad_input, messages: e.mistakes.map(report.bad_choice) }
  }
}

fn remap_program(
  file: cli.File,
  source: [u8],
  from: ToolList,
  to: ToolList,
  choices: Choices,
) -> Outcome {
  remap.remap(source, from, to, choices) catch e {
    messages = match e {
      Problem(found) => [report.problem(file.text(), found)]
      CannotMatch(failed) => failed.unmatched.map(each => report.why_unmatched(to.machine, each))
    }

    fail Failure { cause: :refused, messages }
  }
}

fn run(options: Options) {
  from = read_tool_list(options.from)
  to = read_tool_list(options.to)

  // Otherwise a list that was copied and not renamed would make every program look finished.
  if to.is_named(from.machine) {
    fail failure(:bad_input, "both tool lists are for {to.machine}")
  }

  choices = read_choices(options, from, to)
  outcome = if options.in_place {
    remap_in_place(options.program, from, to, choices)
  } else {
    remap_to_output(options, from, to, choices)
  }

  job = report.Job {
    program: options.program.text(),
    is_in_place: options.in_place,
    from: from.machine,
    to: to.machine,
    choices,
  }

  report.success(job, outcome, text => io.print_error(text), tell)
}

fn remap_to_output(options: Options, from: ToolList, to: ToolList, choices: Choices) -> Outcome {
  // A program that's refused writes nothing.
  claim before write_output(_, _) { remap.remap returned _ }

  // What's written is the whole answer, for the program that was read, and these lists and choices.
  claim before write_output(_, program) {
    any read_program(_) returned source {
      any remap.remap(given, given_from, given_to, given_choices) returned outcome {
        given == source
          and identical(given_from, from)
          and identical(given_to, to)
          and identical(given_choices, choices)
          and program == outcome.program(source)
      }
    }
  }

  claim if succeeds { write_output returned _ }

  source = read_program(options) catch io.Error(e) { fail failure(:bad_input, "{e.unquoted()}") }
  outcome = remap_program(options.program, source, from, to, choices)
  write_output(options.out?.path(), outcome.program(source)) catch e {
    fail failure(:not_written, "{e.unquoted()}")
  }

  outcome
}

fn read_program(options: Options) -> List<u8> {
  if options.out is some(out) {
    for input in [options.program.path(), options.from.path(), options.to.path()] {
      if io.is_same_file(out.path(), input) {
        fail failure(
          :bad_input,
          "--out is one of the inputs; to replace the program, use --in-place",
        )
      }
    }
  }

  io.read(options.program.path())
}

fn write_output(out: Path?, program: [u8]) {
  if out is some(path) {
    io.save_or_print(path, add => add(program))
  } else {
    io.write_stdout(program)
  }
}

// Runs on the same file take turns, so the second sees the first one's label.
fn remap_in_place(file: cli.File, from: ToolList, to: ToolList, choices: Choices) -> Outcome {
  // A failure of io.update doesn't say whether it was reading or writing.
  check_readable(file.path()) catch e { fail failure(:bad_input, "{e.unquoted()}") }

  var outcome = Outcome.already_labeled
  io.update(file.path(), contents => {
    claim if succeeds {
      contents is some(had)
        and any remap.remap(given, given_from, given_to, given_choices) returned answer {
          given == had
            and identical(given_from, from)
            and identical(given_to, to)
            and identical(given_choices, choices)
            and result == answer.program(had)
        }
    }

    source = contents else fail failure(:bad_input, "{file.text()}: no such file or folder")
    outcome = remap_program(file, source, from, to, choices)
    copy outcome.program(source)
  }) catch io.Error(e) {
    fail failure(:not_written, "{e.unquoted()}")
  }

  outcome
}

// This reads nothing, so a pipe can't keep it waiting.
fn check_readable(path: Path) {
  if io.open(path).stat().kind == :folder { fail io.error(path, :is_folder) }
}

fn tell(message: Str) { Log.line("toolremap: {system.unquoted_line(message)}") }

fn main() -> u8 {
  options = cli.read<Options>("toolremap", reject_repeats: true) catch e { return cli.report(e) }
  run(options) catch e {
    for message in e.messages { tell(message) }
    return e.cause.exit_code
  }

  0
}
