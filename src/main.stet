// toolremap PROGRAM --from LIST --to LIST
//
// Reads the files, and says how the run ended. Only this module uses ports.
import cli
import io
import system
import ./matching { MissingCutters }
import ./problem { Problem }
import ./remap { Outcome }
import ./report
import ./tool_list { ToolList }

// Changes a milling program's tool and offset numbers to suit another machine.
data Options {
  program: cli.File,
  from: cli.File,  // the tool list of the machine that the program was written for
  to: cli.File,    // the tool list of the machine that will run it
}

Options is cli.Cli {
  program as "PROGRAM", from as "--from LIST", to as "--to LIST"
}

table Cause   | exit_code: u8 {
  refused     | 1
  bad_input   | 2
  not_written | 3
}

data Failure { cause: Cause, messages: List<Text> }

fn failure(cause: Cause, message: Str) -> Failure { Failure { cause, messages: [message] } }

fn locate(file: cli.File, found: Problem) -> Text { "{file.text()}:{found.line}: {found.message}" }

fn read_tool_list(file: cli.File) -> ToolList {
  text = io.read_text(file.path()) catch e { fail failure(:bad_input, "{e.unquoted()}") }
  tool_list.read(text) catch e { fail failure(:bad_input, locate(file, e)) }
}

fn remap_program(file: cli.File, source: [u8], from: ToolList, to: ToolList) -> Outcome {
  remap.remap(source, from, to) catch e {
    messages = match e {
      Problem(found) => [locate(file, found)]
      MissingCutters(missing) => missing.shortages.map(each => report.shortage(to.machine, each))
    }

    fail Failure { cause: :refused, messages }
  }
}

fn run(options: Options) {
  from = read_tool_list(options.from)
  to = read_tool_list(options.to)

  // Otherwise a list that was copied and not renamed would make every program look finished.
  if to.is_named(from.machine) {
    fail failure(:bad_input, "both tool lists are for {to.machine}")
  }

  source = io.read(options.program.path()) catch e { fail failure(:bad_input, "{e.unquoted()}") }
  match remap_program(options.program, source, from, to) {
    :already_labeled => {
      write_program(source)
      tell("{options.program.text()} is already labeled for {to.machine}, so it's unchanged")
    }
    :remapped(remapped) => {
      write_program(remapped.program)
      io.print_error(report.matches(from.machine, to.machine, remapped.matches))
    }
  }
}

fn write_program(program: [u8]) {
  io.write_stdout(program) catch e { fail failure(:not_written, "{e.unquoted()}") }
}

fn tell(message: Str) { Log.line("toolremap: {system.unquoted_line(message)}") }

fn main() -> u8 {
  options = cli.read<Options>("toolremap", reject_repeats: true) catch e { return cli.report(e) }
  run(options) catch e {
    for message in e.messages { tell(message) }
    return e.cause.exit_code
  }

  0
}
