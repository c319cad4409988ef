// byname [--trace] [FILE]
//
// Simulates the scenario in the file, or on standard input, and prints what became of its requests.
import cli
import io
import system
import ./parser
import ./report
import ./simulation
import ./timeline

// Simulates routers that forward requests by name.
data Options {
  file: cli.File?,
  trace: Bool,  // list every event before the report
}

Options is cli.Cli { file as "FILE" }

fn read_scenario(file: cli.File?) -> List<u8> {
  reader = io.reader_or_stdin(file?.path())
  reader.read_all()
}

fn complain(exit_code: u8, message: Str) -> u8 {
  io.report(exit_code, "byname: {system.unquoted_line(message)}")
}

fn main() -> u8 {
  options = cli.read<Options>("byname") catch e { return cli.report(e) }
  input = read_scenario(options.file) catch e { return complain(2, "{e}") }
  text = input.utf8() else return complain(1, "the scenario isn't UTF-8")
  plan = parser.parse(text) catch e { return complain(1, "line {e.line}: {e.message}") }
  past = simulation.run(plan)
  io.with_stdout(print => {
    if options.trace {
      for event in past.events { print(timeline.line(plan, past, event)) }
      print("\n")
    }

    print(report.write(plan, past))
  }) catch e {
    return complain(3, "the output is incomplete: {e.text()}")
  }

  0
}
