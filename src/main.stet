// circuit FILE
//
// Reads a class file, and prints the plan for that class.
import cli
import io
import system
import ./class_file
import ./planner
import ./report { report }
import ./search

// Plans a circuit class.
data Options {
  file: cli.FileOrDash,  // the class file, or - for standard input
}

Options is cli.Cli { file as "FILE" }

fn report_error(exit_code: u8, message: Str) -> u8 {
  io.report(exit_code, "circuit: {system.unquoted_line(message)}")
}

fn main() -> u8 {
  options = cli.read<Options>("circuit") catch e { return cli.report(e) }
  input = io.reader_or_stdin(options.file.path()).read_all() catch e {
    return report_error(2, "{e}")
  }

  text = input.utf8() else return report_error(1, "the class file isn't UTF-8 text")
  class = class_file.read_class(text) catch mistake {
    place = if mistake.line is some(line) { "line {line}: " } else { "" }
    return report_error(1, "{place}{mistake.message}")
  }

  approved = planner.arrange(class, search.steps_for(class))
  io.with_stdout(add => add(report(approved))) catch e {
    return report_error(3, "the output is incomplete: {e.text()}")
  }

  0
}
