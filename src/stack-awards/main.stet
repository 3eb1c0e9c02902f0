// The command that runs the library on one student's file.
import cli
import io
import json
import stacking { Mistake, NoPackage, Student }
import system
import stacking/report

// Picks the best permitted combination of a student's awards, and shows what each added award
// pushes out.
data Options {
  file: cli.File?,  // the student's file, in JSON; without it, standard input is read
  as_json: Bool,    // print the result as JSON
}

Options is cli.Cli { file as "FILE", as_json as "--json" }

const no_package: u8 = 1
const bad_input: u8 = 2
const lost_output: u8 = 3

fn result_for(options: Options) -> Text {
  input = io.reader_or_stdin(options.file?.path()).read_all()

  // A misspelled term, such as "exclude", has to be an error and not be skipped.
  student = json.decode_strict<Student>(input)
  plan = stacking.optimize(student)
  if options.as_json { report.json_text(plan) } else { report.text(student, plan) }
}

fn complain(exit_code: u8, message: Str) -> u8 {
  io.report(exit_code, "stack-awards: {system.unquoted_line(message)}")
}

fn main() -> u8 {
  options = cli.read<Options>("stack-awards") catch e { return cli.report(e) }
  output = result_for(options) catch e {
    return match e {
      NoPackage(failure) => complain(no_package, report.no_package(failure))
      Mistake(mistake) => complain(bad_input, "{mistake}")
      json.Error(error) => complain(bad_input, "{error}")
      io.Error(error) => complain(bad_input, "{error}")
    }
  }

  io.with_stdout(add => add(output)) catch e {
    return complain(lost_output, "the output is incomplete: {e}")
  }

  0
}
