// The command line: reads the files, runs a command and chooses the exit code.
import cli
import io
import system
import ./faults
import ./records { InputError, Source }
import ./rules
import ./school { Placement, School }
import ./school_file
import ./timetable_file
import ./wording

// Builds, prints and checks a secondary school's timetable.
type Command =
  | check(school: SchoolFiles, Check)  // list every rule that a timetable breaks

type SchoolFiles = List<cli.File> where it.size > 0

data Check {
  timetable: cli.File,  // the timetable to check
}

Command is cli.Cli
Check is cli.Cli { timetable as "-t --timetable FILE" }

table Exit    | code: u8 {
  success     | 0
  invalid     | 1
  bad_input   | 2
  output_lost | 4
}

// Ends a command early, with a message on standard error.
data Stop { exit: Exit, message: Text }

fn read_source(file: cli.File) -> Source {
  text = io.read_text(file.path()) catch e { fail Stop { exit: :bad_input, message: "{e}" } }
  Source { name: "{file}", text }
}

fn read_school(files: [cli.File]) -> School { school_file.parse(files.map(read_source)) }

fn print(text: Str) {
  io.write_stdout(text) catch e {
    fail Stop { exit: :output_lost, message: "the output is incomplete: {e}" }
  }
}

// Prints the timetable's faults, if it has any.
fn passes_check(school: School, timetable: [Placement?]) -> Bool {
  claim if succeeds { result == rules.is_valid(school, timetable) }

  found = faults.find(school, timetable)
  if found.is_empty() { return true }

  lines = found.map(fault => "  {wording.describe_fault(school, fault)}\n")
  print("The timetable has {found.size.with_noun("fault", "faults")}:\n{lines.join("")}")
  false
}

fn check(files: [cli.File], options: Check) -> Exit {
  school = read_school(files)
  timetable = timetable_file.parse(school, read_source(options.timetable))
  if not passes_check(school, timetable) { return :invalid }
  print("The timetable is valid.\n")
  :success
}

fn report(exit: Exit, message: Str) -> u8 {
  io.report(exit.code, "timetable: {system.unquoted_line(message)}")
}

fn main() -> u8 {
  command = cli.read<Command>("timetable") catch e { return cli.report(e) }
  exit = match command {
    :check(files, options) => check(files, options)
  } catch e {
    return match e {
      InputError(error) => report(:bad_input, "{error.place}: {error.message}")
      Stop(stop) => report(stop.exit, stop.message)
    }
  }

  exit.code
}
