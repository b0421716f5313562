// The command line: reads the files, runs a command and chooses the exit code.
import cli
import file_details
import io
import system
import ./budget { Budget }
import ./cause { Cause, is_true }
import ./changes
import ./earlier
import ./explanation
import ./faults
import ./meaning
import ./needless
import ./records { InputError, Source }
import ./rules
import ./school { Placement, School }
import ./school_file
import ./solver
import ./timetable_file
import ./views { View }
import ./wording

// No command writes out a timetable that breaks a rule, or calls a school impossible that isn't.
claim before timetable_file.format(school, timetable) { rules.is_valid(school, timetable) }
claim before explanation.of_impossible(school, _, _) { rules.is_impossible(school) }

// The reason that it gives is true of that school.
claim before explanation.of_impossible(school, cause, _) { is_true(school, cause) }

// Each of those verdicts, and each check, is about the school that the files' lines describe.
claim before timetable_file.format(school, _) {
  last school_file.from_lines(lines) returned _ and meaning.describes(lines, school)
}

claim before explanation.of_impossible(school, _, _) {
  last school_file.from_lines(lines) returned _ and meaning.describes(lines, school)
}

claim before passes_check(school, timetable) {
  (last school_file.from_lines(lines) returned _ and meaning.describes(lines, school))
    and (last timetable_file.from_lines(_, placed) returned _
      and timetable_file.describes(placed, school, timetable))
}

// Builds, prints and checks a secondary school's timetable.
type Command =
  | solve(school: SchoolFiles, Solve)  // search for a timetable
  | check(school: SchoolFiles, Check)  // list every rule that a timetable breaks
  | show(school: SchoolFiles, Show)    // print a timetable by teacher, room and student

type SchoolFiles = List<cli.File> where it.size > 0

data Solve {
  out: cli.File?,       // where to save the timetable, in place of printing it
  from: cli.File?,      // an earlier timetable, to change as little as possible
  time: Duration = 1m,  // give up after this long
  steps: Size?,         // give up after this many steps, which is the same on any machine
  seed: u64 = 1,        // another seed gives another timetable
}

data Check {
  timetable: cli.File,  // the timetable to check
}

data Show {
  timetable: cli.File,  // the timetable to print
  by: View?,            // print only this kind of timetable
  name: Text?,          // print only the teacher, room or student with this name
}

Command is cli.Cli
Solve is cli.Cli { out as "-o --out FILE", from as "--from FILE" }

Show is cli.Cli {
  timetable as "-t --timetable FILE", by as "--by", name as "--name NAME"
}

Check is cli.Cli { timetable as "-t --timetable FILE" }

table Exit    | code: u8 {
  success     | 0
  invalid     | 1
  impossible  | 1
  bad_input   | 2
  still_open  | 3
  output_lost | 4
}

// Ends a command early, with a message on standard error.
data Stop { exit: Exit, message: Text }

fn read_source(file: cli.File) -> Source {
  text = io.read_text(file.path()) catch e { fail Stop { exit: :bad_input, message: "{e}" } }
  Source { name: "{file}", text }
}

// A course may have several `lessons` lines, so a file that was read twice would double its
// lessons.
fn refuse_repeats(files: [cli.File], sources: [Source]) {
  for at, file in files {
    for earlier in 0..at {
      if sources[earlier].text != sources[at].text { continue }
      is_repeat = io.is_same_file(files[earlier].path(), file.path()) catch e {
        fail Stop { exit: :bad_input, message: "{e}" }
      }

      if is_repeat {
        fail InputError { place: "{file}", message: "this file is given twice" }
      }
    }
  }
}

fn read_school(files: [cli.File]) -> School {
  sources = files.map(read_source)
  refuse_repeats(files, sources)
  school_file.parse(sources)
}

fn print(text: Str) {
  io.write_stdout(text) catch e {
    fail Stop { exit: :output_lost, message: "the output is incomplete: {e}" }
  }
}

fn refuse_to_overwrite(files: [cli.File], out: Path) {
  for file in files {
    is_input = io.is_same_file(file.path(), out) catch e {
      fail Stop { exit: :output_lost, message: "{e}" }
    }

    if is_input {
      fail Stop { exit: :bad_input, message: "--out is one of the school's files" }
    }
  }
}

// Catches a slip in --out before a search is spent on it, and writes nothing.
fn check_place_for_file(out: Path) {
  if io.stat(out) is some(found) {
    if found.kind is :folder { fail io.error(out, :is_folder) }
    return
  }

  // The limits don't allow a look at the folder by its own name, but this fails if it isn't there.
  file_details.with_parent(out, (_, _) => {})
}

fn write_timetable(school: School, timetable: [Placement?], out: Path?) {
  proved require rules.is_valid(school, timetable)

  io.save_or_print(out, add => add(timetable_file.format(school, timetable))) catch e {
    fail Stop { exit: :output_lost, message: "the timetable wasn't written: {e}" }
  }
}

fn report_impossible(school: School, cause: Cause, pinned: [Size]) -> Exit {
  proved require rules.is_impossible(school), is_true(school, cause)

  io.print_error(explanation.of_impossible(school, cause, pinned))
  :impossible
}

// Standard output is only for the timetable, so the verdict goes to standard error.
fn solve(files: [cli.File], options: Solve) -> Exit {
  // The changes that it lists are between the timetable that it read and the one that it wrote,
  // and none of them is needless.
  claim before changes.report(school, was, timetable) {
    last earlier.parse(school, _) returned was
      and last write_timetable(school, timetable, _) returned _
      and needless.has_none(school, was, timetable)
  }

  school = read_school(files)
  from = options.from.map(file => earlier.parse(school, read_source(file)))
  out = options.out?.path()
  if out is some(path) {
    refuse_to_overwrite(files, path)
    check_place_for_file(path) catch e {
      fail Stop { exit: :output_lost, message: "--out can't be written: {e}" }
    }
  }

  var budget = Budget(options.time, options.steps)
  match solver.solve(school, edit budget, options.seed, from) {
    :solved(timetable) => {
      write_timetable(school, timetable, out)
      lessons = timetable.size.with_noun("lesson", "lessons")
      io.print_error("Solved: placed {lessons} in {budget.steps.with_noun("step", "steps")}.")
      if from is some(was) { io.print_error(changes.report(school, was, timetable)) }
      :success
    }
    :impossible(cause, pinned) => report_impossible(school, cause, pinned)
    :open(hardest) => {
      io.print_error(explanation.of_open(school, budget.steps, hardest))
      :still_open
    }
  }
}

// Prints the timetable's faults, if it has any.
fn passes_check(school: School, timetable: [Placement?]) -> Bool {
  claim if succeeds { result == rules.is_valid(school, timetable) }

  found = faults.find(school, timetable)
  if found.is_empty() { return true }

  lines = found.map(fault => "  {wording.describe_fault(school, fault)}\n")
  print("The timetable has {found.size.with_noun("fault", "faults")}:\n{lines.join("")}")
  false
}

fn check(files: [cli.File], options: Check) -> Exit {
  // It exits with 0 exactly when the timetable that it read is valid.
  claim if succeeds {
    any timetable_file.parse(known, _) returned given {
      (result.code == 0) == rules.is_valid(known, given)
    }
  }

  school = read_school(files)
  timetable = timetable_file.parse(school, read_source(options.timetable))
  if not passes_check(school, timetable) { return :invalid }
  print("The timetable is valid.\n")
  :success
}

fn show(files: [cli.File], options: Show) -> Exit {
  // A timetable that breaks a rule is never handed out.
  claim before views.grids(school, timetable, _, _) { rules.is_valid(school, timetable) }

  school = read_school(files)
  timetable = timetable_file.parse(school, read_source(options.timetable))
  if not passes_check(school, timetable) { return :invalid }

  wanted = options.name.map(name => records.single_spaced(name))
  var grids = List<Text>()
  for view in View.all {
    if options.by is none or options.by == view {
      grids.append(views.grids(school, timetable, view, wanted))
    }
  }

  if grids.is_empty() and wanted is some(name) {
    noun = options.by?.name else "teacher, room or student"
    fail Stop { exit: :bad_input, message: "there's no {noun} called \"{name}\"" }
  }

  print(grids.join("\n"))
  :success
}

fn report(exit: Exit, message: Str) -> u8 {
  io.report(exit.code, "timetable: {system.unquoted_line(message)}")
}

fn main() -> u8 {
  command = cli.read<Command>("timetable") catch e { return cli.report(e) }
  exit = match command {
    :solve(files, options) => solve(files, options)
    :check(files, options) => check(files, options)
    :show(files, options) => show(files, options)
  } catch e {
    return match e {
      InputError(error) => report(:bad_input, "{error.place}: {error.message}")
      Stop(stop) => report(stop.exit, stop.message)
    }
  }

  exit.code
}
