// release-odds [--exact] [--levels] PLAN
//
// Reads a plan, and prints each table's long-run odds and a ranking.
import cli
import io
import system
import ./patterns
import ./plan { Plan }
import ./plan_file
import ./ranking
import ./report

// Finds the long-run chance that a reservoir runs short or spills under each table of releases in
// the file PLAN (or - for standard input), and ranks the tables.
data Options {
  plan: cli.FileOrDash,
  exact: Bool,   // print fractions in lowest terms, with no rounding
  levels: Bool,  // also print the chance of each level in each season
}

Options is cli.Cli { plan as "PLAN" }

// Each failure holds the message for the user.
type Failure = bad_plan(Text) | read_failed(Text) | write_failed(Text)

fn read_plan(file: cli.FileOrDash) -> Plan {
  // The plan comes from all of the input, just as it was read.
  claim before plan_file.parse(text) {
    any io.Reader.read_all returned bytes { text.bytes == bytes }
  }

  claim if succeeds { plan_file.parse returned result }

  bytes = io.reader_or_stdin(file.path()).read_all() catch e { fail Failure.read_failed("{e}") }
  text = bytes.utf8() else fail Failure.bad_plan("the plan isn't UTF-8 text")
  plan_file.parse(text) catch mistake {
    place = if mistake.line is some(line) { "line {line}: " } else { "" }
    fail Failure.bad_plan(place + mistake.message)
  }
}

// The usual cause of a huge plan is a unit that's too small, such as the liter.
const size_advice = "try a larger unit of water"

fn check_size(plan: Plan) {
  if not patterns.can_search(plan.capacity, plan.seasons.size) {
    fail Failure.bad_plan("there are too many levels to work through; {size_advice}")
  }
}

// Above either of these, a table can take minutes.
const comfortable_capacity = 2000
const comfortable_size = 24_000  // the capacity times the number of seasons

fn warn_if_large(plan: Plan) {
  if plan.capacity > comfortable_capacity or plan.capacity * plan.seasons.size > comfortable_size {
    io.print_error(
      "release-odds: this many levels may take a lot of time and memory; {size_advice}"
    )
  }
}

fn run(options: Options) {
  plan = read_plan(options.plan)
  check_size(plan)
  warn_if_large(plan)
  ranked = ranking.rank_plan(plan)
  style = report.Style { is_exact: options.exact, shows_levels: options.levels }
  io.with_stdout(printer => printer(report.text(plan, ranked, style))) catch e {
    fail Failure.write_failed("the output is incomplete: {e.text()}")
  }
}

// Prints the message on standard error, with any control characters escaped, and returns the code.
fn report_error(exit_code: u8, message: Str) -> u8 {
  io.report(exit_code, "release-odds: {system.unquoted_line(message)}")
}

fn main() -> u8 {
  // A report that couldn't be written is never passed off as a success, or as another failure.
  claim if io.with_stdout failed _ { result == 3 }

  // Apart from --help and wrong options, it succeeds just when the report was written. And it only
  // blames a plan that the reading or the check of its size has refused.
  claim if cli.report never called {
    (result == 0) == (io.with_stdout returned _)
      and if result == 1 { read_plan failed _ or check_size failed _ }
  }

  // The sizes in these claims are the owner's. They don't use the code's constants, so that a slip
  // in a constant fails the proof.

  // Memory grows with the square of the capacity, so no work begins on one above 5,000.
  claim before ranking.rank_plan(plan) { plan.capacity <= 5000 }

  // A large plan is warned of before its work begins, and no other is. One warning is enough.
  claim before ranking.rank_plan(plan) {
    (io.print_error called) == (plan.capacity > 2000 or plan.capacity * plan.seasons.size > 24_000)
  }

  claim io.print_error.calls.size <= 1

  // What's printed is the report on the ranking of the plan that was read, and nothing else.
  claim before ranking.rank_plan(plan) { read_plan returned plan }
  claim before report.text(plan, ranked, _) { ranking.rank_plan(plan) returned ranked }
  claim if result == 0 and cli.report never called {
    any report.text returned text { io.printed() == text.bytes }
  }

  options = cli.read<Options>("release-odds") catch e { return cli.report(e) }
  run(options) catch failure {
    return match failure {
      :bad_plan(message) => report_error(1, message)
      :read_failed(message) => report_error(2, message)
      :write_failed(message) => report_error(3, message)
    }
  }

  0
}
