// The command: its options, its files and its exit codes.
import cli
import error
import io
import system
import ./crossing { Limit, Side }
import ./analysis { analyze }
import ./evidence { Criteria, Evidence }
import ./figure { Labels }
import ./pooling { Levels }
import ./pulls { Window }
import ./report
import ./shelf_life { Extension, Factor }
import ./significance { Alpha }
import ./study { Age }
import ./study_csv { read_study }
import ./tolerance { Coverage }
import ./trend { Confidence }
import ./values { is_in_range, parse_value }

// The limit is read just as a measurement is.
type LimitValue { number: F64 }
  claim is_in_range(@number)

LimitValue is Shown {
  fn text(self) -> Text { "{@number}" }
}

LimitValue is FromText {
  misfit = "must be {values.expected}"
  fn read(text: Str) -> LimitValue? { LimitValue { number: try parse_value(text) } }
}

// Plots aging tests as SVG, and finds the shelf life that they support.
data Options {
  file: cli.FileOrDash,                 // CSV with the columns lot, month and value
  limit: LimitValue,                    // the acceptance limit
  side: Side = :lower,                  // whether that's a lower or an upper limit
  confidence: Confidence = 0.95,        // of the one-sided bound
  coverage: Coverage?,                  // if given, bound this share of packages, and not the mean
  scatter_alpha: Alpha?,                // if given, lots share a scatter only if p is above this
  slope_alpha: Alpha = 0.25,            // lots share a slope if p is above this
  intercept_alpha: Alpha = 0.25,        // and then a whole line if p is above this
  max_extension: Age = 12,              // the most months allowed beyond the data
  max_factor: Factor = 2,               // the longest shelf life, as a multiple of the data
  pull_window: Window?,                 // if given, a month within N of a whole one becomes it
  unit: Text?,                          // of the values and the limit
  quantity: Text = "Seal strength",     // what was measured
  title: Text = "Shelf life evidence",  // the figure's title
  out: cli.File?,                       // save the SVG here, and print a report in its place
}

Options is cli.Cli {
  file as "FILE", limit as "--limit N", side as "--side", out as "-o --out"
}

fn Options.criteria(self) -> Criteria {
  Criteria {
    limit: Limit { side: @side, value: @limit.number },
    confidence: @confidence,
    coverage: @coverage,
    levels: Levels { scatter: @scatter_alpha, slope: @slope_alpha, intercept: @intercept_alpha },
    extension: Extension { months: @max_extension, factor: @max_factor },
    pull_window: @pull_window,
  }
}

table Problem | exit_code: u8 {
  bad_data    | 1
  bad_command | 2
  lost_output | 3
}

type Failure { problem: Problem, message: Text }

// Writing to one of these replaces nothing, even if the shell has redirected it to a file.
const output_streams: [Str; 4] = ["/dev/stdout", "/dev/stderr", "/dev/fd/1", "/dev/fd/2"]

// A study can be in any format, so this looks for a figure, and spares everything else.
fn refuse_to_overwrite(out: cli.File?) {
  path = out?.path() else return
  if output_streams.has(path.display()) { return }
  target = io.stat(path) else return
  if target.kind == :file and target.size > 0 and not begins_with(path, "<svg") {
    fail error.other("--out would overwrite a file that isn't a figure")
  }
}

fn begins_with(path: Path, prefix: Str) -> Bool {
  io.open(path).read_exact(0, prefix.size) is some(start) and start == prefix.bytes
}

fn write_output(found: Evidence, options: Options) {
  labels = Labels { title: options.title, quantity: options.quantity, unit: options.unit }
  picture = figure.render(found, labels)
  io.save_or_print(options.out?.path(), add => add(picture))
  if options.out is not none { io.write_stdout(report.render(found, options.unit)) }
}

fn run(options: Options) {
  // What's presented is the analysis of the study as it was read, at the thresholds that were
  // given.
  claim before analyze(analyzed, criteria) {
    read_study returned analyzed and identical(criteria, options.criteria())
  }

  claim before analyze(_, criteria) { is_in_range(criteria.limit.value) }

  claim before figure.render(shown, _) { analyze returned shown }
  claim before report.render(shown, _) { analyze returned shown }

  // Refused data leaves an earlier figure alone, and no report is printed without its figure.
  claim before io.save_or_print(_, _) { analyze returned _ }
  claim before report.render(_, _) { io.save_or_print returned _ }

  // A failed save is never passed off as a success.
  claim if succeeds { io.save_or_print returned _ }

  // However the data arrives, nothing is saved until the file that --out names has been checked.
  claim before io.save_or_print(_, _) { refuse_to_overwrite returned _ }

  // Whatever feeds the input may write that file too, so the check waits for the input to end.
  claim before refuse_to_overwrite(_) { io.Reader.read_all returned _ }

  input = io.reader_or_stdin(options.file.path()).read_all() catch e {
    fail Failure { problem: :bad_command, message: "{e}" }
  }

  refuse_to_overwrite(options.out) catch e {
    fail Failure { problem: :bad_command, message: "{e}" }
  }

  text = input.utf8() else fail Failure { problem: :bad_data, message: "the data isn't UTF-8" }
  found = analyze(read_study(text), options.criteria()) catch e {
    fail Failure { problem: :bad_data, message: "{e}" }
  }

  write_output(found, options) catch e { fail Failure { problem: :lost_output, message: "{e}" } }
}

fn main() -> u8 {
  options = cli.read<Options>("shelf-life") catch e { return cli.report(e) }
  run(options) catch e {
    return io.report(e.problem.exit_code, "shelf-life: {system.unquoted_line(e.message)}")
  }

  0
}
