// xsupdate: splices levee surveys into a river model's deck. Only this module touches files.
import cli
import io
import system
import ./deck
import ./refusal { Refusal, refuse }
import ./report
import ./survey
import ./update

// A header's count has eight columns.
type PointLimit = Int where 2 <= it <= 99_999_999

// Splices new levee surveys into a HEC-2 deck.
data Options {
  deck: cli.File,                // the model to revise
  survey: cli.File,              // CSV of section, station, elevation, and perhaps mark and stretch
  out: cli.File,                 // where to write the revised deck
  max_points: PointLimit = 100,  // thin each resurveyed section to N points
}

Options is cli.Cli { deck as "DECK", survey as "SURVEY", out as "-o --out FILE" }

const exit_refused: u8 = 2
const exit_report_lost: u8 = 3

fn refuse_in(file: cli.File, refused: Refusal) -> never {
  refuse("{file.path().display()}: {refused.reason}")
}

// Writes the revised deck, and returns the report.
fn run(options: Options) -> Text {
  for input in [options.deck, options.survey] {
    if io.is_same_file(options.out.path(), input.path()) {
      refuse("--out names one of the input files")
    }
  }

  original = deck.read(io.read(options.deck.path())) catch Refusal(e) { refuse_in(options.deck, e) }
  surveys = survey.read(io.read_text(options.survey.path())) catch Refusal(e) {
    refuse_in(options.survey, e)
  }

  updated = update.update(original, surveys, options.max_points)
  text = report.list_changes(original, updated.changes)
  io.save(options.out.path(), updated.contents)
  text
}

fn main() -> u8 {
  options = cli.read<Options>("xsupdate") catch e { return cli.report(e) }
  text = run(options) catch failure {
    return match failure {
      Refusal(refused) =>
        io.report(exit_refused, "xsupdate: {system.unquoted_line(refused.reason)}")
      io.Error(e) => io.report(exit_refused, "xsupdate: {e}")
    }
  }

  io.write_stdout(text) catch e {
    return io.report(exit_report_lost, "xsupdate: the deck was written, but not the report: {e}")
  }

  0
}
