// xsupdate: splices levee surveys into a river model's deck. Only this module touches files.
import cli
import io
import system
import ./deck
import ./drop { IdList }
import ./flood
import ./lines { Chart }
import ./number { Distance, Exact7, Number }
import ./refusal { Refusal, refuse }
import ./report
import ./revision { Revision }
import ./rise { LeveeHeight }
import ./side { Side }
import ./survey { Delivery }
import ./update

// The only file that's ever written is a deck that `update` returned, and `run` writes it.
claim before io.save(_, contents, _) {
  any update.update(_, _, _, _, _) returned updated { updated.contents == contents }
}

claim never uses files except [files.read, io.save]
claim never uses io.save except [run]

// A header's count has eight columns.
type PointLimit = Int where 2 <= it <= 99_999_999

// Splices new levee surveys into a HEC-2 deck, and compares each crest with a flood height.
data Options {
  deck: cli.File,  // the model to revise
  survey: cli.File,  // CSV of section, station and elevation, or of coordinates with --lines
  out: cli.File,  // where to write the revised deck
  floods: cli.File?,  // CSV of section and elevation, with a flood height for each
  flood: Number?,  // the flood height wherever --floods gives none
  max_points: PointLimit = 100,  // thin each resurveyed section to N points
  levee_height: LeveeHeight = 3,  // count each rise of H or more as a levee
  lines: cli.File?,  // CSV of section, station, northing and easting, for each corner of a line
  max_distance: Distance = 10,  // refuse a shot that's more than D from its line
  split_gap: Distance?,  // break a stretch where its shots are more than G apart
  datum_shift: Exact7?,  // add S to every surveyed elevation
  drop: List<IdList>,  // leave out these sections, such as 4,2.5
} where flood is not none or floods is not none, "give a flood height, with --flood or --floods"

Options is cli.Cli {
  deck as "DECK",
  survey as "SURVEY",
  out as "-o --out FILE",
  flood as "--flood HEIGHT",
  levee_height as "--levee-height H",
  max_distance as "--max-distance D",
  split_gap as "--split-gap G",
  datum_shift as "--datum-shift S",
  drop as "--drop LIST"
}

fn Options.shows_joins(self) -> Bool {
  @lines is not none or @split_gap is not none or @datum_shift is not none
}

const exit_crest_at_risk: u8 = 1
const exit_refused: u8 = 2
const exit_report_lost: u8 = 3
const exit_not_compared: u8 = 4

data Outcome { report: Text, exit_code: u8 }

fn check_out_is_no_input(options: Options) {
  var inputs: List<cli.File> = [options.deck, options.survey]
  if options.floods is some(floods) { inputs.push(floods) }
  if options.lines is some(file) { inputs.push(file) }
  if inputs.any(input => io.is_same_file(options.out.path(), input.path())) {
    refuse("--out names one of the input files")
  }
}

fn refuse_in(file: cli.File, refused: Refusal) -> never {
  refuse("{file.path().display()}: {refused.reason}")
}

fn read_heights(options: Options, original: deck.Deck) -> flood.Heights {
  file = options.floods else return flood.Heights { by_section: Map(), everywhere: options.flood }
  by_section = flood.read_heights(io.read_text(file.path()), original) catch Refusal(e) {
    refuse_in(file, e)
  }

  flood.Heights { by_section, everywhere: options.flood }
}

fn read_chart(options: Options, original: deck.Deck) -> Chart? {
  file = try options.lines
  by_section = lines.read(io.read_text(file.path()), original) catch Refusal(e) {
    refuse_in(file, e)
  }

  Chart { lines: by_section, max_distance: options.max_distance }
}

fn exit_code_for(findings: flood.Findings) -> u8 {
  if findings.at_risk() > 0 { return exit_crest_at_risk }
  if findings.with_extra_points.is_empty() { 0 } else { exit_not_compared }
}

// The deck is saved last, so that any refusal leaves nothing written.
fn run(options: Options) -> Outcome {
  // The deck goes to --out, and only once that's been found to be none of the inputs.
  claim before io.save(path, _, _) {
    path == options.out.path()
      and io.is_same_file(path, options.deck.path()) returned false
      and io.is_same_file(path, options.survey.path()) returned false
      and if options.floods is some(floods) { io.is_same_file(path, floods.path()) returned false }
      and if options.lines is some(file) { io.is_same_file(path, file.path()) returned false }
  }

  // The exit code is about the deck that was saved, and a crest at risk comes before anything else.
  claim revision.revise.calls.size <= 1
  claim if succeeds {
    any revision.revise(_, _, _, _, _, _) returned made {
      (result.exit_code == 1) == (made.findings.at_risk() > 0)
        and (result.exit_code == 0)
          == (made.findings.at_risk() == 0 and made.findings.with_extra_points.is_empty())
        and any io.save(_, contents, _) returned _ { contents == made.updated.contents }
    }
  }

  // An all clear means that every section that stays and has a flood height was compared on both
  // sides.
  claim if succeeds and result.exit_code == 0 {
    any revision.revise(original, _, heights, _, _, dropped) returned made {
      every entry in original.entries {
        if not dropped.has(entry.id) and heights.of(entry.id) is not none {
          every side: Side {
            any each in made.findings.comparisons {
              each.id == entry.id and each.crest.side == side
            }
          }
        }
      }
    }
  }

  // A refused run writes nothing.
  claim io.save never called or not fails Refusal

  // The rises that count are those of the height that was asked for.
  claim before revision.revise(_, _, _, _, levee_height, _) { levee_height == options.levee_height }

  // The survey is read with the shift, the gap and the distance that were asked for, and it's that
  // survey which goes in.
  claim before survey.read(_, delivery) {
    delivery.datum_shift == (options.datum_shift else 0)
      and delivery.split_gap == options.split_gap
      and (delivery.chart is none) == (options.lines is none)
      and if delivery.chart is some(chart) { chart.max_distance == options.max_distance }
  }

  claim before revision.revise(_, surveys, _, _, _, _) {
    any survey.read(_, _) returned found { identical(found, surveys) }
  }

  // The sections that are dropped are just those that were named.
  claim before update.update(_, _, _, _, dropped) {
    every id: Number {
      dropped.has(id) == any list in options.drop { list.ids.has(id) }
    }
  }

  check_out_is_no_input(options)
  original = deck.read(io.read(options.deck.path())) catch Refusal(e) { refuse_in(options.deck, e) }
  delivery = Delivery {
    chart: read_chart(options, original),
    split_gap: options.split_gap,
    datum_shift: options.datum_shift else 0,
  }

  surveys = survey.read(io.read_text(options.survey.path()), delivery) catch Refusal(e) {
    refuse_in(options.survey, e)
  }

  heights = read_heights(options, original)
  dropped = Set.of(options.drop.flat_map(list => list.ids))

  Revision { updated, findings } =
    revision.revise(original, surveys, heights, options.max_points, options.levee_height, dropped)
  io.save(options.out.path(), updated.contents)

  var tables = List<Text>()
  if options.shows_joins() { tables.push(report.list_joins(original, surveys)) }
  tables.push(report.list_changes(original, updated.changes))
  tables.push(report.list_crests(findings))
  Outcome { report: tables.join("\n"), exit_code: exit_code_for(findings) }
}

fn main() -> u8 {
  claim if result == 0 {
    run never failed and every run(_) returned outcome { outcome.exit_code == 0 }
  }

  // Only a request for help ends with 0 without a run.
  claim if result == 0 {
    after cli.read<Options>(_, _, _, _, _) returned _ { run returned _ }
  }

  options = cli.read<Options>("xsupdate") catch e { return cli.report(e) }
  outcome = run(options) catch failure {
    return match failure {
      Refusal(refused) =>
        io.report(exit_refused, "xsupdate: {system.unquoted_line(refused.reason)}")
      io.Error(e) => io.report(exit_refused, "xsupdate: {e}")
    }
  }

  io.write_stdout(outcome.report) catch e {
    return io.report(exit_report_lost, "xsupdate: the deck was written, but not the report: {e}")
  }

  outcome.exit_code
}
