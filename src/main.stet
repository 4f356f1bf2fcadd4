// xsupdate: splices levee surveys into a river model's deck. Only this module touches files.
import cli
import io
import system
import ./card
import ./refusal { Refusal, refuse }

// Splices new levee surveys into a HEC-2 deck.
data Options {
  deck: cli.File,  // the model to revise
  out: cli.File,   // where to write the revised deck
}

Options is cli.Cli { deck as "DECK", out as "-o --out FILE" }

const exit_refused: u8 = 2

fn run(options: Options) {
  if io.is_same_file(options.out.path(), options.deck.path()) {
    refuse("--out names one of the input files")
  }

  io.save(options.out.path(), card.join(card.split(io.read(options.deck.path()))))
}

fn main() -> u8 {
  options = cli.read<Options>("xsupdate") catch e { return cli.report(e) }
  run(options) catch failure {
    return match failure {
      Refusal(refused) =>
        io.report(exit_refused, "xsupdate: {system.unquoted_line(refused.reason)}")
      io.Error(e) => io.report(exit_refused, "xsupdate: {e}")
    }
  }

  0
}
