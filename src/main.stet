// The command: reads two tallies, and prints how their defects compare.
import cli
import io
import system
import ./alignment { Odometry, Slip, Span, Tolerance }
import ./analysis { Analysis, Settings }
import ./comparison { Minutes, Reach }
import ./forecast { Horizon, Interval, MinRate, Outlook, Share }
import ./hand_pairs
import ./report { Listing }
import ./tally { Tally }

type Id = Text where not it.is_empty(), "needs an id on each side of its ="

// Aligns two inspection tallies of one pipeline by their welds, and pairs their corrosion pits.
data Options {
  older: cli.File,                    // the earlier run's tally
  newer: cli.File,                    // the later run's tally
  csv: Listing?,                      // print just this list, as CSV
  replaced: List<Span>,               // pipe that's known to be new, by the later run's distances
  pair: List<(Id, Id)>,               // two defects that are one pit, whatever the tolerances
  axial_tolerance: Tolerance = 0.3,   // how far a pit may seem to move along the pipe
  clock_tolerance: Minutes = 60,      // how far a pit may seem to move around the pipe
  length_tolerance: Tolerance = 0.1,  // how far a section's length may differ, apart from slip
  max_slip: Slip = 3,                 // how far the two odometers may disagree
  ignore: List<Text>,                 // pass over rows of this type, such as bend
  years: Interval?,                   // time between the runs, to list the pits to dig
  limit: Share?,                      // depth that a pit mustn't reach (80 by default)
  sizing: Share?,                     // how much deeper a pit may be than read (10 by default)
  min_rate: MinRate?,                 // least growth assumed in a year (0.5 by default)
  horizon: Horizon?,                  // time from the later run until the next (5 by default)
}
  where years is not none
      or (csv != :digs
        and limit is none
        and sizing is none
        and min_rate is none
        and horizon is none), "--years is needed for the dig list and its options"

Options is cli.Cli {
  older as "OLD",
  newer as "NEW",
  csv as "--csv LIST",
  replaced as "--replaced FROM..TO",
  pair as "--pair OLD_ID=NEW_ID",
  axial_tolerance as "--axial-tolerance METRES",
  clock_tolerance as "--clock-tolerance MINUTES",
  length_tolerance as "--length-tolerance METRES",
  max_slip as "--max-slip PERCENT",
  ignore as "--ignore TYPE",
  years as "--years YEARS",
  limit as "--limit PERCENT",
  sizing as "--sizing PERCENT",
  min_rate as "--min-rate PERCENT",
  horizon as "--horizon YEARS"
}

fn Options.settings(self) -> Settings {
  Settings {
    odometry: Odometry { tolerance: @length_tolerance, max_slip: @max_slip },
    reach: Reach { axial: @axial_tolerance, clock: @clock_tolerance },
    repairs: @replaced,
    pairs: @pair.map(((older, newer)) => (older, newer)),  // as plain Texts
    outlook: @outlook(),
  }
}

// These options can't have their defaults in Options, which has to know whether they were given.
fn Options.outlook(self) -> Outlook? {
  usual = Outlook { years: try @years }
  Outlook {
    years: usual.years,
    limit: @limit else usual.limit,
    sizing: @sizing else usual.sizing,
    min_rate: @min_rate else usual.min_rate,
    horizon: @horizon else usual.horizon,
  }
}

data Failure { exit_code: u8, message: Text }

const not_aligned: u8 = 1
const bad_input: u8 = 2
const output_lost: u8 = 3

fn read_tally(file: cli.File, ignored: [Text]) -> Tally {
  bytes = io.read(file.path()) catch e { fail Failure { exit_code: bad_input, message: "{e}" } }

  // Spreadsheets still export Latin-1, which can only matter in an id.
  text: Text = if bytes.utf8() is some(valid) {
    valid
  } else {
    Text.from_latin1(bytes.strip_prefix("\u{feff}") else bytes)
  }

  run = tally.parse(text, ignored) catch e {
    fail Failure { exit_code: bad_input, message: "{file}: line {e.line}: {e.message}" }
  }

  if run.welds.size < 2 {
    fail Failure { exit_code: not_aligned, message: "{file}: aligning takes at least two welds" }
  }

  run
}

fn analyze_files(options: Options) -> Analysis {
  older = read_tally(options.older, options.ignore)
  newer = read_tally(options.newer, options.ignore)
  analysis.analyze(older, newer, options.settings()) catch e {
    fail match e {
      hand_pairs.Refused(pair) => Failure {
        exit_code: bad_input,
        message: "--pair {pair.message()}",
      }
      analysis.NoAlignment(_) => Failure {
        exit_code: not_aligned,
        message: "the weld patterns don't match. Check that the runs are of one line, in the same "
          + "direction and units, or raise --max-slip",
      }
    }
  }
}

fn run(options: Options) {
  // All that's printed is the report, or the one list, for these files.
  claim if succeeds {
    any analyze_files(_) returned outcome {
      io.printed() == match options.csv {
        some(listing) => report.csv_text(outcome, listing).bytes
        none => report.text(outcome).bytes
      }
    }
  }

  outcome = analyze_files(options)
  if outcome.needs_warning {
    io.print_error(
      "pipealign: warning: the sections are too few or too alike to confirm the alignment, "
        + "or that the runs are of one line"
    )
  }

  text = if options.csv is some(listing) {
    report.csv_text(outcome, listing)
  } else {
    report.text(outcome)
  }

  io.with_stdout(add => add(text)) catch e {
    fail Failure { exit_code: output_lost, message: "the output is incomplete: {e}" }
  }
}

fn main() -> u8 {
  options = cli.read<Options>("pipealign") catch e { return cli.report(e) }
  run(options) catch e {
    return io.report(e.exit_code, "pipealign: {system.unquoted_line(e.message)}")
  }

  0
}
