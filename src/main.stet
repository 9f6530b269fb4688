// The command that drives the library: it reads a folder of CSV tables, and prints their review.
import cli
import io
import system
import time { Date }
import ./measures { Weight, Weights }
import ./rating { Minimum, Percent, Standards }
import ./report
import ./scorecard { Period, Terms }
import ./tables

const usual_weights = Weights {}
const usual_standards = Standards {}

// Rates suppliers from lines.csv, promises.csv, changes.csv, receipts.csv and rejections.csv in
// FOLDER, and from cancellations.csv if it's there.
data Options {
  folder: cli.File,
  from: Date,  // the period's first day, as in 2026-10-01
  to: Date,  // its last day
  complete: Weight = usual_weights.complete,  // the weight of completeness, in percent
  punctual: Weight = usual_weights.punctual,  // the weight of punctuality
  defect_free: Weight = usual_weights.defect_free,  // the weight of freedom from defects
  preferred: Percent = usual_standards.preferred,  // the lowest score for preferred
  approved: Percent = usual_standards.approved,  // the lowest score for approved
  floor: Percent = usual_standards.floor,  // on probation if any measure is below this
  minimum: Minimum = usual_standards.minimum_deliveries,  // the fewest deliveries that are rated
  worst: Size = 3,  // how many orders to show for each supplier
  trace: Bool,  // print a CSV table of where each receipt went, in place of the scorecards
}
  where from <= to, "--from is after --to",
    complete + punctual + defect_free == 100,
    "--complete, --punctual and --defect-free have to add up to 100",
    approved < preferred, "--approved has to be below --preferred"

Options is cli.Cli { folder as "FOLDER" }

fn Options.terms(self) -> Terms {
  Terms {
    period: Period { first: @from, last: @to },
    weights: Weights { complete: @complete, punctual: @punctual, defect_free: @defect_free },
    standards: Standards {
      preferred: @preferred,
      approved: @approved,
      minimum_deliveries: @minimum,
      floor: @floor,
    },
  }
}

fn run(options: Options) -> Text {
  folder = options.folder.path()

  // A broken link exists too, so it's reported, and doesn't pass for a table that was left out.
  loaded = tables.read_all(
    source => io.exists("{folder}/{source.file_name()}"),
    source => io.read_text("{folder}/{source.file_name()}"),
  )

  terms = options.terms()
  review = scorecard.review(loaded, terms)
  if options.trace { return report.trace_table(review.traced) }
  report.scorecards(review, terms.period, options.worst)
}

fn report_error(exit_code: u8, message: Str) -> u8 {
  io.report(exit_code, "scorecard: {system.unquoted_line(message)}")
}

fn main() -> u8 {
  options = cli.read<Options>("scorecard") catch e { return cli.report(e) }
  output = run(options) catch e {
    return report_error(if e is io.Error(_) { 2 } else { 1 }, "{e}")
  }

  if options.to > time.date(Clock.now()) {
    Log.line(
      "scorecard: warning: --to is in the future, so deliveries that aren't due yet count as missing"
    )
  }

  io.with_stdout(add => add(output)) catch e {
    return report_error(3, "the output is incomplete: {e}")
  }

  0
}
