// fringes BUDGET RATES --flat PERCENT [--year-starts MM-DD] [--by-charge] [--whole]
//
// Reads the two files, works out the charges in the new way and the old, and prints the report.
import cli
import io
import system
import ./budget
import ./costing
import ./money { Percent }
import ./old_method
import ./rates
import ./report
import ./sheet { Invalid }
import ./tax_years { YearStart }

// Works out a film's employer charges for each person, up to each ceiling, and shows which
// departments were overcharged or undercharged.
data Options {
  budget: cli.File,  // a CSV of person,department,job,kind,start,weeks,weekly_pay[,union]
  rates: cli.File,  // a CSV of charge,percent,ceiling,per,rentals[,union][,notes][,from]
  flat: Percent,  // the flat percentage of wages that the budget allowed for charges
  year_start: YearStart = YearStart {},  // the day on which each tax year starts
  by_charge: Bool,  // add a table of what's owed under each charge, in each tax year
  whole: Bool,  // show the tables in whole units, rounded so that they still add up
}

Options is cli.Cli {
  budget as "BUDGET",
  rates as "RATES",
  flat as "--flat PERCENT",
  year_start as "--year-starts MM-DD",
  by_charge as "--by-charge",
  whole as "--whole"
}

table Cause     | exit_code: u8 {
  invalid_file  | 1
  unreadable    | 2
  output_lost   | 3
  python_failed | 4
}

type Failure { cause: Cause, message: Text }

fn load<T: Owned>(file: cli.File, parse: fn(Str) -> T fails Invalid) -> T {
  text = io.read_text(file.path()) catch e { fail Failure { cause: :unreadable, message: "{e}" } }
  parse(text) catch e {
    fail Failure { cause: :invalid_file, message: "{file}: {e.message}" }
  }
}

fn run(options: Options) {
  // All that was read is costed, with the user's tax years.
  claim before costing.cost(lines_costed, charges_costed, year_start) {
    year_start == options.year_start
      and (any rates.read returned charges_read { charges_read == charges_costed })
      and any budget.read returned lines_read { lines_read == lines_costed }
  }

  // The report gets the costing just as it was worked out, whatever the old function answered.
  claim before report.write(lines_shown, charges_shown, shown, _, _, _, _) {
    any costing.cost(lines_costed, charges_costed, _) returned found {
      lines_costed == lines_shown and charges_costed == charges_shown and identical(found, shown)
    }
  }

  // Its estimates are the user's percentage, and the old function's answer for the same budget.
  claim before report.write(lines_shown, charges_shown, _, old_shown, flat_shown, _, _) {
    flat_shown == options.flat and any old_method.ask(lines_asked, charges_asked) returned answer {
      lines_asked == lines_shown and charges_asked == charges_shown and answer == old_shown
    }
  }

  // It has the table by charge just when that's asked for, with the tax years that were costed.
  claim before report.write(_, _, _, _, _, years, _) {
    if options.by_charge { years == options.year_start } else { years is none }
  }

  // Its tables are in whole units just when that's asked for.
  claim before report.write(_, _, _, _, _, _, precision_shown) {
    (precision_shown is :whole) == options.whole
  }

  claim before io.write_stdout(text) {
    any report.write returned written { text == written }
  }

  claim if succeeds { io.write_stdout returned _ }

  charges = load(options.rates, text => rates.read(text))
  lines = load(options.budget, text => budget.read(text, charges))
  capped = costing.cost(lines, charges, options.year_start)
  old_charges = old_method.ask(lines, charges) catch e {
    reason: Text = match e {
      :raised(message) => "failed: {message}"
      :no_answer => "gave no answer"
      :impossible_answer => "gave an impossible answer"
    }

    fail Failure { cause: :python_failed, message: "the old Python function {reason}" }
  }

  years_shown: YearStart? = if options.by_charge { options.year_start } else { none }
  precision: report.Precision = if options.whole { :whole } else { :cents }
  io.write_stdout(
    report.write(lines, charges, capped, old_charges, options.flat, years_shown, precision)
  ) catch e {
    fail Failure { cause: :output_lost, message: "the report is incomplete: {e}" }
  }
}

fn main() -> u8 {
  options = cli.read<Options>("fringes") catch e { return cli.report(e) }
  run(options) catch failure {
    return io.report(failure.cause.exit_code, "fringes: {system.unquoted_line(failure.message)}")
  }

  0
}
