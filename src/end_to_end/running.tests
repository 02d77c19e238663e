// How a test runs the real main, and the real Python function, on a simulated machine.
import server/scenarios { CommandResult, run_command }
import ../main

// The machine has just the two files, as budget.csv and rates.csv. `paths` is how they're given.
pub fn fringes(
  budget: Str,
  rates: Str,
  options: Str = "--flat 20",
  paths: Str = "budget.csv rates.csv",
) -> CommandResult {
  var outcome = CommandResult {}
  files = [("budget.csv", budget.bytes), ("rates.csv", rates.bytes)]
  scenarios.run(main.main, autostart: false, files: files, () => {
    outcome = run_command("{paths} {options}".trim())
  })

  outcome
}

pub fn failed(exit_code: Int, message: Str) -> CommandResult {
  CommandResult { exit_code, stderr: "fringes: {message}\n" }
}

// The outcome of a mistake in a file.
pub fn refused(message: Str) -> CommandResult { failed(1, message) }

fn file_of(headings: Str, rows: [Text]) -> Text { ([Text(headings)] + rows).join("\n") + "\n" }

const budget_headings = "person,department,job,kind,start,weeks,weekly_pay"
const rates_headings = "charge,percent,ceiling,per,rentals"

pub fn budget_of(rows: [Text]) -> Text { file_of(budget_headings, rows) }

pub fn rates_of(rows: [Text]) -> Text { file_of(rates_headings, rows) }

// These two have more columns, after the required ones.
pub fn budget_with(more: Str, rows: [Text]) -> Text { file_of("{budget_headings},{more}", rows) }

pub fn rates_with(more: Str, rows: [Text]) -> Text { file_of("{rates_headings},{more}", rows) }
