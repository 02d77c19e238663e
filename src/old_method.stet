// Asks the accountant's Python function what it would charge. old_method.py answers the port.
import glue
import ./budget { Line }
import ./money { Amount }
import ./rates { Charge }

pub port OldMethod {
  // Returns the charges on each line, in order.
  line_charges(lines: [Line], charges: [Charge]) readonly within forever
    -> ok(List<Amount>) | failed(glue.LibraryError)
}

pub type Failure = raised(Text) | no_answer | impossible_answer

// Returns the old function's charges on each line. Python's answer is checked before it's added up.
pub fn ask(lines: [Line], charges: [Charge]) -> List<Amount> {
  amounts = match OldMethod.line_charges(lines, charges) {
    :ok(amounts) => amounts
    :failed(error) => fail Failure.raised(error.message)
    :timed_out | :canceled | :malformed => fail Failure.no_answer
  }

  if amounts.size != lines.size { fail Failure.impossible_answer }
  for at, line in lines {
    if amounts[at] > line.total_pay() * charges.size { fail Failure.impossible_answer }
  }

  amounts
}
