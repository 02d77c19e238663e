# fringes

Works out a film's employer charges (pension, insurance and union charges) for each person, across
their jobs, weeks and departments, stopping at each weekly or whole-production ceiling. It shows
which departments were overcharged or undercharged by the budget's flat percentage, and by the
accountant's older Python function, which restarts every ceiling on every budget line. It also shows
the week in which each person reaches each ceiling.

## Running it
Building needs Stet, Python 3.11 or later and a C compiler.

    stet build
    tmp/main example/budget.csv example/rates.csv --flat 20

That prints [example/report.txt](example/report.txt), which begins:

    Departments, against the flat 20% of wages
    Department       Wages    Rentals    Charges   Estimate  Result
    Art           9,500.00       0.00   1,971.00   1,900.00  undercharged by 71.00
    Camera       82,800.00   9,600.00  12,916.50  16,560.00  overcharged by 3,643.50

Charges is what's really owed, and Estimate is what the table's older method gives. The program runs
[accountant/fringes.py](accountant/fringes.py) in a sandbox, and needs the folder main.foreign beside it.

It exits with 1 for a mistake in a file, 2 for a wrong option or a file that can't be read, 3 if the
report couldn't be written, and 4 if the Python function failed.

## The files
Both are CSV in UTF-8, with a row of headings. Write amounts as 2500 or 2500.50, with no commas.

| Budget column | Holds |
|-|-|
| person, department, job | Who is paid, by which department, and for what. The job may be blank. |
| kind | `wages`, or `rental` for equipment |
| start | Any date in the line's first week, such as 2027-03-01. Weeks run from Monday to Sunday. |
| weeks, weekly_pay | How many whole weeks it runs, and the pay for each |
| union | The union that the work is done under, or blank. The column is optional unless a charge names a union. |

| Rates column | Holds |
|-|-|
| charge, percent | Its name, and its rate from 0 to 100, with up to four decimal places |
| ceiling, per | The most of one person's pay that's charged, per `week` or `production`. Leave both blank for no ceiling. |
| rentals | `included` or `excluded` |
| union (optional) | If given, only that union's lines are charged |
| notes (optional) | Anything. It's ignored. |

These are refused, since each could be a slip that changes the charges:
- **Any other heading in the rates,** or a budget with no union column when a charge names a union.
  The budget's other columns are ignored, and so is a column with a blank heading in either file.
- **A line break inside a cell,** even in a note or a heading. Each row has to be on one line, since
  two ditto marks (") would otherwise join their rows into one.
- **More than two digits after the point** in a weekly pay or a ceiling, even if they're zeros, since
  7.000 may mean seven thousand.

Check the names and dates yourself:
- **A misspelled name makes a second person,** with their own ceilings and their own row.
- **A mistyped year isn't noticed.** A line that starts in 0027 is costed then, and uses up a ceiling
  before the person's other lines.

## What's proved
These hold for any budget and rates, once they've been read, whenever the calculation gives an
answer. src/rules.stet has the definitions.

**The charges**
- Splitting a line in two, by amount or by weeks, never changes anyone's total, even if a part moves
  to another job or department.
- No charge is applied to pay above its ceiling. Each person owes exactly each charge's percentage
  of their pay up to the ceiling, rounded to the cent, leaving out excluded rentals and lines that
  aren't under the charge's union.
- The departments' shares add up exactly to the production's total, and so do the people's charges.
- What a week adds to a person's charge is shared by the departments that paid them that week, in
  proportion to the pay that the charge covers. A department's total lies between the sum of those
  shares rounded down to the cent, and their sum rounded up. No share is negative, and a department
  bears none of a person's charge unless it paid them something that the charge covers.
- The list that the report is given has each ceiling that a person reaches, once, and no other. Its
  weeks are exactly those in which their pay reaches it. Joining them into runs, as in "A to B",
  drops and adds no week, and the Monday given for a date's week is the one on or before that date.

**The three tables**
- The report has all three, made from the lines and rates that were read, the `--flat` that was
  given, and the old function's answer for that same budget.
- Each department or person in the budget has one row, with its own wages, rentals and charges. The
  old function's answer changes none of those.
- Wages, Rentals, Charges and Estimate each add up to the Film total row, whose Charges is the
  production's total. No other row has the same name as that one.
- A department's flat estimate is the percentage of its wages, rounded to the cent. An estimate by
  the old function is the sum of what it gave for that department's or person's lines.
- Result says overcharged when the estimate is above the charges, and undercharged when it's below,
  by the difference. Otherwise it says exact.
- Each of those amounts is written correctly in its cell, apart from where the commas go. The proof
  stops where the cells are handed to the library that lines them up.

## What's only tested or checked
- **Reading the files.** Generated budgets are written out as CSV, with rows split, shuffled, started
  in midweek and with names typed in other ways, and have to cost the same. Examples test what's
  refused, including pay that's too large to add up. That the calculation can't overflow or crash on
  what's accepted is tested on generated budgets, with their pay raised to that limit.
- **The three slips that are refused.** Generated files have misspelled union headings, ditto marks
  and quoted cells in any column, and amounts with extra digits. Each has to be refused, or else read
  with the same unions, every line under its own person, and each amount as it was written.
- **Which names are one person.** The proofs take that as given. Tests try each cased letter,
  invisible character, space, dash and quotation mark in a name. NOTES.md has the rule.
- **Which department gets an odd cent** is tested against a plain model on generated budgets.
- **The rest of the report:** the order of rows, which table goes under which
  title, and the printing of the list of ceilings. Tests read these back from the printed text, on
  generated budgets. Examples test the headings, the commas, the amount shown for a ceiling, the
  list of unused charges, and the exit codes.
- **Size.** A script checks every person's charges in a 50,000-line budget, which takes about a
  second. The time for one person grows with their lines times the weeks that they work.
- **The Python function.** Nothing is proved about it. It's tested to agree with the new calculation
  for someone who has just one line. Every run checks that it gives one amount for each line,
  between zero and what rates of 100% would give.
