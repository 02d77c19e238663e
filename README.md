# fringes

Works out a film's employer charges (pension, insurance and union charges) for each person, across
their jobs, weeks and departments, at the rates in force each week, stopping at each weekly, yearly
or whole-production ceiling. It shows which departments were overcharged or undercharged by the
budget's flat percentage, and by the accountant's older Python function, which restarts every
ceiling on every budget line. It also shows the week in which each person reaches each ceiling, and
can show what's owed under each charge in each tax year.

## Running it
Building needs Stet, Python 3.11 or later and a C compiler.

    stet build
    tmp/main example/budget.csv example/rates.csv --flat 20

That prints [example/report.txt](example/report.txt), which begins:

    Departments, against the flat 20% of wages
    Department       Wages    Rentals    Charges   Estimate  Result
    Art           9,500.00       0.00   1,971.00   1,900.00  undercharged by 71.00
    Camera       82,800.00   9,600.00  12,916.50  16,560.00  overcharged by 3,643.50

Charges is what's really owed, and Estimate is what the table's older method gives. The program runs
[accountant/fringes.py](accountant/fringes.py) in a sandbox, and needs the folder main.foreign beside it.

It exits with 1 for a mistake in a file, 2 for a wrong option or a file that can't be read, 3 if the
report couldn't be written, and 4 if the Python function failed.

## A film that crosses a year
[example/winter](example/winter) runs from November to February. In its rates, Unemployment's
ceiling restarts each tax year, Pension rises on 1 January, and a levy begins later that month:

    charge,percent,ceiling,per,rentals,from
    Unemployment,4,7000,year,excluded,
    Pension,8.5,3000,week,excluded,
    Pension,9,3500,week,excluded,2027-01-01
    Training levy,0.5,,,included,2027-01-18

`--by-charge` adds a table of what each fund is owed:

    tmp/main example/winter/budget.csv example/winter/rates.csv --flat 12 --by-charge

That prints [example/winter/report.txt](example/winter/report.txt), which ends:

    Charges, by tax year
    Charge             2026      2027     Total
    Unemployment     560.00    560.00  1,120.00
    Pension        2,312.00  2,677.50  4,989.50
    Training levy      0.00    118.00    118.00
    Film total     2,872.00  3,355.50  6,227.50

    Ceilings reached
    Person      Charge                Ceiling  Reached in the week of
    Ines Okoro  Unemployment  7,000.00 a year  2026-12-14, 2027-02-01
    Mara Quill  Unemployment  7,000.00 a year  2026-11-23, 2027-01-04
    Mara Quill  Pension       3,000.00 a week  2026-11-16 to 2026-12-21
    Mara Quill  Pension       3,500.00 a week  2026-12-28 to 2027-02-01

Weeks aren't divided. The week of 2026-12-28 holds 1 January, so all of it is in the tax year 2027,
and at the new pension rate. If your tax year starts on another day, give it as in
`--year-starts 04-06`. Any day but 02-29 will do, and a tax year is named by that day's year.

A new row doesn't restart a ceiling. If it lowers one to or below what someone has already been paid,
they're listed in their next week with pay that the charge covers, unless they had been stopped
already or the ceiling has restarted by then.

The old function gets each line with the rows in force in the line's first week, and takes a yearly
ceiling for a production one.

## Whole units
`--whole` shows the tables in whole dollars or pounds, and goes with any other option:

    tmp/main example/budget.csv example/rates.csv --flat 20 --whole

    Departments, against the flat 20% of wages
    Department    Wages  Rentals  Charges  Estimate  Result
    Art           9,500        0    1,971     1,900  undercharged by 71
    Camera       82,800    9,600   12,917    16,560  overcharged by 3,643

Charges are still worked out to the cent. Each amount is then rounded to the nearest unit, and a half
goes up. Result is the difference of the Charges and Estimate that are shown. The titles and the two
lists don't change, so a ceiling keeps its cents.

**The tables still add up.** Where the nearest amounts wouldn't, some are rounded the other way: two
departments of 10.40 read 11 and 10, over a total of 21. Each amount stays less than a unit from the
true one, and the film's total charges are the nearest, and the same in every table. So an amount can
read 1 more in one table than in another, and a row that's exact to the cent can be over or under by
1. Leave out `--whole` to see the true figures.

## The files
Both are CSV in UTF-8, with a row of headings. Write amounts as 2500 or 2500.50, with no commas.

| Budget column | Holds |
|-|-|
| person, department, job | Who is paid, by which department, and for what. The job may be blank. |
| kind | `wages`, or `rental` for equipment |
| start | Any date in the line's first week, such as 2027-03-01. Weeks run from Monday to Sunday. |
| weeks, weekly_pay | How many whole weeks it runs, and the pay for each |
| union | The union that the work is done under, or blank. The column is optional unless a charge names a union. |

| Rates column | Holds |
|-|-|
| charge, percent | Its name, and its rate from 0 to 100, with up to four decimal places |
| ceiling, per | The most of one person's pay that's charged, per `week`, `year` or `production`. Leave both blank for no ceiling. |
| rentals | `included` or `excluded` |
| union (optional) | If given, only that union's lines are charged |
| from (optional) | Any date in the first week that the row is in force, or blank for from the beginning |
| notes (optional) | Anything. It's ignored. |

A charge may have several rows, in any order, and each is in force until the next starts. They may
differ in percent and ceiling, but not in per, rentals or union, and no two may start in the same
week or both be undated. Before its earliest row a charge isn't owed, and that pay uses none of its
ceiling.

A later row can't lift a charge's ceiling, or give it its first, since a row with no ceiling has a
blank per. For the weeks that have none, write a very large ceiling, such as 999999999, with the same
per as the other rows. Under a weekly or yearly one, the charge is rounded for each week or year.

These are refused, since each could be a slip that changes the charges:
- **Any other heading in the rates,** or a budget with no union column when a charge names a union.
  The budget's other columns are ignored. So are any number of columns, in either file, whose
  headings are or look blank.
- **A line break inside a cell,** even in a note or a heading. Each row has to be on one line, since
  two ditto marks (") would otherwise join their rows into one.
- **More than two digits after the point** in a weekly pay or a ceiling, even if they're zeros, since
  7.000 may mean seven thousand.
- **A person, department, charge or union with no letter or digit in it,** such as `"`, `〃`, `-` or
  `?`. Any script's letters and digits count, but an apostrophe doesn't. Leave the union blank if
  there's none. A job or a note may hold any of those marks.

Check the names and dates yourself:
- **A misspelled name makes a second person,** with their own ceilings and their own row.
- **Only these marks match the plain apostrophe** in a name, and any other makes a different name:
  - each punctuation mark or symbol whose Unicode name has APOSTROPHE or QUOTATION MARK in it, and
    whatever else Unicode classes as an opening or closing quote
  - the primes ′ and ″ (U+2032, U+2033), and Hebrew's geresh and gershayim (U+05F3, U+05F4)
  - the grave and acute accents, typed alone, and the letters ʻ and ʼ (U+02BB, U+02BC)
- **A word, such as ditto or TBD, is taken as one name.** All the lines that give it as the person
  share one set of ceilings, so write TBD 1 and TBD 2 for two hires.
- **A mistyped year isn't noticed.** A line that starts in 0027 is costed then, and uses up a ceiling
  before the person's other lines. The same goes for a from date.
- **A union's name in an ignored column is ignored too.** A rate whose union is under notes, or under
  a blank heading, falls on everyone. A budget with a blank union column, and its unions in another
  column, charges nobody for them.

## What's proved
These hold for any budget and rates, whenever the calculation gives an answer. The proofs start after
the files have been read and their names matched, and stop before the tables' cells are lined up and
given headings. The amounts are those to the cent, except under "With `--whole`". src/rules.stet has
the definitions.

**The charges**
- Splitting a line in two, by amount or by weeks, never changes anyone's total, even if a part moves
  to another job or department.
- No charge is applied to pay above its ceiling. Each week's pay is charged at that week's percent,
  so far as the person's pay to date stays within that week's ceiling.
- A charge leaves out excluded rentals, lines that aren't under its union, and weeks before its
  earliest row. That pay uses none of its ceiling.
- A person's running total under a charge is rounded to the cent, and a week costs what it adds to
  that. The total starts again whenever the ceiling does.
- In the week, tax year or production that a ceiling lasts, nobody owes more under that charge than
  its highest percent of its highest ceiling, to half a cent.
- A tax year starts in the week that holds its first day, and is named by that day's year.
- Adding a row to a charge changes nothing that a person owes under it for an earlier week. A row
  that repeats the terms in force, from a later week, changes nobody's total.
- The departments' shares add up exactly to the production's total, and so do the people's charges.
- A person's charge for a week is shared by the departments that paid them that week, in proportion
  to the pay that the charge covers. A department's total is off by less than a cent for each share.
- No share is negative, and a department bears none of a person's charge unless it paid them
  something that the charge covers.

**The ceilings reached**
- Whenever a ceiling keeps some of a person's pay from being charged, that person and charge are
  among those found. Printing them is only tested.
- The weeks that are found are exactly those in which a person's pay to date goes from below that
  week's ceiling to at or above it, and those in which a lowered ceiling first stops them. In that
  case the week has pay that the charge covers, pay to date was already at or above its ceiling, and
  their last week with such pay, since the ceiling started, ended below the ceiling then in force.
- Joining weeks into runs, as in "A to B", drops and adds no week. A date's week starts on the Monday
  on or before it.

**The three tables**
- The report has all three, made from the lines and rates that were read, the `--flat` that was
  given, and the old function's answer for that same budget.
- Each department or person in the budget has one row, with its own wages, rentals and charges. The
  old function's answer changes none of those.
- Wages, Rentals, Charges and Estimate each add up to the Film total row, whose Charges is the
  production's total. No other row's name matches that one's. Which names match is only tested, and
  so is adding just as many stars as that takes, as in Film total*.
- A department's flat estimate is the percentage of its wages, rounded to the cent. An estimate by
  the old function is the sum of the amounts that came back for that department's or person's lines.
  Asking Python for those amounts is only tested.
- Result says overcharged when the estimate is above the charges, and undercharged when it's below,
  by the difference. Otherwise it says exact.
- Each of those amounts is written correctly in its cell, apart from where the commas go.

**The table by charge**
- With `--by-charge` the report has it, for the same tax years that were costed.
- It has a row for each charge, in the order that they were read, and an amount for each tax year in
  which a line has a week, earliest first. That's what everyone owes for that year's weeks.
- It adds up across and down, to the same total as the departments' charges. As above, no other row's
  name matches the total's, and each amount is written correctly in its cell.

**With `--whole`**
- Each table keeps its rows. Every column adds up to the Film total row, and the table by charge adds
  up across too.
- In the tables of departments and people, each amount is the whole unit just below or above the true
  one, and each total is the nearest. If a column's nearest amounts add up, those are what it shows.
  The estimates never affect how the charges are rounded.
- The table by charge also stays within a unit of the true amounts, but that's checked on every run,
  and not proved.
- Each amount is written correctly with no point, apart from where the commas go.
- Each Result agrees with the two rounded amounts beside it. It may not agree with the true ones: a
  row that's overcharged by 0.04 can read "undercharged by 1".

## What's only tested or checked
- **Reading the files.** Generated budgets are written out as CSV, with rows split, shuffled, started
  in midweek and with names typed in other ways, and have to cost the same. Their rates have dated
  rows in any order. Empty rows and columns with blank headings, put anywhere, have to change
  nothing. Examples test `--year-starts` and what's refused, including rows of a charge that clash
  and pay that's too large to add up. That the calculation can't overflow or crash on what's
  accepted is tested on generated budgets, with their pay raised to that limit.
- **The four slips that are refused.** Generated files have misspelled union headings, ditto marks
  and quoted cells in an extra column, and amounts with extra digits. Each has to be refused, or
  else read with the same unions, every line under its own person, and each amount as it was written.
  Each punctuation mark, symbol and accent has to be refused as a person, department, charge or
  union, and a letter or digit of each script has to be accepted.
- **Which names are one person.** The proofs take that as given. Tests try each cased letter,
  invisible character, space and dash in a name. A script retypes a person, department, charge and
  union with each style of apostrophe that's listed above, and the report has to stay the same.
  NOTES.md has the rule.
- **Which department gets an odd cent** is tested against a plain model on generated budgets. So
  it's only tested that a later or repeated row moves no odd cent between departments.
- **Rounding the table by charge.** Every run with `--whole` checks that each of its amounts is the
  unit just below or above the true one, and that its total is the nearest, as the departments' is.
  Tests check that such a rounding is always found, that it's the nearest amounts whenever those add
  up, and, by trying every way on small tables, that no other is off by less. In the other tables,
  it's only tested that the largest remainders are the ones that go up.
- **The rest of the report:** the order of rows, which table goes under which title, the years in
  the headings, and the printing of the list of ceilings, with a row for each amount. Tests read
  these back from the printed text, on generated budgets. Examples test the other headings, the
  commas, the list of unused charges, and the exit codes.
- **Size.** A script checks every person's charges and the table by charge in a 50,000-line budget,
  which takes about a second, and then its tables in whole units. The time for one person grows with
  the weeks that they work, times their lines and the rows of the rates.
- **The Python function.** Nothing is proved about it, or about which rows it's given. It's tested to
  agree with the new calculation for someone who has just one line, in which no rate changes and no
  yearly ceiling restarts. Every run checks that it gives one amount for each line, between zero and
  what rates of 100% would give.
