# fringes

On top of wages, a film pays pension, insurance and union charges, and many of them stop at a
ceiling. This command works out what's really owed, by following each person across their jobs, weeks
and departments. It shows which departments the budget overcharged or undercharged, and the week in
which each person reaches each ceiling.

## Running it
Building needs Stet, Python 3.11 or later and a C compiler. Give the command a budget, the rates, and
the flat percentage of wages that the budget allowed for charges:

    stet build
    tmp/main example/budget.csv example/rates.csv --flat 20

That prints [example/report.txt](example/report.txt), which begins:

    Departments, against the flat 20% of wages
    Department       Wages    Rentals    Charges   Estimate  Result
    Art           9,500.00       0.00   1,971.00   1,900.00  undercharged by 71.00
    Camera       82,800.00   9,600.00  12,916.50  16,560.00  overcharged by 3,643.50

Charges is what's really owed, and Estimate is what the flat percentage gave. Two more tables compare
the departments and the people with the accountant's [older Python function](accountant/fringes.py),
which restarts every ceiling on every budget line. The report then lists the ceilings reached.

Earlier weeks use up a ceiling first, so a department that hires someone late may pay nothing on them.
Departments that pay someone in one week share that week's charge in proportion to what each paid.

## The two files
Both are CSV in UTF-8, with a row of headings. Write amounts as 2500 or 2500.50, with no commas.

| Budget column | What it holds |
|-|-|
| person, department, job | Who is paid, by which department, and for what. The job may be blank. |
| kind | `wages`, or `rental` for equipment |
| start | Any date in the line's first week, such as 2027-03-01. Weeks run from Monday to Sunday. |
| weeks, weekly_pay | How many whole weeks the line runs, and the pay for each |
| union | The line's union, or blank. The column is optional unless a charge names a union. |

| Rates column | What it holds |
|-|-|
| charge, percent | The charge's name, and its rate from 0 to 100, with up to four decimal places |
| ceiling, per | The most of one person's pay that's charged, per `week`, `year` or `production`. Leave both blank for no ceiling. |
| rentals | `included` or `excluded` |
| union (optional) | If one is given, only that union's lines are charged. |
| from (optional) | Any date in the first week that the row is in force, or blank for from the beginning |
| notes (optional) | Anything, since it's ignored |

If a charge's percent or ceiling changes, give it another row with a from date. The rows may be in any
order, and each is in force until the next starts. A new row doesn't restart a ceiling.

## Other options
- **`--by-charge`** adds a table of what's owed under each charge in each tax year. This film runs
  from November to February, and prints [example/winter/report.txt](example/winter/report.txt):

      tmp/main example/winter/budget.csv example/winter/rates.csv --flat 12 --by-charge

- **`--year-starts 04-06`** starts each tax year on that day, in place of 1 January. Any day but 02-29
  will do. The whole week that holds the day is in the new year, which is named by that day's year.
- **`--whole`** shows the tables in whole dollars or pounds. Some amounts are rounded away from the
  nearest unit so that the tables still add up: two departments of 10.40 read 11 and 10, over 21. So
  an amount can differ by 1 between tables, and a small Result can change sides.

## What's proved
These hold for any budget and rates, whenever the calculation gives an answer. The proofs start after
the files are read and their names matched, and stop before the tables' cells are lined up and given
headings. [src/rules.stet](src/rules.stet) has the definitions.

- **Splitting a line** in two, by amount or by weeks, never changes anyone's total, even if a part
  moves to another job or department.
- **No pay above a ceiling is charged.** Each week's pay is charged at that week's percent, so far as
  the person's pay to date stays within that week's ceiling. Excluded rentals, other unions' lines and
  weeks before a charge's earliest row aren't charged, and use none of its ceiling.
- **The departments' shares add up** exactly to the production's total, and so do the people's
  charges. A person's charge for a week is shared in proportion to the pay that it covers, so a
  department's total is off by less than a cent for each share. No share is negative.
- **A new row of the rates** changes nothing that a person owes for an earlier week. One that repeats
  the terms in force changes nobody's total.
- **Whoever a ceiling stops is found,** with just the weeks in which their pay reaches it or a lowered
  ceiling first stops them.
- **The tables** have a row for each department, person or charge, with its own amounts, and add up
  to their totals. The table by charge puts each week in the right tax year, and adds up across too.
  Each Result agrees with the amounts beside it, and each amount is written correctly, apart from its
  commas. The old function's answer changes no charge.
- **With `--whole`,** the tables still add up. In those of departments and people, each amount is
  less than a unit from the true one, and each total is the nearest.

## What's only tested
- **Reading the files** is tested on generated files, with their rows shuffled, split and mistyped.
  So is refusing a mistake, and costing the largest pay that's accepted without an overflow.
- **Which names are one person** is tested with each cased letter, invisible character, space, dash
  and listed apostrophe.
- **Which row gets an odd cent,** or goes up a unit, is tested on generated amounts.
- **The table by charge in whole units** is checked on every run to be within a unit of the true
  amounts. That such a rounding is always found, and is the closest, is tested.
- **The rest of the report** is read back by tests: the order of rows, the titles and headings, the
  commas, and both lists as they're printed. Examples test the exit codes.
- **The Python function** is tested to agree with the new calculation for someone with just one line,
  in which no rate changes and no yearly ceiling restarts. Nothing is proved about it, or about which
  rates it's given. Every run checks that it gives a possible amount for each line.
- **Size** is tested on a budget of 50,000 lines, which takes a second or two.

## Fine print
[NOTES.md](NOTES.md) has the remaining rules, such as those for rounding.

**Running.** The command exits with 1 for a mistake in a file, 2 for a wrong option or a file that
can't be read, 3 if the report couldn't be written, and 4 if the Python function failed. If Python's
process is killed, the exit code is 101, with no report. Python runs in a sandbox, from the folder
main.foreign, which has to stay beside the program. An edit to accountant/fringes.py needs a new
`stet build`.

**These are refused,** since each could be a slip that changes the charges:
- The rates have a heading that isn't in the table above. The budget's other columns are ignored, and
  so are columns with blank headings in either file.
- A cell has a line break in it, as happens between two ditto marks (").
- A weekly pay or a ceiling has more than two digits after the point, as 7.000 does.
- A person, department, charge or union is only marks, such as `-` or `?`, with no letter or digit.
- A word under kind, per or rentals isn't in lower case.
- Two rows of a charge differ in per, rentals or union, start in the same week or are both undated.
  So a later row can't lift a ceiling, or give a charge its first. For the weeks that have none, write
  a very large one, such as 999999999.

**These aren't noticed,** so check for them yourself:
- A misspelled name makes a second person, with their own ceilings. Lines with one name, even ditto
  or TBD, share one set of ceilings, so write TBD 1 and TBD 2 for two hires.
- A misspelled charge on a later row is a second charge, and both are owed.
- A mistyped year is taken as written. A later row that's dated after the film isn't listed as unused.
- The word none in both files' union columns is a union.
- A union or a from date in an ignored column is ignored.
- A percent of 0.085 is 0.085%, and pay at 0% uses up a ceiling.
- An unquoted 2,500 is read as 2.00 if the row leaves off a last, ignored column.
- A file that's cut inside its last amount is costed.

**Apostrophes.** These marks match the plain apostrophe in a name, and any other makes a different
name:
- each punctuation mark or symbol whose Unicode name has APOSTROPHE or QUOTATION MARK in it, and
  whatever else Unicode classes as an opening or closing quote
- the primes ′ and ″ (U+2032, U+2033), and Hebrew's geresh and gershayim (U+05F3, U+05F4)
- the grave and acute accents, typed alone, and the letters ʻ and ʼ (U+02BB, U+02BC)
