# Reviews

## 2027-01-09, at 2ad04e6
I found one small bug, which refuses a good file. I found no mistake in the arithmetic.

### What I tried
- 2,000 generated pairs of files, against a separate model, with and without `--whole`. They had
  dated rates, unions, rentals, ties, each kind of ceiling and five starts of the tax year. Every
  charge, estimate, Result and week reached agreed.
- 300 tables by charge in whole units. All stayed within a unit, and for the 270 small ones, trying
  every way found no better rounding.
- Odd numbers, dates, names, headings, encodings and line endings, empty files, and the largest pay.
- Files that were cut short, doubled, swapped, linked, piped or replaced during a run, the report as
  input, a full disk, and a Python function that fails.
- Size: a million lines took 20 s, 50,000 lines for one person 3 s, and 200 charges of 12 rows each
  on 20,000 lines 6 s.

### Bug: two blank headings are refused if each is a space
With any rates that name no union, this budget, whose first line ends in a comma and a space:

    person, department, job, kind, start, weeks, weekly_pay, , 
    Ann, Art, j, wages, 2027-03-01, 1, 1000, , 

- **Right answer:** a report, with wages of 1,000.00 for Ann. README.md says that a column with a
  blank heading is ignored in either file. Two empty headings are, and so are one space and two.
- **What it did:** it exited with 1, saying `line 1: two columns have the same name`. The same goes
  for the rates, and for two headings that are each a no-break space.

### For the owner to decide
Each of these exits with 0 and gives no warning. Unless it says otherwise, the only charge is 10%, up
to 1,000 for the production.

1. **A ditto mark as the person, saved by a spreadsheet, is taken for a name.** Four one-week lines of
   1,000 for Ann, `"`, Bo and `"` cost 300.00, where 200.00 is owed. Both dittos go to one person
   named `"`, who has a row. A spreadsheet writes the cell as `""""`, which is valid CSV, and a curly ”
   does the same. Rule 10 of NOTES.md counts each line for its own person. Should it be refused?
2. **A misspelled charge on a later row is a second charge, and both are owed.** With no ceilings,
   Pension at 8% and then Pensions at 9% from the third week cost 500.00 on four weeks of 1,000, where
   340.00 was meant. Neither row is listed as unused, and only `--by-charge` shows both names.
3. **A mistyped year on a later row hides a rise.** With 8%, and 9% from 2207-04-05, every week is
   charged at 8%. README.md warns of this, but the list of unused charges doesn't show an unused row.
4. **The report can say "Nobody reaches a ceiling" while one is stopping charges.** Ten weeks of 1,000
   under a ceiling of 50,000, lowered to 3,000 from the sixth week, cost 500.00, and it says just
   that. It follows NOTES.md. README.md's very large ceiling, followed by a real one, does it too.
5. **`--whole` can reverse a Result.** Take 10% with no ceiling and rentals included, `--flat 10.04`,
   wages of 104 in Art, and wages of 100 and a rental of 3 in Camera. Art is "overcharged by 0.04", and
   with `--whole` "undercharged by 1". This bears on the open question in NOTES.md, and the case that it
   asks about is the usual one. Of 100 generated budgets for about 100 crew, all had an amount that
   wasn't the nearest unit, and 61 had a row that's exact to the cent but didn't read exact.
6. **Placeholders share one ceiling.** Two hires of 1,000 who are both called TBD cost 100.00, and not
   200.00. NOTES.md says to tell them apart, but README.md warns only of the opposite slip.
7. **A file that's cut inside its last amount is costed.** If weekly_pay is the last column, 1000 cut
   to 10 is read as 10.00. Only requiring a final line break would catch it.
8. **An edit to accountant/fringes.py has no effect until the next `stet build`,** though README.md
   says that the program runs that file.

A misspelled person, a start in the year 0027 and a union in an ignored column all change the charges
just as README.md warns. The owner has settled those.

## 2027-01-09, a second review, at 29b5472
I found three small bugs. Only the first changes an amount, and it needs a name that's typed in two
ways. I found no mistake in the arithmetic.

### What I tried
I looked where the review above didn't. The code hasn't changed since, so its findings still stand.
- 1,000 generated pairs of files, with `--by-charge`, and about half with `--whole`. Shuffling rows
  and columns, retyping names and moving dates within their weeks changed no figure. Splitting every
  line changed no department's charges, no amount in the table by charge and no week reached.
- Names in other scripts, every character that Unicode names an apostrophe or a quotation mark,
  terminal escapes, placeholders, and cells in the wrong column.
- Repeated and malformed options, a tax year that starts on 12-31, and the calendar's two ends.
- The call to Python: modules of the same name in the current folder, Python's own environment
  variables, a linked or moved program, closed streams, 30 runs at once, and killing either process.
- Odd shapes, none of which took over 5 s: weeks and pay swapped, a line of 400,000 weeks, 2,000
  charges, 20,000 departments, a million empty rows, 16,000 extra columns and a cell of 50 MB.

Unless a case says otherwise, the only charge is 10%, up to 1,000 for the production.

### Bug 1: some styles of apostrophe or quotation mark make a second person
The second name has the full-width apostrophe, U+FF07:

    person,department,job,kind,start,weeks,weekly_pay
    O'Neil,Art,j,wages,2027-03-01,1,1000
    O＇Neil,Art,j,wages,2027-03-08,1,1000

- **Right answer:** one person, who costs 100.00, as with O’Neil. NOTES.md says that names are the
  same if they differ only in the style of an apostrophe or quotation mark, and README.md says that
  the tests try each quotation mark.
- **What it did:** it showed two people and charged 200.00, with no warning. So pay above the ceiling
  was charged, against rule 2.
- **The same happens** with ＂ (U+FF02), ″ (U+2033, though ′ is matched), 〝 〞 (U+301D, U+301E),
  ❛ ❜ (U+275B, U+275C) and the Armenian apostrophe (U+055A). It also happens with Hebrew's geresh and
  gershayim (U+05F3, U+05F4), which are often typed as ' and ".
- **A charge's name is split too.** With no ceilings, `Workers' comp` at 8% and then `Workers＇ comp`
  at 9% from the third week cost 500.00 on four weeks of 1,000, where 340.00 is owed.

### Bug 2: the program panics if Python's process dies
Run a budget of 400,000 one-week lines, and send SIGKILL to the Python process while it's working, as
a machine that's short of memory would. The size only gives time to send it. It happened in all three
tries.

- **Right answer:** exit code 4, which README.md gives for a failure of the Python function.
- **What it did:** it exited with 101, a code that README.md doesn't list, and printed `stopped: Panic`
  and a stack trace. It printed no report, so no wrong figure is shown.

### Bug 3: a table can have two rows that both read Film total
Give Ann a week of 1,000 in a department named `Film total` followed by the invisible mark U+200E, and
Bo a week of 1,000 in Art.

- **Right answer:** the last row is `Film total*`. NOTES.md adds the * if another row has that name,
  and says that names are the same if they differ only in case or in characters that can't be seen.
- **What it did:** it printed two rows named `Film total`, byte for byte, with wages of 1,000.00 and
  2,000.00. A person's name does the same, and a department named `Film Total` brings no * either. The
  amounts are right.

### For the owner to decide
Each of these exits with 0 and gives no warning.

1. **`none` or `-` in the union column is taken for a union.** The budget refuses it, unless the rates
   use the same word. With Tax at 10% for `none` and Health at 5% for `Guild`, a Guild member's 1,000
   costs 50.00, where 150.00 was probably meant. No charge is listed as unused.
2. **A from date in an ignored column is ignored.** A 10% levy with no ceiling, whose 2027-04-05 is
   under notes or a blank heading, costs 1,000.00 on ten weeks of 1,000 from 2027-03-01, and not
   500.00. README.md warns of this only for unions.
3. **A percent that's written as a fraction is taken as written.** 0.085, for 8.5%, costs 0.85 on 1,000.
   `8.5%` is refused, and taking the percent format off that cell in a spreadsheet leaves 0.085. The
   report never shows a charge's percent.
4. **A comma in the pay can pass for the next cell.** If weekly_pay is followed by a last, ignored
   column, a hand-typed row that ends in `2,500` and leaves that column off is costed as 2.00 a week.
5. **Pay at 0% uses up a ceiling.** Take a production ceiling of 3,000 at 10%, with a row of 0% for the
   second and third of four weeks of 1,000. That costs 100.00, though only 1,000 has been charged when
   the fourth week starts. It follows NOTES.md, but 0% is the only way to pause a charge.
6. **A spreadsheet's ditto mark is a name in other columns too,** and not only as the person. As the
   department, it moves those lines to a department named `"`. As the charge on a later row, it makes
   a second charge, and both are owed.
