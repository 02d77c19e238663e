# Reviews

## 2027-01-09, at 2ad04e6
I found one small bug, which refuses a good file. I found no mistake in the arithmetic.

### What I tried
- 2,000 generated pairs of files, against a separate model, with and without `--whole`. They had
  dated rates, unions, rentals, ties, each kind of ceiling and five starts of the tax year. Every
  charge, estimate, Result and week reached agreed.
- 300 tables by charge in whole units. All stayed within a unit, and for the 270 small ones, trying
  every way found no better rounding.
- Odd numbers, dates, names, headings, encodings and line endings, empty files, and the largest pay.
- Files that were cut short, doubled, swapped, linked, piped or replaced during a run, the report as
  input, a full disk, and a Python function that fails.
- Size: a million lines took 20 s, 50,000 lines for one person 3 s, and 200 charges of 12 rows each
  on 20,000 lines 6 s.

### Bug: two blank headings are refused if each is a space
With any rates that name no union, this budget, whose first line ends in a comma and a space:

    person, department, job, kind, start, weeks, weekly_pay, , 
    Ann, Art, j, wages, 2027-03-01, 1, 1000, , 

- **Right answer:** a report, with wages of 1,000.00 for Ann. README.md says that a column with a
  blank heading is ignored in either file. Two empty headings are, and so are one space and two.
- **What it did:** it exited with 1, saying `line 1: two columns have the same name`. The same goes
  for the rates, and for two headings that are each a no-break space.

### For the owner to decide
Each of these exits with 0 and gives no warning. Unless it says otherwise, the only charge is 10%, up
to 1,000 for the production.

1. **A ditto mark as the person, saved by a spreadsheet, is taken for a name.** Four one-week lines of
   1,000 for Ann, `"`, Bo and `"` cost 300.00, where 200.00 is owed. Both dittos go to one person
   named `"`, who has a row. A spreadsheet writes the cell as `""""`, which is valid CSV, and a curly ”
   does the same. Rule 10 of NOTES.md counts each line for its own person. Should it be refused?
2. **A misspelled charge on a later row is a second charge, and both are owed.** With no ceilings,
   Pension at 8% and then Pensions at 9% from the third week cost 500.00 on four weeks of 1,000, where
   340.00 was meant. Neither row is listed as unused, and only `--by-charge` shows both names.
3. **A mistyped year on a later row hides a rise.** With 8%, and 9% from 2207-04-05, every week is
   charged at 8%. README.md warns of this, but the list of unused charges doesn't show an unused row.
4. **The report can say "Nobody reaches a ceiling" while one is stopping charges.** Ten weeks of 1,000
   under a ceiling of 50,000, lowered to 3,000 from the sixth week, cost 500.00, and it says just
   that. It follows NOTES.md. README.md's very large ceiling, followed by a real one, does it too.
5. **`--whole` can reverse a Result.** Take 10% with no ceiling and rentals included, `--flat 10.04`,
   wages of 104 in Art, and wages of 100 and a rental of 3 in Camera. Art is "overcharged by 0.04", and
   with `--whole` "undercharged by 1". This bears on the open question in NOTES.md, and the case that it
   asks about is the usual one. Of 100 generated budgets for about 100 crew, all had an amount that
   wasn't the nearest unit, and 61 had a row that's exact to the cent but didn't read exact.
6. **Placeholders share one ceiling.** Two hires of 1,000 who are both called TBD cost 100.00, and not
   200.00. NOTES.md says to tell them apart, but README.md warns only of the opposite slip.
7. **A file that's cut inside its last amount is costed.** If weekly_pay is the last column, 1000 cut
   to 10 is read as 10.00. Only requiring a final line break would catch it.
8. **An edit to accountant/fringes.py has no effect until the next `stet build`,** though README.md
   says that the program runs that file.

A misspelled person, a start in the year 0027 and a union in an ignored column all change the charges
just as README.md warns. The owner has settled those.
