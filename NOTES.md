# Notes

## Open questions about the spec
None.

## Rules that must always hold
1. Splitting a wage line in two never changes the total charges for that person.
2. No charge is applied to wages above its ceiling, however many jobs and departments a person has. Pay under a ceiling is always charged, and a rental is never charged where the rates exclude it.
3. Everything adds up exactly, with or without --whole: the departments' shares to the production's total, each table's printed rows to its printed total, and the table by charge, across and down, to the departments' total charges.
4. No share is negative, and a department bears a person's charge only for pay of its own that the charge covers.
5. Whenever a ceiling keeps some of a person's pay from being charged, the list of ceilings reached has that person and charge. The week shown is the one in which their pay reaches it, or is first stopped by a lowered one.
6. A row of the rates never changes what's owed for the weeks before it starts, and one that repeats the terms already in force changes nobody's charges.
7. The older function's figures are only for comparison, and never change a charge.
8. Without --whole, every amount is shown to the cent, just as it was worked out. With it, each Result agrees with the two amounts that are printed beside it.
9. In a report, every line of the budget file that has pay on it is counted, for its own person.
10. Nothing is ever costed under a name that has no letter or digit, or from a weekly pay or ceiling with three or more digits after the point.
11. A misspelled union heading never changes who is charged.
12. Retyping an apostrophe or quotation mark, in any of the styles that README.md lists, never changes a charge.

## Other rules

### Charges
- Pay to date includes pay that was above an earlier ceiling, so raising a ceiling charges no earlier pay, and lowering one refunds none. A production ceiling never restarts.
- A person's exact charge to date is rounded to the cent, across all of the charge's rows, and a week costs what it adds to that. This starts afresh whenever a weekly or yearly ceiling does, however large it is. Half a cent rounds up.
- When departments share a week's charge, odd cents go to the largest remainders, and in a tie to the first department by name. The order of the budget's lines changes no amount.
- A ceiling is reached in a week when pay to date goes from below that week's ceiling to at or above it. Counting only weeks with pay above zero that the charge covers, it's also reached in one that begins at or above its ceiling, if the person's previous one, since the ceiling last restarted, ended below the ceiling then in force.

### Estimates
- The flat percentage isn't taken on rentals. It's rounded to the cent for each department, and the film's estimate is the sum of those.
- The old function gets each line with the rows in force in its first week, and takes a yearly ceiling for a production one.

### The report
- Each table's last row is its total, named Film total, with a * added for as long as that matches another row's name.
- The table by charge has a column for each tax year in which any line has a week, earliest first, even if nothing is owed in it.
- The list of ceilings has a row for each person, charge and amount of ceiling, and a charge's rows go by first week. A week is shown by its Monday.
- The report ends by listing any charge that covers no line while it's in force.
- With --whole, charges are still worked out to the cent, and only the tables' amounts are rounded. Titles and both lists keep their decimals. Each amount goes to the nearest unit, with a half going up, if the table then adds up.
- If it doesn't, the largest remainders in a column of departments or people are the ones that go up, and in a tie the first by name. The table by charge takes the rounding that's off by the least in all, counting its totals, and its last cell is always the nearest.

### Names
- Names are the same if they differ only in case, in characters that can't be seen, in the style of a dash, apostrophe or quotation mark, or in spacing that doesn't join two words. Turkish's dotted and dotless i count as one letter. Zoé and Zoe, Li Na and Lina, or a Latin and a Cyrillic A are different. Headings are matched in the same way.
- A person, department or charge is shown as it was first spelled, and a charge takes its place from its first row.
- Whatever Unicode classes as a letter or a number counts as a letter or digit, so Ⅱ, ½ and 々 are names. Invisible letters don't count, and nor do the apostrophes that it classes as letters (U+02BB, U+02BC, U+02EE, U+07F4 and U+07F5). A job or a note needs no letter or digit.

### The files
- Empty rows are ignored, even with a line break in a cell. A heading or a union that only looks blank, such as a no-break space, is blank.
- A line break is a line feed or a carriage return, and is refused in a heading or a note too. Other characters, such as Unicode's line separator, can't end a row, and are accepted.
- These are refused, besides what README.md lists: negative pay, a fraction of a cent, a ceiling of 0, a date before 0000-01-03 (the calendar's first Monday), two columns with one heading that isn't blank (even ones that aren't used), a row with more or fewer cells than the headings, a line whose union has no charge, and a budget whose pay, times the number of charges, is over about 92 quadrillion.
