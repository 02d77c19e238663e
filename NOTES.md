# Notes

## Open questions about the spec
None.

## Rules that must always hold
1. Splitting a wage line in two never changes the total charges for that person.
2. No charge is applied to wages above its ceiling, however many jobs and departments a person has.
3. The departments' shares add up exactly to the production's total.
4. Pay under a ceiling is always charged, and a rental is never charged where the rates exclude it.
5. The week shown for a ceiling is the week in which the person's pay reaches it, or is first stopped by a lowered one.
6. The older function's figures are only for comparison, and never change a charge.
7. No share is negative, and a department bears a person's charge only for pay of its own that the charge covers.
8. The printed rows of each table add up to its printed total.
9. A misspelled union heading never changes who is charged.
10. In a report, every line of the budget file that has pay on it is counted, for its own person.
11. No weekly pay or ceiling with three or more digits after the point is ever costed.
12. A row of the rates never changes what's owed for the weeks before it starts.
13. Repeating the terms already in force, from a later date, changes nobody's charges.
14. The table by charge adds up, across and down, to the departments' total charges.
15. Without --whole, every amount is shown to the cent, just as it was worked out.
16. With --whole, each Result agrees with the two amounts that are printed beside it.
17. No pay is ever costed under a name that has no letter or digit.
18. Retyping an apostrophe or quotation mark, in any of the styles that README.md lists, never changes a charge.
19. Whenever a ceiling keeps some of a person's pay from being charged, the list of ceilings reached has that person and charge.

## Other rules
- Earlier weeks use up a ceiling first, so a department that hires someone late may pay nothing on them. Departments that pay someone in the same week share that week's charge in proportion to what each paid.
- Departments are compared with both the flat percentage and the accountant's function.
- The flat percentage is taken on wages alone, and not on rentals.
- Union membership goes by line. A rate that names a union applies only to lines that name it too.
- A row of the rates is in force from the week that holds its from date, or from the beginning if that's blank, until the charge's next row starts. Before its earliest row a charge isn't owed, and that pay uses none of its ceiling.
- A later row can't lift a charge's ceiling, or give it its first. Weeks that have none are given a very large one.
- A charge takes its spelling and its place from its first row in the file.
- A yearly ceiling restarts in the week that holds 1 January, or the day given by --year-starts. A tax year is named by that day's calendar year. A production ceiling never restarts, and a new row restarts no ceiling.
- A week's pay is charged at that week's percent, so far as pay to date stays within that week's ceiling. Pay to date includes pay that was above an earlier ceiling, so raising a ceiling charges no earlier pay, and lowering one refunds none.
- The old function gets each line with the rows in force in its first week, and takes a yearly ceiling for a production one.
- A start or from date is taken as written, whatever its year. One before 0000-01-03, the calendar's first Monday, is refused.
- People are matched by name, with no crew numbers. Zoé and Zoe, Li Na and Lina, or a Latin and a Cyrillic A make two people.
- A charge with a weekly ceiling is rounded for each person and week. For any other, a person's exact charge to date is rounded, across all of its rows, and a week costs what it adds to that. A yearly ceiling starts this afresh each year. Half a cent rounds up.
- When departments share a week's charge, odd cents go to the largest remainders, and in a tie to the first department by name. The order of the budget's lines changes no amount.
- The flat estimate is rounded for each department, and the production's is the sum of those.
- Pay that exactly equals a ceiling has reached it. A week is shown by its Monday.
- A yearly or production ceiling is reached in a week when pay to date goes from below that week's ceiling to at or above it. Counting only weeks with pay above zero that the charge covers, it's also reached in one that begins at or above its ceiling, if the person's previous one, in the same tax year for a yearly ceiling, ended below the ceiling then in force.
- The list of ceilings has a row for each person, charge and amount of ceiling, and a charge's rows go by first week.
- The table by charge has a column for each tax year in which any line has a week, even if nothing is owed in it. What a week costs goes to that week's year.
- A rental that a charge excludes uses up none of that charge's ceiling.
- Names are the same if they differ only in case, in characters that can't be seen, in the style of a dash, apostrophe or quotation mark, or in spacing that doesn't join two words. Turkish's dotted and dotless i count as one letter. A person or a department is shown as it was first spelled. Two people with one name need to be told apart in the budget.
- In a name, whatever Unicode classes as a letter or a number counts as a letter or digit, so Ⅱ, ½ and 々 are names. Invisible letters don't count, and nor do the apostrophes that it classes as letters (U+02BB, U+02BC, U+02EE, U+07F4 and U+07F5).
- Headings are matched as names are. Empty rows are ignored, even with a line break in a cell. A union that only looks blank, such as a no-break space, is no union. A union's name in an ignored column is ignored.
- A line break in a cell is a line feed or a carriage return. Other characters, such as Unicode's line separator, can't end a row, and are accepted.
- These are refused: negative pay, a fraction of a cent, a ceiling of 0, two rows of a charge that differ in per, rentals or union, start in the same week or are both undated, two columns with one heading that isn't blank (even ones that aren't used), a row with more or fewer cells than the headings, a line whose union has no charge, and a budget whose pay, times the number of charges, is over about 92 quadrillion.
- Each table's last row is its total, named Film total, with a * added for as long as that matches another row's name, as names are matched.
- With --whole, charges are still worked out to the cent, and only the tables' amounts are rounded: to the nearest unit, with a half going up. Titles and both lists are unchanged, and a ceiling keeps its cents.
- Where those nearest amounts wouldn't add up, some are rounded the other way, so each is still less than a unit from the true one. Two departments of 10.40 read 11 and 10, since rules 8 and 14 have no exception. The Film total row of departments or people, and the last cell of the table by charge, are always the nearest.
- In a column of departments or people, the largest remainders are the ones that go up, and in a tie the first by name. The table by charge takes the rounding that's off by the least in all, counting its totals.
- The report ends by listing any charge that covers no line while it's in force.
