# Notes

## Open questions about the spec
- **Which department pays when someone reaches a ceiling?** The spec doesn't say. Earlier weeks use up a ceiling first, so a department that hires someone late may pay nothing on them. Departments that pay someone in the same week share that week's charge in proportion to what each paid.
- **What are the departments compared with?** The spec names both a flat percentage and the accountant's function, so the report compares with each.
- **Does the flat percentage apply to rentals?** It's taken on wages alone.
- **Who owes a union's charge?** The spec doesn't say how membership is given. A rate may name a union, and then applies only to lines that name it too.
- **Does a ceiling start again in a new tax year?** No. The spec has only weekly and whole-production ceilings.

## Rules that must always hold
1. Splitting a wage line in two never changes the total charges for that person.
2. No charge is applied to wages above its ceiling, however many jobs and departments a person has.
3. The departments' shares add up exactly to the production's total.
4. Pay under a ceiling is always charged, and a rental is never charged where the rates exclude it.
5. The week shown for a ceiling is the week in which the person's pay reaches it.
6. The older function's figures are only for comparison, and never change a charge.
