Departments, against the flat 12% of wages
Department      Wages    Rentals   Charges  Estimate  Result
Art          9,200.00       0.00  1,062.00  1,104.00  overcharged by 42.00
Camera      60,000.00  14,400.00  4,073.00  7,200.00  overcharged by 3,127.00
Props        8,750.00       0.00  1,092.50  1,050.00  undercharged by 42.50
Film total  77,950.00  14,400.00  6,227.50  9,354.00  overcharged by 3,126.50

Departments, against the old function
Department      Wages    Rentals   Charges  Estimate  Result
Art          9,200.00       0.00  1,062.00  1,062.00  exact
Camera      60,000.00  14,400.00  4,073.00  3,340.00  undercharged by 733.00
Props        8,750.00       0.00  1,092.50  1,067.50  undercharged by 25.00
Film total  77,950.00  14,400.00  6,227.50  5,469.50  undercharged by 758.00

People, against the old function
Person          Wages    Rentals   Charges  Estimate  Result
Ines Okoro  17,950.00       0.00  2,154.50  2,129.50  undercharged by 25.00
Mara Quill  60,000.00  14,400.00  4,073.00  3,340.00  undercharged by 733.00
Film total  77,950.00  14,400.00  6,227.50  5,469.50  undercharged by 758.00

Charges, by tax year
Charge             2026      2027     Total
Unemployment     560.00    560.00  1,120.00
Pension        2,312.00  2,677.50  4,989.50
Training levy      0.00    118.00    118.00
Film total     2,872.00  3,355.50  6,227.50

Ceilings reached
Person      Charge                Ceiling  Reached in the week of
Ines Okoro  Unemployment  7,000.00 a year  2026-12-14, 2027-02-01
Mara Quill  Unemployment  7,000.00 a year  2026-11-23, 2027-01-04
Mara Quill  Pension       3,000.00 a week  2026-11-16 to 2026-12-21
Mara Quill  Pension       3,500.00 a week  2026-12-28 to 2027-02-01
