Departments, against the flat 20% of wages
Department       Wages    Rentals    Charges   Estimate  Result
Art           9,500.00       0.00   1,971.00   1,900.00  undercharged by 71.00
Camera       82,800.00   9,600.00  12,916.50  16,560.00  overcharged by 3,643.50
Lighting     23,400.00   2,250.00   4,404.45   4,680.00  overcharged by 275.55
Office        6,400.00       0.00   1,395.20   1,280.00  undercharged by 115.20
Post         10,000.00       0.00     820.00   2,000.00  overcharged by 1,180.00
Film total  132,100.00  11,850.00  21,507.15  26,420.00  overcharged by 4,912.85

Departments, against the old function
Department       Wages    Rentals    Charges   Estimate  Result
Art           9,500.00       0.00   1,971.00   2,071.00  overcharged by 100.00
Camera       82,800.00   9,600.00  12,916.50  15,608.00  overcharged by 2,691.50
Lighting     23,400.00   2,250.00   4,404.45   4,514.95  overcharged by 110.50
Office        6,400.00       0.00   1,395.20   1,395.20  exact
Post         10,000.00       0.00     820.00   1,720.00  overcharged by 900.00
Film total  132,100.00  11,850.00  21,507.15  25,309.15  overcharged by 3,802.00

People, against the old function
Person           Wages    Rentals    Charges   Estimate  Result
Ines Okoro    9,500.00       0.00   1,971.00   2,071.00  overcharged by 100.00
Mara Quill   90,000.00   9,600.00  13,157.60  16,577.60  overcharged by 3,420.00
Teo Brandt   26,200.00   2,250.00   4,983.35   5,265.35  overcharged by 282.00
Wren Adler    6,400.00       0.00   1,395.20   1,395.20  exact
Film total  132,100.00  11,850.00  21,507.15  25,309.15  overcharged by 3,802.00

Ceilings reached
Person      Charge                      Ceiling  Reached in the week of
Ines Okoro  Unemployment        7,000.00 in all  2027-04-05
Mara Quill  Pension             3,000.00 a week  2027-03-01 to 2027-05-17, 2027-07-05 to 2027-07-12
Mara Quill  Social insurance   60,000.00 in all  2027-05-03
Mara Quill  Unemployment        7,000.00 in all  2027-03-08
Mara Quill  Guild health plan  50,000.00 in all  2027-04-19
Teo Brandt  Pension             3,000.00 a week  2027-04-19 to 2027-04-26
Teo Brandt  Unemployment        7,000.00 in all  2027-04-05
