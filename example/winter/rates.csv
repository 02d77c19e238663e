charge,percent,ceiling,per,rentals,from
Unemployment,4,7000,year,excluded,
Pension,8.5,3000,week,excluded,
Pension,9,3500,week,excluded,2027-01-01
Training levy,0.5,,,included,2027-01-18
