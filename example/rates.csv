charge,percent,ceiling,per,rentals,union
Pension,8.5,3000,week,excluded,
Social insurance,6.2,60000,production,excluded,
Unemployment,4,7000,production,excluded,
Accident insurance,3.1,,,included,
Guild health plan,5,50000,production,excluded,Camera Guild
