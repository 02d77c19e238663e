person,department,job,kind,start,weeks,weekly_pay,union
Mara Quill,Camera,Cinematographer (prep),wages,2027-03-01,4,5000,Camera Guild
Mara Quill,Camera,Cinematographer (shoot),wages,2027-03-29,8,7500,Camera Guild
Mara Quill,Camera,Lens package,rental,2027-03-29,8,1200,
Mara Quill,Post,Color supervisor,wages,2027-07-05,2,5000,
Teo Brandt,Lighting,Gaffer,wages,2027-03-22,9,2600,
Teo Brandt,Lighting,Tool kit,rental,2027-03-22,9,250,
Teo Brandt,Camera,Second unit operator,wages,2027-04-19,2,1400,Camera Guild
Ines Okoro,Art,Painter,wages,2027-03-01,5,1150,
Ines Okoro,Art,Set dresser,wages,2027-04-05,3,1250,
Wren Adler,Office,Runner,wages,2027-03-29,8,800,
