id,name,utme,choices,English,Mathematics,Biology,Chemistry,Physics,Agriculture,Economics,Government,Literature
1001,Adaeze Okafor,301,MED CSC,B2,A1,A1,B2,B3,,C4,,
1002,Musa Bello,288,MED CSC,B3,B2,B2,B3,B2,C4,,,
1003,Folake Adeyemi,265,CSC AGR,C4,A1,C5,C4,B2,,B3,,
1004,Emeka Nwosu,240,CSC,C5,B3,C6,C5,C4,B3,C6,,
1005,Hauwa Garba,254,LAW ECO,A1,C6,C6,,,,B3,B2,B2
1006,Tamuno Briggs,231,LAW ECO,B3,C5,C4,,,,B2,B3,C4
1007,Ekaette Udo,205,AGR,C6,D7,E8,C5,F9,B2,C6,,
