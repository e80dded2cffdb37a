stake,zone,also,density
S1,tongue,S01;S 1,870
S2,tongue,,
