stake,time,exposed_cm,extended_to_cm,note
S1,09:30,212.5,,
S2,10:15,188,,
