stake,time,exposed_cm,extended_to_cm,note
S1,14:00,244,,
S2,14:30,66.5,,
