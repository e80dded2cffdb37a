stake,time,exposed_cm,extended_to_cm,note
S1,09:00,100,,
S2,09:40,160,,
