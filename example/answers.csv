town,state,rows,place_code,place_reason,place_shortlist,answer
Juarez,,1,,tie: 4 places fit equally well,05015 Juarez (Coahuila) | 07048 Juarez (Chiapas) | 08037 Juarez (Chihuahua) | 19031 Juarez (Nuevo Leon),08037
"Tonila, Chis.",Chiapas,1,07097,misspelled: Tonala (Chiapas); stated state,,none
Matamoroz,Coahuila,1,05017,misspelled: Matamoros (Coahuila); state heading,,05017
Tonela,Jalisco,1,14103,misspelled: Tonila (Jalisco); state heading; alphabetical order,,
Sapopan,Jalisco,1,14120,misspelled: Zapopan (Jalisco); state heading,,
Tepic,Jalisco,1,,no match: not in Jalisco; state heading,18017 Tepic (Nayarit),18017
