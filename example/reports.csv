municipio,cp,fecha,casos
Juárez,,2021-03-05,4
Tuxtla,29000,2021-03-05,2
"Tonila, Chis.",,2021-03-05,1
San Quintín,,14/02/2019,3
Cancun,,2021-03-05,8
COAHUILA,,,
Hidalgo,,2021-03-05,1
Matamoroz,,2021-03-05,5
JALISCO,,,
Tomatlan,,2021-03-05,2
Tonaya,,2021-03-05,1
Tonela,,2021-03-05,1
Sapopan,,2021-03-05,9
Tepic,,2021-03-05,6
