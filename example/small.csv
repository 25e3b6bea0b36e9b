municipio,estado,año
Torreon,,2021
Juárez,Chih.,2021
Sapopan,,2021
Tonalá,,2021
San Quintín,,2019
