code,name,state,founded,aliases,postal_codes
01001,Aguascalientes,Aguascalientes,,,
02001,Ensenada,Baja California,,,
02002,Mexicali,Baja California,,,
02004,Tijuana,Baja California,,,
02006,San Quintín,Baja California,2020-02-27,,
05012,Guerrero,Coahuila,,,
05013,Hidalgo,Coahuila,,,
05015,Juárez,Coahuila,,,
05017,Matamoros,Coahuila,,,
05018,Monclova,Coahuila,,,
05019,Morelos,Coahuila,,,
05030,Saltillo,Coahuila,,,
05035,Torreón,Coahuila,,,
07048,Juárez,Chiapas,,,
07065,Palenque,Chiapas,,,
07078,San Cristóbal de las Casas,Chiapas,,,
07089,Tapachula,Chiapas,,,
07097,Tonalá,Chiapas,,,
07101,Tuxtla Gutiérrez,Chiapas,,,29000-29099
07102,Tuxtla Chico,Chiapas,,,30870-30879
07121,Emiliano Zapata,Chiapas,2011,,
08019,Chihuahua,Chihuahua,,,
08021,Delicias,Chihuahua,1935,,
08027,Guachochi,Chihuahua,1963,,
08032,Hidalgo del Parral,Chihuahua,,Parral,
08037,Juárez,Chihuahua,,Ciudad Juárez,
08040,Madera,Chihuahua,,,
08052,Ojinaga,Chihuahua,,,
09014,Benito Juárez,CDMX,1970,,03000-03999
09007,Iztapalapa,CDMX,,,
12001,Acapulco de Juárez,Guerrero,,,
13001,Acatlán,Hidalgo,,,
13003,Actopan,Hidalgo,,,
13076,Tula de Allende,Hidalgo,,,
13077,Tulancingo de Bravo,Hidalgo,,,
14039,Guadalajara,Jalisco,,,44100-44990
14098,San Pedro Tlaquepaque,Jalisco,,,
14100,Tomatlán,Jalisco,,,
14101,Tonalá,Jalisco,,,45400-45429
14102,Tonaya,Jalisco,,,
14103,Tonila,Jalisco,,,
14108,Tuxpan,Jalisco,,,
14120,Zapopan,Jalisco,,,
15033,Ecatepec de Morelos,Estado de México,,,
15058,Nezahualcóyotl,Estado de México,1963-04-23,Neza|Ciudad Neza,
17008,Emiliano Zapata,Morelos,1932,,
18008,Xalisco,Nayarit,,,
18017,Tepic,Nayarit,,,
18018,Tuxpan,Nayarit,,,
19021,General Escobedo,Nuevo León,,,
19031,Juárez,Nuevo León,,,
19039,Monterrey,Nuevo León,,,
19048,Santa Catarina,Nuevo León,,,
20067,Oaxaca de Juárez,Oaxaca,,,
20364,Santa Catarina Juquila,Oaxaca,,,
20397,Heroica Ciudad de Tlaxiaco,Oaxaca,,,
23001,Cozumel,Quintana Roo,,,
23005,Benito Juárez,Quintana Roo,1975,Cancún,
23011,Puerto Morelos,Quintana Roo,2015,,
28022,Matamoros,Tamaulipas,,,
30189,Tuxpan,Veracruz,,,
