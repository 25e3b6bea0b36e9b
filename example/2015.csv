municipio,fecha,casos
San Quintín,,4
Ensenada,15-ene-15,9
Neza,42019,2
Puerto Morelos,s/f,1
