municipio,casos
NACIONAL,1354
CHIAPAS,120
Tonalá,120
CHIHUAHUA,1234
Chihuahua,700
Juárez,534
