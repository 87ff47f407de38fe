site,via
Zaria,
Soba,Zaria
Maigana,Soba
Turawa,Maigana
Giwa,Zaria
Shika,Giwa
Kudan,
