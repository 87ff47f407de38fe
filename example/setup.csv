time,site,event,value,bank
2026-12-01 00:00,Zaria,install,,B01
2026-12-01 00:00,Zaria,load,1800,
2026-12-01 00:00,Zaria,charger,4000,
2026-12-01 00:00,Zaria,mains_on,,
2026-12-01 00:00,Soba,install,,B02
2026-12-01 00:00,Soba,load,1200,
2026-12-01 00:00,Soba,charger,3000,
2026-12-01 00:00,Soba,mains_on,,
2026-12-01 00:00,Maigana,install,,B03
2026-12-01 00:00,Maigana,load,1000,
2026-12-01 00:00,Maigana,charger,3000,
2026-12-01 00:00,Maigana,mains_on,,
2026-12-01 00:00,Turawa,install,,B04
2026-12-01 00:00,Turawa,load,800,
2026-12-01 00:00,Turawa,charger,3000,
2026-12-01 00:00,Turawa,mains_on,,
2026-12-01 00:00,Giwa,install,,B05
2026-12-01 00:00,Giwa,load,1600,
2026-12-01 00:00,Giwa,charger,3000,
2026-12-01 00:00,Giwa,mains_on,,
2026-12-01 00:00,Shika,install,,B06
2026-12-01 00:00,Shika,load,600,
2026-12-01 00:00,Shika,charger,2000,
2026-12-01 00:00,Shika,mains_on,,
2026-12-01 00:00,Kudan,install,,B07
2026-12-01 00:00,Kudan,load,1000,
2026-12-01 00:00,Kudan,charger,200,
2026-12-01 00:00,Kudan,mains_on,,
2026-12-01 09:00,,test,1500,B08
