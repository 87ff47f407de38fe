time,site,event
2026-12-01 10:00,Soba,mains_off
2026-12-01 10:00,Maigana,mains_off
2026-12-01 10:00,Turawa,mains_off
2026-12-01 12:00,Soba,shutdown
2026-12-01 12:00,Maigana,shutdown
2026-12-01 14:00,Zaria,mains_off
2026-12-01 14:00,Shika,mains_off
2026-12-01 14:20,Zaria,generator_on
2026-12-01 15:30,Shika,shutdown
2026-12-01 16:00,Soba,mains_on
2026-12-01 16:00,Maigana,mains_on
2026-12-01 16:00,Turawa,mains_on
2026-12-01 17:00,Zaria,generator_off
2026-12-01 17:00,Zaria,mains_on
2026-12-01 17:00,Soba,mains_off
2026-12-01 17:00,Maigana,mains_off
2026-12-01 17:00,Turawa,mains_off
2026-12-01 17:00,Shika,mains_on
2026-12-01 19:00,Soba,shutdown
2026-12-01 19:00,Maigana,shutdown
2026-12-01 19:00,Giwa,mains_off
2026-12-01 19:00,Kudan,mains_off
2026-12-01 20:00,Soba,mains_on
2026-12-01 20:00,Maigana,mains_on
2026-12-01 20:00,Turawa,mains_on
2026-12-01 22:30,Giwa,shutdown
2026-12-02 00:00,Giwa,mains_on
2026-12-02 00:00,Kudan,mains_on
2026-12-03 10:00,Soba,mains_off
2026-12-03 10:00,Maigana,mains_off
2026-12-03 10:00,Turawa,mains_off
2026-12-03 12:00,Zaria,mains_off
2026-12-03 12:00,Soba,shutdown
2026-12-03 12:00,Maigana,shutdown
2026-12-03 12:00,Shika,mains_off
2026-12-03 12:20,Zaria,generator_on
2026-12-03 13:30,Shika,shutdown
2026-12-03 14:30,Zaria,generator_off
2026-12-03 14:30,Zaria,mains_on
2026-12-03 14:30,Shika,mains_on
2026-12-03 17:00,Soba,mains_on
2026-12-03 17:00,Maigana,mains_on
2026-12-03 17:00,Turawa,mains_on
2026-12-03 19:00,Giwa,mains_off
2026-12-03 19:00,Kudan,mains_off
2026-12-03 22:30,Giwa,shutdown
2026-12-03 23:18,Kudan,shutdown
2026-12-04 01:00,Giwa,mains_on
2026-12-04 01:00,Kudan,mains_on
2026-12-05 14:00,Zaria,mains_off
2026-12-05 14:00,Shika,mains_off
2026-12-05 14:20,Zaria,generator_on
2026-12-05 15:30,Shika,shutdown
2026-12-05 17:00,Zaria,generator_off
2026-12-05 17:00,Zaria,mains_on
2026-12-05 17:00,Shika,mains_on
2026-12-06 10:00,Soba,mains_off
2026-12-06 10:00,Maigana,mains_off
2026-12-06 10:00,Turawa,mains_off
2026-12-06 12:00,Soba,shutdown
2026-12-06 12:00,Maigana,shutdown
2026-12-06 15:00,Soba,mains_on
2026-12-06 15:00,Maigana,mains_on
2026-12-06 15:00,Turawa,mains_on
2026-12-06 20:00,Giwa,mains_off
2026-12-06 20:00,Kudan,mains_off
2026-12-06 23:30,Giwa,shutdown
2026-12-07 00:00,Giwa,mains_on
2026-12-07 00:00,Kudan,mains_on
