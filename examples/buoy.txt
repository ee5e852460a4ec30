12.07.2019 18:00;-41
13.07.2019 18:00;-48
01.01.2000 00:00;-40
02.01.2000 00:00;-38
