03/04/2019 06:00 4.1
03/05/2019 06:00 3.8
