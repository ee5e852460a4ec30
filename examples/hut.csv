Date,Temp
11/04/2019 12:00,-21.0
12/04/2019 12:00,-22.4
13/04/2019 12:00,-23.5
