hut.csv: settled, 1 format fits
  2 timestamps
  fits %d/%m/%Y %H:%M (day, month, year): 12 Apr 2019 12:00:00 to 13 Apr 2019 12:00:00
  ruled out by line 2: 13/04/2019 12:00,-23.5
    %m/%d/%Y %H:%M: doesn't match
  ruled out by line 1: 12/04/2019 12:00,-22.4
    %d/%m/%Y: leaves " 12:00" unread
    %d/%m/%Y %H:%M:%S: doesn't match
    %d/%m/%Y %H.%M.%S: doesn't match
    %d/%m/%Y %I:%M %p: doesn't match
    %d/%m/%Y %I:%M:%S %p: doesn't match
    %d/%m/%Y %H:%M%z: doesn't match
    %d/%m/%Y %H:%M:%S%z: doesn't match
    %m/%d/%Y: leaves " 12:00" unread
    %m/%d/%Y %H:%M:%S: doesn't match
    %m/%d/%Y %H.%M.%S: doesn't match
    %m/%d/%Y %I:%M %p: doesn't match
    %m/%d/%Y %I:%M:%S %p: doesn't match
    %m/%d/%Y %H:%M%z: doesn't match
    %m/%d/%Y %H:%M:%S%z: doesn't match
    %Y/%m/%d: leaves "19 12:00" unread
    %Y/%m/%d %H:%M: doesn't match
    %Y/%m/%d %H:%M:%S: doesn't match
    %Y/%m/%d %H.%M.%S: doesn't match
    %Y/%m/%d %I:%M %p: doesn't match
    %Y/%m/%d %I:%M:%S %p: doesn't match
    %Y/%m/%d %H:%M%z: doesn't match
    %Y/%m/%d %H:%M:%S%z: doesn't match
    %d/%m/%y: leaves "19 12:00" unread
    %d/%m/%y %H:%M: doesn't match
    %d/%m/%y %H:%M:%S: doesn't match
    %d/%m/%y %H.%M.%S: doesn't match
    %d/%m/%y %I:%M %p: doesn't match
    %d/%m/%y %I:%M:%S %p: doesn't match
    %d/%m/%y %H:%M%z: doesn't match
    %d/%m/%y %H:%M:%S%z: doesn't match
    %m/%d/%y: leaves "19 12:00" unread
    %m/%d/%y %H:%M: doesn't match
    %m/%d/%y %H:%M:%S: doesn't match
    %m/%d/%y %H.%M.%S: doesn't match
    %m/%d/%y %I:%M %p: doesn't match
    %m/%d/%y %I:%M:%S %p: doesn't match
    %m/%d/%y %H:%M%z: doesn't match
    %m/%d/%y %H:%M:%S%z: doesn't match
    %y/%m/%d: leaves "19 12:00" unread
    %y/%m/%d %H:%M: doesn't match
    %y/%m/%d %H:%M:%S: doesn't match
    %y/%m/%d %H.%M.%S: doesn't match
    %y/%m/%d %I:%M %p: doesn't match
    %y/%m/%d %I:%M:%S %p: doesn't match
    %y/%m/%d %H:%M%z: doesn't match
    %y/%m/%d %H:%M:%S%z: doesn't match
    %d/%m: leaves "/2019 12:00" unread
    %d/%m %H:%M: doesn't match
    %d/%m %H:%M:%S: doesn't match
    %d/%m %H.%M.%S: doesn't match
    %d/%m %I:%M %p: doesn't match
    %d/%m %I:%M:%S %p: doesn't match
    %d/%m %H:%M%z: doesn't match
    %d/%m %H:%M:%S%z: doesn't match
    %m/%d: leaves "/2019 12:00" unread
    %m/%d %H:%M: doesn't match
    %m/%d %H:%M:%S: doesn't match
    %m/%d %H.%M.%S: doesn't match
    %m/%d %I:%M %p: doesn't match
    %m/%d %I:%M:%S %p: doesn't match
    %m/%d %H:%M%z: doesn't match
    %m/%d %H:%M:%S%z: doesn't match
    %d-%m-%Y: doesn't match
    %d-%m-%Y %H:%M: doesn't match
    %d-%m-%Y %H:%M:%S: doesn't match
    %d-%m-%Y %H.%M.%S: doesn't match
    %d-%m-%Y %I:%M %p: doesn't match
    %d-%m-%Y %I:%M:%S %p: doesn't match
    %d-%m-%Y %H:%M%z: doesn't match
    %d-%m-%Y %H:%M:%S%z: doesn't match
    %d-%m-%YT%H:%M: doesn't match
    %d-%m-%YT%H:%M:%S: doesn't match
    %d-%m-%YT%H:%M%z: doesn't match
    %d-%m-%YT%H:%M:%S%z: doesn't match
    %m-%d-%Y: doesn't match
    %m-%d-%Y %H:%M: doesn't match
    %m-%d-%Y %H:%M:%S: doesn't match
    %m-%d-%Y %H.%M.%S: doesn't match
    %m-%d-%Y %I:%M %p: doesn't match
    %m-%d-%Y %I:%M:%S %p: doesn't match
    %m-%d-%Y %H:%M%z: doesn't match
    %m-%d-%Y %H:%M:%S%z: doesn't match
    %m-%d-%YT%H:%M: doesn't match
    %m-%d-%YT%H:%M:%S: doesn't match
    %m-%d-%YT%H:%M%z: doesn't match
    %m-%d-%YT%H:%M:%S%z: doesn't match
    %Y-%m-%d: doesn't match
    %Y-%m-%d %H:%M: doesn't match
    %Y-%m-%d %H:%M:%S: doesn't match
    %Y-%m-%d %H.%M.%S: doesn't match
    %Y-%m-%d %I:%M %p: doesn't match
    %Y-%m-%d %I:%M:%S %p: doesn't match
    %Y-%m-%d %H:%M%z: doesn't match
    %Y-%m-%d %H:%M:%S%z: doesn't match
    %Y-%m-%dT%H:%M: doesn't match
    %Y-%m-%dT%H:%M:%S: doesn't match
    %Y-%m-%dT%H:%M%z: doesn't match
    %Y-%m-%dT%H:%M:%S%z: doesn't match
    %d-%m-%y: doesn't match
    %d-%m-%y %H:%M: doesn't match
    %d-%m-%y %H:%M:%S: doesn't match
    %d-%m-%y %H.%M.%S: doesn't match
    %d-%m-%y %I:%M %p: doesn't match
    %d-%m-%y %I:%M:%S %p: doesn't match
    %d-%m-%y %H:%M%z: doesn't match
    %d-%m-%y %H:%M:%S%z: doesn't match
    %d-%m-%yT%H:%M: doesn't match
    %d-%m-%yT%H:%M:%S: doesn't match
    %d-%m-%yT%H:%M%z: doesn't match
    %d-%m-%yT%H:%M:%S%z: doesn't match
    %m-%d-%y: doesn't match
    %m-%d-%y %H:%M: doesn't match
    %m-%d-%y %H:%M:%S: doesn't match
    %m-%d-%y %H.%M.%S: doesn't match
    %m-%d-%y %I:%M %p: doesn't match
    %m-%d-%y %I:%M:%S %p: doesn't match
    %m-%d-%y %H:%M%z: doesn't match
    %m-%d-%y %H:%M:%S%z: doesn't match
    %m-%d-%yT%H:%M: doesn't match
    %m-%d-%yT%H:%M:%S: doesn't match
    %m-%d-%yT%H:%M%z: doesn't match
    %m-%d-%yT%H:%M:%S%z: doesn't match
    %y-%m-%d: doesn't match
    %y-%m-%d %H:%M: doesn't match
    %y-%m-%d %H:%M:%S: doesn't match
    %y-%m-%d %H.%M.%S: doesn't match
    %y-%m-%d %I:%M %p: doesn't match
    %y-%m-%d %I:%M:%S %p: doesn't match
    %y-%m-%d %H:%M%z: doesn't match
    %y-%m-%d %H:%M:%S%z: doesn't match
    %y-%m-%dT%H:%M: doesn't match
    %y-%m-%dT%H:%M:%S: doesn't match
    %y-%m-%dT%H:%M%z: doesn't match
    %y-%m-%dT%H:%M:%S%z: doesn't match
    %d-%m: doesn't match
    %d-%m %H:%M: doesn't match
    %d-%m %H:%M:%S: doesn't match
    %d-%m %H.%M.%S: doesn't match
    %d-%m %I:%M %p: doesn't match
    %d-%m %I:%M:%S %p: doesn't match
    %d-%m %H:%M%z: doesn't match
    %d-%m %H:%M:%S%z: doesn't match
    %m-%d: doesn't match
    %m-%d %H:%M: doesn't match
    %m-%d %H:%M:%S: doesn't match
    %m-%d %H.%M.%S: doesn't match
    %m-%d %I:%M %p: doesn't match
    %m-%d %I:%M:%S %p: doesn't match
    %m-%d %H:%M%z: doesn't match
    %m-%d %H:%M:%S%z: doesn't match
    %d.%m.%Y: doesn't match
    %d.%m.%Y %H:%M: doesn't match
    %d.%m.%Y %H:%M:%S: doesn't match
    %d.%m.%Y %H.%M.%S: doesn't match
    %d.%m.%Y %I:%M %p: doesn't match
    %d.%m.%Y %I:%M:%S %p: doesn't match
    %d.%m.%Y %H:%M%z: doesn't match
    %d.%m.%Y %H:%M:%S%z: doesn't match
    %m.%d.%Y: doesn't match
    %m.%d.%Y %H:%M: doesn't match
    %m.%d.%Y %H:%M:%S: doesn't match
    %m.%d.%Y %H.%M.%S: doesn't match
    %m.%d.%Y %I:%M %p: doesn't match
    %m.%d.%Y %I:%M:%S %p: doesn't match
    %m.%d.%Y %H:%M%z: doesn't match
    %m.%d.%Y %H:%M:%S%z: doesn't match
    %Y.%m.%d: doesn't match
    %Y.%m.%d %H:%M: doesn't match
    %Y.%m.%d %H:%M:%S: doesn't match
    %Y.%m.%d %H.%M.%S: doesn't match
    %Y.%m.%d %I:%M %p: doesn't match
    %Y.%m.%d %I:%M:%S %p: doesn't match
    %Y.%m.%d %H:%M%z: doesn't match
    %Y.%m.%d %H:%M:%S%z: doesn't match
    %d.%m.%y: doesn't match
    %d.%m.%y %H:%M: doesn't match
    %d.%m.%y %H:%M:%S: doesn't match
    %d.%m.%y %H.%M.%S: doesn't match
    %d.%m.%y %I:%M %p: doesn't match
    %d.%m.%y %I:%M:%S %p: doesn't match
    %d.%m.%y %H:%M%z: doesn't match
    %d.%m.%y %H:%M:%S%z: doesn't match
    %m.%d.%y: doesn't match
    %m.%d.%y %H:%M: doesn't match
    %m.%d.%y %H:%M:%S: doesn't match
    %m.%d.%y %H.%M.%S: doesn't match
    %m.%d.%y %I:%M %p: doesn't match
    %m.%d.%y %I:%M:%S %p: doesn't match
    %m.%d.%y %H:%M%z: doesn't match
    %m.%d.%y %H:%M:%S%z: doesn't match
    %y.%m.%d: doesn't match
    %y.%m.%d %H:%M: doesn't match
    %y.%m.%d %H:%M:%S: doesn't match
    %y.%m.%d %H.%M.%S: doesn't match
    %y.%m.%d %I:%M %p: doesn't match
    %y.%m.%d %I:%M:%S %p: doesn't match
    %y.%m.%d %H:%M%z: doesn't match
    %y.%m.%d %H:%M:%S%z: doesn't match
    %d%m%Y: doesn't match
    %d%m%Y %H:%M: doesn't match
    %d%m%Y %H:%M:%S: doesn't match
    %d%m%Y %H.%M.%S: doesn't match
    %d%m%Y %I:%M %p: doesn't match
    %d%m%Y %I:%M:%S %p: doesn't match
    %d%m%Y %H:%M%z: doesn't match
    %d%m%Y %H:%M:%S%z: doesn't match
    %d%m%Y %H%M%S: doesn't match
    %d%m%Y%H%M: doesn't match
    %d%m%Y%H%M%S: doesn't match
    %d%m%Y%H: doesn't match
    %m%d%Y: doesn't match
    %m%d%Y %H:%M: doesn't match
    %m%d%Y %H:%M:%S: doesn't match
    %m%d%Y %H.%M.%S: doesn't match
    %m%d%Y %I:%M %p: doesn't match
    %m%d%Y %I:%M:%S %p: doesn't match
    %m%d%Y %H:%M%z: doesn't match
    %m%d%Y %H:%M:%S%z: doesn't match
    %m%d%Y %H%M%S: doesn't match
    %m%d%Y%H%M: doesn't match
    %m%d%Y%H%M%S: doesn't match
    %m%d%Y%H: doesn't match
    %Y%m%d: doesn't match
    %Y%m%d %H:%M: doesn't match
    %Y%m%d %H:%M:%S: doesn't match
    %Y%m%d %H.%M.%S: doesn't match
    %Y%m%d %I:%M %p: doesn't match
    %Y%m%d %I:%M:%S %p: doesn't match
    %Y%m%d %H:%M%z: doesn't match
    %Y%m%d %H:%M:%S%z: doesn't match
    %Y%m%d %H%M%S: doesn't match
    %Y%m%d%H%M: doesn't match
    %Y%m%d%H%M%S: doesn't match
    %Y%m%d%H: doesn't match
    %d%m%y: doesn't match
    %d%m%y %H:%M: doesn't match
    %d%m%y %H:%M:%S: doesn't match
    %d%m%y %H.%M.%S: doesn't match
    %d%m%y %I:%M %p: doesn't match
    %d%m%y %I:%M:%S %p: doesn't match
    %d%m%y %H:%M%z: doesn't match
    %d%m%y %H:%M:%S%z: doesn't match
    %d%m%y %H%M%S: doesn't match
    %d%m%y%H%M: doesn't match
    %d%m%y%H%M%S: doesn't match
    %m%d%y: doesn't match
    %m%d%y %H:%M: doesn't match
    %m%d%y %H:%M:%S: doesn't match
    %m%d%y %H.%M.%S: doesn't match
    %m%d%y %I:%M %p: doesn't match
    %m%d%y %I:%M:%S %p: doesn't match
    %m%d%y %H:%M%z: doesn't match
    %m%d%y %H:%M:%S%z: doesn't match
    %m%d%y %H%M%S: doesn't match
    %m%d%y%H%M: doesn't match
    %m%d%y%H%M%S: doesn't match
    %y%m%d: doesn't match
    %y%m%d %H:%M: doesn't match
    %y%m%d %H:%M:%S: doesn't match
    %y%m%d %H.%M.%S: doesn't match
    %y%m%d %I:%M %p: doesn't match
    %y%m%d %I:%M:%S %p: doesn't match
    %y%m%d %H:%M%z: doesn't match
    %y%m%d %H:%M:%S%z: doesn't match
    %y%m%d %H%M%S: doesn't match
    %y%m%d%H%M: doesn't match
    %y%m%d%H%M%S: doesn't match
    %d/%b/%Y: doesn't match
    %d/%b/%Y %H:%M: doesn't match
    %d/%b/%Y %H:%M:%S: doesn't match
    %d/%b/%Y %H.%M.%S: doesn't match
    %d/%b/%Y %I:%M %p: doesn't match
    %d/%b/%Y %I:%M:%S %p: doesn't match
    %d/%b/%Y %H:%M%z: doesn't match
    %d/%b/%Y %H:%M:%S%z: doesn't match
    %b/%d/%Y: doesn't match
    %b/%d/%Y %H:%M: doesn't match
    %b/%d/%Y %H:%M:%S: doesn't match
    %b/%d/%Y %H.%M.%S: doesn't match
    %b/%d/%Y %I:%M %p: doesn't match
    %b/%d/%Y %I:%M:%S %p: doesn't match
    %b/%d/%Y %H:%M%z: doesn't match
    %b/%d/%Y %H:%M:%S%z: doesn't match
    %Y/%b/%d: doesn't match
    %Y/%b/%d %H:%M: doesn't match
    %Y/%b/%d %H:%M:%S: doesn't match
    %Y/%b/%d %H.%M.%S: doesn't match
    %Y/%b/%d %I:%M %p: doesn't match
    %Y/%b/%d %I:%M:%S %p: doesn't match
    %Y/%b/%d %H:%M%z: doesn't match
    %Y/%b/%d %H:%M:%S%z: doesn't match
    %d/%b/%y: doesn't match
    %d/%b/%y %H:%M: doesn't match
    %d/%b/%y %H:%M:%S: doesn't match
    %d/%b/%y %H.%M.%S: doesn't match
    %d/%b/%y %I:%M %p: doesn't match
    %d/%b/%y %I:%M:%S %p: doesn't match
    %d/%b/%y %H:%M%z: doesn't match
    %d/%b/%y %H:%M:%S%z: doesn't match
    %b/%d/%y: doesn't match
    %b/%d/%y %H:%M: doesn't match
    %b/%d/%y %H:%M:%S: doesn't match
    %b/%d/%y %H.%M.%S: doesn't match
    %b/%d/%y %I:%M %p: doesn't match
    %b/%d/%y %I:%M:%S %p: doesn't match
    %b/%d/%y %H:%M%z: doesn't match
    %b/%d/%y %H:%M:%S%z: doesn't match
    %y/%b/%d: doesn't match
    %y/%b/%d %H:%M: doesn't match
    %y/%b/%d %H:%M:%S: doesn't match
    %y/%b/%d %H.%M.%S: doesn't match
    %y/%b/%d %I:%M %p: doesn't match
    %y/%b/%d %I:%M:%S %p: doesn't match
    %y/%b/%d %H:%M%z: doesn't match
    %y/%b/%d %H:%M:%S%z: doesn't match
    %d/%b: doesn't match
    %d/%b %H:%M: doesn't match
    %d/%b %H:%M:%S: doesn't match
    %d/%b %H.%M.%S: doesn't match
    %d/%b %I:%M %p: doesn't match
    %d/%b %I:%M:%S %p: doesn't match
    %d/%b %H:%M%z: doesn't match
    %d/%b %H:%M:%S%z: doesn't match
    %b/%d: doesn't match
    %b/%d %H:%M: doesn't match
    %b/%d %H:%M:%S: doesn't match
    %b/%d %H.%M.%S: doesn't match
    %b/%d %I:%M %p: doesn't match
    %b/%d %I:%M:%S %p: doesn't match
    %b/%d %H:%M%z: doesn't match
    %b/%d %H:%M:%S%z: doesn't match
    %d-%b-%Y: doesn't match
    %d-%b-%Y %H:%M: doesn't match
    %d-%b-%Y %H:%M:%S: doesn't match
    %d-%b-%Y %H.%M.%S: doesn't match
    %d-%b-%Y %I:%M %p: doesn't match
    %d-%b-%Y %I:%M:%S %p: doesn't match
    %d-%b-%Y %H:%M%z: doesn't match
    %d-%b-%Y %H:%M:%S%z: doesn't match
    %b-%d-%Y: doesn't match
    %b-%d-%Y %H:%M: doesn't match
    %b-%d-%Y %H:%M:%S: doesn't match
    %b-%d-%Y %H.%M.%S: doesn't match
    %b-%d-%Y %I:%M %p: doesn't match
    %b-%d-%Y %I:%M:%S %p: doesn't match
    %b-%d-%Y %H:%M%z: doesn't match
    %b-%d-%Y %H:%M:%S%z: doesn't match
    %Y-%b-%d: doesn't match
    %Y-%b-%d %H:%M: doesn't match
    %Y-%b-%d %H:%M:%S: doesn't match
    %Y-%b-%d %H.%M.%S: doesn't match
    %Y-%b-%d %I:%M %p: doesn't match
    %Y-%b-%d %I:%M:%S %p: doesn't match
    %Y-%b-%d %H:%M%z: doesn't match
    %Y-%b-%d %H:%M:%S%z: doesn't match
    %d-%b-%y: doesn't match
    %d-%b-%y %H:%M: doesn't match
    %d-%b-%y %H:%M:%S: doesn't match
    %d-%b-%y %H.%M.%S: doesn't match
    %d-%b-%y %I:%M %p: doesn't match
    %d-%b-%y %I:%M:%S %p: doesn't match
    %d-%b-%y %H:%M%z: doesn't match
    %d-%b-%y %H:%M:%S%z: doesn't match
    %b-%d-%y: doesn't match
    %b-%d-%y %H:%M: doesn't match
    %b-%d-%y %H:%M:%S: doesn't match
    %b-%d-%y %H.%M.%S: doesn't match
    %b-%d-%y %I:%M %p: doesn't match
    %b-%d-%y %I:%M:%S %p: doesn't match
    %b-%d-%y %H:%M%z: doesn't match
    %b-%d-%y %H:%M:%S%z: doesn't match
    %y-%b-%d: doesn't match
    %y-%b-%d %H:%M: doesn't match
    %y-%b-%d %H:%M:%S: doesn't match
    %y-%b-%d %H.%M.%S: doesn't match
    %y-%b-%d %I:%M %p: doesn't match
    %y-%b-%d %I:%M:%S %p: doesn't match
    %y-%b-%d %H:%M%z: doesn't match
    %y-%b-%d %H:%M:%S%z: doesn't match
    %d-%b: doesn't match
    %d-%b %H:%M: doesn't match
    %d-%b %H:%M:%S: doesn't match
    %d-%b %H.%M.%S: doesn't match
    %d-%b %I:%M %p: doesn't match
    %d-%b %I:%M:%S %p: doesn't match
    %d-%b %H:%M%z: doesn't match
    %d-%b %H:%M:%S%z: doesn't match
    %b-%d: doesn't match
    %b-%d %H:%M: doesn't match
    %b-%d %H:%M:%S: doesn't match
    %b-%d %H.%M.%S: doesn't match
    %b-%d %I:%M %p: doesn't match
    %b-%d %I:%M:%S %p: doesn't match
    %b-%d %H:%M%z: doesn't match
    %b-%d %H:%M:%S%z: doesn't match
    %d %b %Y: doesn't match
    %d %b %Y %H:%M: doesn't match
    %d %b %Y %H:%M:%S: doesn't match
    %d %b %Y %H.%M.%S: doesn't match
    %d %b %Y %I:%M %p: doesn't match
    %d %b %Y %I:%M:%S %p: doesn't match
    %d %b %Y %H:%M%z: doesn't match
    %d %b %Y %H:%M:%S%z: doesn't match
    %b %d %Y: doesn't match
    %b %d %Y %H:%M: doesn't match
    %b %d %Y %H:%M:%S: doesn't match
    %b %d %Y %H.%M.%S: doesn't match
    %b %d %Y %I:%M %p: doesn't match
    %b %d %Y %I:%M:%S %p: doesn't match
    %b %d %Y %H:%M%z: doesn't match
    %b %d %Y %H:%M:%S%z: doesn't match
    %Y %b %d: doesn't match
    %Y %b %d %H:%M: doesn't match
    %Y %b %d %H:%M:%S: doesn't match
    %Y %b %d %H.%M.%S: doesn't match
    %Y %b %d %I:%M %p: doesn't match
    %Y %b %d %I:%M:%S %p: doesn't match
    %Y %b %d %H:%M%z: doesn't match
    %Y %b %d %H:%M:%S%z: doesn't match
    %d %b %y: doesn't match
    %d %b %y %H:%M: doesn't match
    %d %b %y %H:%M:%S: doesn't match
    %d %b %y %H.%M.%S: doesn't match
    %d %b %y %I:%M %p: doesn't match
    %d %b %y %I:%M:%S %p: doesn't match
    %d %b %y %H:%M%z: doesn't match
    %d %b %y %H:%M:%S%z: doesn't match
    %b %d %y: doesn't match
    %b %d %y %H:%M: doesn't match
    %b %d %y %H:%M:%S: doesn't match
    %b %d %y %H.%M.%S: doesn't match
    %b %d %y %I:%M %p: doesn't match
    %b %d %y %I:%M:%S %p: doesn't match
    %b %d %y %H:%M%z: doesn't match
    %b %d %y %H:%M:%S%z: doesn't match
    %y %b %d: doesn't match
    %y %b %d %H:%M: doesn't match
    %y %b %d %H:%M:%S: doesn't match
    %y %b %d %H.%M.%S: doesn't match
    %y %b %d %I:%M %p: doesn't match
    %y %b %d %I:%M:%S %p: doesn't match
    %y %b %d %H:%M%z: doesn't match
    %y %b %d %H:%M:%S%z: doesn't match
    %d %b: doesn't match
    %d %b %H:%M: doesn't match
    %d %b %H:%M:%S: doesn't match
    %d %b %H.%M.%S: doesn't match
    %d %b %I:%M %p: doesn't match
    %d %b %I:%M:%S %p: doesn't match
    %d %b %H:%M%z: doesn't match
    %d %b %H:%M:%S%z: doesn't match
    %b %d: doesn't match
    %b %d %H:%M: doesn't match
    %b %d %H:%M:%S: doesn't match
    %b %d %H.%M.%S: doesn't match
    %b %d %I:%M %p: doesn't match
    %b %d %I:%M:%S %p: doesn't match
    %b %d %H:%M%z: doesn't match
    %b %d %H:%M:%S%z: doesn't match
    %s: doesn't match
    %b %d %H:%M:%S %Y: doesn't match
    %a %b %d %H:%M:%S %Y: doesn't match
    %a %d %b %Y %H:%M:%S: doesn't match
    %a %d %b %Y %H:%M:%S%z: doesn't match

