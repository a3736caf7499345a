Growth histories: 3 fish, 5 handlings
Tag               Time                 Line  Tank       Weight g  Gain g  g/day  Length mm  Gain mm  mm/day
985.121002345678  2027-01-07 08:14:03     2  Raceway 1     250.4                       281
985.121002345678  2027-02-06 09:02:10    13  Raceway 2     310.4      60      2        301       20   0.667
985.121002345701  2027-01-07 08:14:31     7  Raceway 1       198                       262
985.121002345701  2027-02-06 09:02:40    16  Raceway 2
985.121002345746  2027-02-06 09:02:52    17  Raceway 2

Uncertain measurements: 2
Time                 Line  Tank       Amount  Unit  Why                             Scanned fish
2027-02-06 09:02:58    18  Raceway 2   243.5  g     more than one fish was scanned  985.121002345701 or 985.121002345746
2027-02-06 09:03:30    20  Raceway 3     279  mm    no fish was scanned
