TIMELINE
  Start  End    Do    What               W      Wh  Temperature (°C)
  07:28  07:45  warm  mast              30    8.50  from -75.3 to -50
  07:45  08:20  hold  mast               5    2.92  at -50
  07:45  08:00  MOVE  Frost survey      10    2.50  mast -50
  08:00  08:20  MOVE  Call Earth        15    5.00  mast -50
  11:43  12:00  warm  arm               70   19.83  from -36.6 to -20
  12:00  13:00  hold  arm               12   12.00  at -20
  12:00  13:00  MOVE  Drill sample      90   90.00  arm -20
  13:10  13:30  MOVE  Photograph hole   25    8.33  arm -29.5 to -24
  13:38  14:53  MOVE  Drive to ridge   110  137.50  wheels -28.8 to -26, mast -28.8 to -26
  17:59  18:00  warm  mast              30    0.50  from -51.2 to -50
  18:00  18:25  hold  mast               5    2.08  at -50
  18:00  18:25  MOVE  Sunset panorama   10    4.17  mast -50

ENERGY BUDGET
  Heating wheels    0.00  Wh
  Heating arm      31.83  Wh
  Heating mast     14.00  Wh
  Motors          247.50  Wh
  Total           293.33  Wh
  Battery left     56.67  Wh of 350.00
  Peak power         110  W of 180

DROPPED
  Activity          Priority  Why
  Night microscopy         6  the battery is 27.09 Wh short
