TIMELINE
  Start  End    Do    What               W      Wh  Temperature (°C)
  07:28  07:45  warm  mast              30    8.50  from -75.3 to -50
  07:45  08:20  hold  mast               5    2.92  at -50
  07:45  08:00  MOVE  Frost survey      10    2.50  mast -50
  08:00  08:20  MOVE  Call Earth        15    5.00  mast -50
  14:30  14:36  warm  arm               70    7.00  from -26 to -20
  14:36  15:36  hold  arm               12   12.00  at -20
  14:36  15:36  MOVE  Drill sample      90   90.00  arm -20
  15:36  16:51  MOVE  Drive to ridge   110  137.50  wheels -42.9 to -33.9, mast -42.9 to -33.9
  15:36  15:56  MOVE  Photograph hole   25    8.33  arm -28 to -20
  17:59  18:00  warm  mast              30    0.50  from -51.2 to -50
  18:00  18:25  hold  mast               5    2.08  at -50
  18:00  18:25  MOVE  Sunset panorama   10    4.17  mast -50

ENERGY BUDGET
  Heating wheels    0.00  Wh
  Heating arm      19.00  Wh
  Heating mast     14.00  Wh
  Motors          247.50  Wh
  Total           280.50  Wh
  Battery left     69.50  Wh of 350.00
  Peak power         135  W of 180

DROPPED
  Activity          Priority  Why
  Night microscopy         6  the battery is 14.25 Wh short
