TIMELINE
  Start  End    Do    What               W      Wh  Temperature (°C)
  07:28  07:45  warm  mast              30    8.50  from -75.3 to -50
  07:45  08:20  hold  mast               5    2.92  at -50
  07:45  08:00  MOVE  Frost survey      10    2.50  mast -50
  08:00  08:20  MOVE  Call Earth        15    5.00  mast -50
  14:19  14:26  warm  arm               70    8.17  from -26.6 to -19.6
  14:26  15:26  MOVE  Drill sample      90   90.00  arm -20 to -19.6
  14:27  15:26  hold  arm               12   11.80  at -20
  15:26  15:46  MOVE  Photograph hole   25    8.33  arm -28 to -20
  15:46  17:01  MOVE  Drive to ridge   110  137.50  wheels -44.1 to -35.1, mast -44.1 to -35.1
  17:59  18:00  warm  mast              30    0.50  from -51.2 to -50
  18:00  18:25  hold  mast               5    2.08  at -50
  18:00  18:25  MOVE  Sunset panorama   10    4.17  mast -50

ENERGY BUDGET
  Heating wheels    0.00  Wh
  Heating arm      19.97  Wh
  Heating mast     14.00  Wh
  Motors          247.50  Wh
  Total           281.47  Wh
  Battery left     68.53  Wh of 350.00
  Peak power         110  W of 180

DROPPED
  Activity          Priority  Why
  Night microscopy         6  the battery is 15.22 Wh short
