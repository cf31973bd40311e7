# Reviews

## 2027-01-08, at 042c1e6

Two small bugs. No plan was unsafe, and nothing panicked or hung. The first two gaps below matter
more than either bug, since each drops a priority 1 activity that could run.

### What was tried
- About 150,000 drawn missions of up to 200 minutes, and 2,400 whole days on the example's rover.
  They mixed margins, follow-ups, tight power, batteries that are only just enough, narrow ranges,
  and rates and powers of 0. A separate model replayed the printed plans, also in air that's colder
  by the margin, all day or in random minutes. None broke a range, margin, wait, window or limit.
- Pairs of missions: with the zones reversed (no change), one activity removed, narrower windows,
  less power or more margin.
- The edges of `margin_c` and other fields, repeated keys, control characters in names, and files
  that are cut short, doubled, nested, linked or the program's own output. All were handled well.
- Fifty activities linked as a star, a tree or a diamond took 4 to 30 s. even.json took 37 to 42 s,
  where README.md has 20 to 22 s, but so did the build from before `after` and `margin_c`.

### Bug 1: of equally cheap starts, it can take the colder one

    {"power_limit_w": 100,
     "forecast": [{"time": "12:00", "air_c": -35}, {"time": "13:05", "air_c": -27},
       {"time": "13:35", "air_c": -30}, {"time": "14:12", "air_c": -26.5},
       {"time": "15:00", "air_c": -34}],
     "zones": [{"name": "arm", "warm_w": 60, "hold_w": 10, "warming_c_per_min": 1,
       "cooling_c_per_min": 0.5, "joints": [{"name": "j", "min_c": -40, "max_c": 50}]}],
     "activities": [{"name": "Reach", "priority": 1, "minutes": 10, "motor_w": 20, "joints": ["j"]}]}

Every start takes 3.33 Wh, so NOTES.md gives Reach "the one with the warmest air". That's 14:06, in
air of -27.1 to -26.5 °C. The program starts it at 13:01, in -27.6 to -27 °C.

### Bug 2: a heater of 0 W gets one warm-up on two lines, with a setpoint that it doesn't reach

    {"power_limit_w": 100,
     "forecast": [{"time": "05:00", "air_c": -63}, {"time": "05:57", "air_c": -43},
       {"time": "06:25", "air_c": -56}],
     "zones": [{"name": "arm", "warm_w": 0, "hold_w": 0, "warming_c_per_min": 2,
       "cooling_c_per_min": 0.1, "joints": [{"name": "a", "min_c": -45, "max_c": 35},
         {"name": "b", "min_c": -49, "max_c": -44}]}],
     "activities": [
       {"name": "Stow", "priority": 1, "minutes": 1, "motor_w": 50, "joints": ["a"],
        "earliest_start": "06:17"},
       {"name": "Scan", "priority": 1, "minutes": 9, "motor_w": 30, "joints": ["b"]}]}

NOTES.md says "Unbroken warming is one line, whose setpoint is the temperature that it ends at". The
program prints `warm` from 05:47 to 05:53 "from -58.3 to -44", and again from 05:53 to 05:54 "from
-46.3 to -44.5". The plan is still safe. This was only seen with a `warm_w` of 0.

### Known gaps, for the owner to decide
README.md names each of these, so they aren't counted as bugs.

1. **A follow-up that needs a pause can be dropped from an almost empty day.** Take
   examples/sol.json with a `power_limit_w` of 120, no `battery_wh`, and just these activities:

       [{"name": "Drive", "priority": 1, "minutes": 180, "motor_w": 110, "joints": ["drive"]},
        {"name": "Drill", "priority": 1, "minutes": 60, "motor_w": 90, "joints": ["drill"],
         "latest_end": "16:00", "after": [{"activity": "Drive"}]}]

   Drive runs from 12:25, and Drill is dropped: "no start in its window keeps its waits". Narrow
   Drill's window with `"earliest_start": "15:00"`, and both run: Drive from 11:51, nine minutes'
   warming, and then Drill. README.md's miss rates come from days of 24 minutes.

2. **More power can lose the top priority to a lesser one.**

       {"power_limit_w": 100,
        "forecast": [{"time": "00:00", "air_c": -70}, {"time": "04:00", "air_c": -70}],
        "zones": [
          {"name": "arm", "warm_w": 40, "hold_w": 20, "warming_c_per_min": 1,
           "cooling_c_per_min": 0.25, "joints": [{"name": "a", "min_c": -40, "max_c": -20}]},
          {"name": "mast", "warm_w": 40, "hold_w": 20, "warming_c_per_min": 1,
           "cooling_c_per_min": 0.25, "joints": [{"name": "m", "min_c": -40, "max_c": 40}]},
          {"name": "wheels", "warm_w": 30, "hold_w": 10, "warming_c_per_min": 1,
           "cooling_c_per_min": 0.25, "joints": [{"name": "w", "min_c": -40, "max_c": 40}]}],
        "activities": [
          {"name": "Drill", "priority": 1, "minutes": 20, "motor_w": 60, "joints": ["a", "m", "w"],
           "earliest_start": "01:00", "latest_end": "01:20"},
          {"name": "Brush", "priority": 2, "minutes": 20, "motor_w": 10, "joints": ["a"],
           "earliest_start": "01:00", "latest_end": "01:20"}]}

   Drill is dropped for "too little power for all the heaters", and Brush runs in its slot. With a
   limit of 90 W, Drill runs. In missions like this, 3 of 337 drops of Drill went away with less
   power. All three had three zones, and README.md's miss rates are for two.

3. **Ties can put a joint right at its maximum, where the margin doesn't help.** Take bug 1's
   mission with a `max_c` of -10, a `margin_c` of 5, and air that rises from -30 °C at 08:00 to 0 °C
   at 14:00. Reach ends at 12:00, at exactly -10 °C, so any warmer air takes it out of range. Every
   earlier start costs the same, and has room on both sides. Should a tie keep clear of the maximum?

### Time, for the owner to decide
With 50 activities in 12 even zones, the half a minute depends on the machine. On this review's four
cores, with nothing else running, slow/drawn_rates.py failed at "busy_day, even_heater, seed 0",
which took 30.6 s. even.json took 28.5 s in that run, and up to 42 s in others. slow/chains.py passed,
at 4 to 19 s. The limit is left as it is. If it must hold on such a machine, the planner needs tuning.
