# Reviews

These say what each review found at the time. The first one's gap 1 has since been mended, and so have
the second one's bug 1 and its four gaps. README.md names the rest as limits.

## 2027-01-08, at 042c1e6

Two small bugs. No plan was unsafe, and nothing panicked or hung. The first two gaps below matter
more than either bug, since each drops a priority 1 activity that could run.

### What was tried
- About 150,000 drawn missions of up to 200 minutes, and 2,400 whole days on the example's rover.
  They mixed margins, follow-ups, tight power, batteries that are only just enough, narrow ranges,
  and rates and powers of 0. A separate model replayed the printed plans, also in air that's colder
  by the margin, all day or in random minutes. None broke a range, margin, wait, window or limit.
- Pairs of missions: with the zones reversed (no change), one activity removed, narrower windows,
  less power or more margin.
- The edges of `margin_c` and other fields, repeated keys, control characters in names, and files
  that are cut short, doubled, nested, linked or the program's own output. All were handled well.
- Fifty activities linked as a star, a tree or a diamond took 4 to 30 s. even.json took 37 to 42 s,
  where README.md has 20 to 22 s, but so did the build from before `after` and `margin_c`.

### Bug 1: of equally cheap starts, it can take the colder one

    {"power_limit_w": 100,
     "forecast": [{"time": "12:00", "air_c": -35}, {"time": "13:05", "air_c": -27},
       {"time": "13:35", "air_c": -30}, {"time": "14:12", "air_c": -26.5},
       {"time": "15:00", "air_c": -34}],
     "zones": [{"name": "arm", "warm_w": 60, "hold_w": 10, "warming_c_per_min": 1,
       "cooling_c_per_min": 0.5, "joints": [{"name": "j", "min_c": -40, "max_c": 50}]}],
     "activities": [{"name": "Reach", "priority": 1, "minutes": 10, "motor_w": 20, "joints": ["j"]}]}

Every start takes 3.33 Wh, so NOTES.md gives Reach "the one with the warmest air". That's 14:06, in
air of -27.1 to -26.5 °C. The program starts it at 13:01, in -27.6 to -27 °C.

### Bug 2: a heater of 0 W gets one warm-up on two lines, with a setpoint that it doesn't reach

    {"power_limit_w": 100,
     "forecast": [{"time": "05:00", "air_c": -63}, {"time": "05:57", "air_c": -43},
       {"time": "06:25", "air_c": -56}],
     "zones": [{"name": "arm", "warm_w": 0, "hold_w": 0, "warming_c_per_min": 2,
       "cooling_c_per_min": 0.1, "joints": [{"name": "a", "min_c": -45, "max_c": 35},
         {"name": "b", "min_c": -49, "max_c": -44}]}],
     "activities": [
       {"name": "Stow", "priority": 1, "minutes": 1, "motor_w": 50, "joints": ["a"],
        "earliest_start": "06:17"},
       {"name": "Scan", "priority": 1, "minutes": 9, "motor_w": 30, "joints": ["b"]}]}

NOTES.md says "Unbroken warming is one line, whose setpoint is the temperature that it ends at". The
program prints `warm` from 05:47 to 05:53 "from -58.3 to -44", and again from 05:53 to 05:54 "from
-46.3 to -44.5". The plan is still safe. This was only seen with a `warm_w` of 0.

### Known gaps, for the owner to decide
README.md names each of these, so they aren't counted as bugs.

1. **A follow-up that needs a pause can be dropped from an almost empty day.** Take
   examples/sol.json with a `power_limit_w` of 120, no `battery_wh`, and just these activities:

       [{"name": "Drive", "priority": 1, "minutes": 180, "motor_w": 110, "joints": ["drive"]},
        {"name": "Drill", "priority": 1, "minutes": 60, "motor_w": 90, "joints": ["drill"],
         "latest_end": "16:00", "after": [{"activity": "Drive"}]}]

   Drive runs from 12:25, and Drill is dropped: "no start in its window keeps its waits". Narrow
   Drill's window with `"earliest_start": "15:00"`, and both run: Drive from 11:51, nine minutes'
   warming, and then Drill. README.md's miss rates come from days of 24 minutes.

2. **More power can lose the top priority to a lesser one.**

       {"power_limit_w": 100,
        "forecast": [{"time": "00:00", "air_c": -70}, {"time": "04:00", "air_c": -70}],
        "zones": [
          {"name": "arm", "warm_w": 40, "hold_w": 20, "warming_c_per_min": 1,
           "cooling_c_per_min": 0.25, "joints": [{"name": "a", "min_c": -40, "max_c": -20}]},
          {"name": "mast", "warm_w": 40, "hold_w": 20, "warming_c_per_min": 1,
           "cooling_c_per_min": 0.25, "joints": [{"name": "m", "min_c": -40, "max_c": 40}]},
          {"name": "wheels", "warm_w": 30, "hold_w": 10, "warming_c_per_min": 1,
           "cooling_c_per_min": 0.25, "joints": [{"name": "w", "min_c": -40, "max_c": 40}]}],
        "activities": [
          {"name": "Drill", "priority": 1, "minutes": 20, "motor_w": 60, "joints": ["a", "m", "w"],
           "earliest_start": "01:00", "latest_end": "01:20"},
          {"name": "Brush", "priority": 2, "minutes": 20, "motor_w": 10, "joints": ["a"],
           "earliest_start": "01:00", "latest_end": "01:20"}]}

   Drill is dropped for "too little power for all the heaters", and Brush runs in its slot. With a
   limit of 90 W, Drill runs. In missions like this, 3 of 337 drops of Drill went away with less
   power. All three had three zones, and README.md's miss rates are for two.

3. **Ties can put a joint right at its maximum, where the margin doesn't help.** Take bug 1's
   mission with a `max_c` of -10, a `margin_c` of 5, and air that rises from -30 °C at 08:00 to 0 °C
   at 14:00. Reach ends at 12:00, at exactly -10 °C, so any warmer air takes it out of range. Every
   earlier start costs the same, and has room on both sides. Should a tie keep clear of the maximum?

### Time, for the owner to decide
With 50 activities in 12 even zones, the half a minute depends on the machine. On this review's four
cores, with nothing else running, slow/drawn_rates.py failed at "busy_day, even_heater, seed 0",
which took 30.6 s. even.json took 28.5 s in that run, and up to 42 s in others. slow/chains.py passed,
at 4 to 19 s. The limit is left as it is. If it must hold on such a machine, the planner needs tuning.

## 2027-01-08, second review, at d8bf2f2

One slow mission and one tiny bug. Nothing panicked or hung, and no replayed plan left a joint's
range. The first gap below matters more than either bug, since it drops a priority 1 activity on the
example's own rover, with battery to spare.

### What was tried
- 4,864 whole days on the example's rover, each built around a known plan for two to four activities.
  Each was planned with no battery limit, and then on a battery that just pays for the cheaper plan.
- 700 whole days with slow, even and free heaters, forecasts of up to 1,481 readings, and up to 30
  activities. Also up to 50 activities in three zones, free or in one chain, with rising, falling or
  equal priorities.
- Over 30,000 missions of one to four hours, with up to five zones. About half were replayed in a
  separate model, with each heater line removed or its setpoint lowered. Others had the zones and
  rivals in their drop reasons checked. Pairs of missions differed by a later equal, a dropped
  follow-up, more battery or pinned starts. No dropped follow-up was seen to break NOTES.md's rule 14.
- One, two and four cores (the same plan), a full or closed output, a closed input, a folder, a pipe,
  a byte order mark, UTF-16, CR LF, exponents, the largest priority and wide characters. All were
  handled well.

### Bug 1: a chain that the battery can't finish takes over two minutes
This is the example's rover and battery, with long.json's rates and one chain of 40 steps. Each step
matters more than the one before.

    import json
    m = json.load(open("examples/sol.json"))
    for z in m["zones"]:
        z.update(warming_c_per_min=0.503, cooling_c_per_min=0.101,
                 hold_w=round(z["warm_w"] * 0.101 / 0.604, 1))
    m["activities"] = [
        {"name": f"a{i}", "priority": 40 - i, "minutes": 30, "motor_w": 25,
         "joints": ["drive", "pan"] if i % 2 else ["drill"],
         "after": [{"activity": f"a{i - 1}"}] if i else []} for i in range(40)]
    print(json.dumps(m))

It should take seconds. With every priority set to 1, the program prints the same timeline and budget
in 2.3 s, and README.md has at most 25 s for 50 activities in 12 even zones. It took 127 s and 148 s
on four idle cores. The plan runs 13 steps, for 343.87 Wh. A chain of 20 takes 20 s.

### Bug 2: a hold of 0 W can get a higher setpoint than it needs

    {"power_limit_w": 100,
     "forecast": [{"time": "06:00", "air_c": -40}, {"time": "06:10", "air_c": -50},
       {"time": "06:30", "air_c": -20}, {"time": "07:00", "air_c": -50}],
     "zones": [{"name": "arm", "warm_w": 40, "hold_w": 0, "warming_c_per_min": 1,
       "cooling_c_per_min": 1, "joints": [{"name": "j", "min_c": -40, "max_c": 50}]}],
     "activities": [{"name": "Reach", "priority": 1, "minutes": 60, "motor_w": 10, "joints": ["j"]}]}

NOTES.md says "Each setpoint is the lowest that will do". That's -24 for the hold from 06:00 to 06:44,
since the arm then cools for 16 minutes to -40. The program prints "at -23.5". The plan is safe and
costs the same. This was only seen with a `hold_w` of 0.

### Known gaps, for the owner to decide
README.md allows each of these, so they aren't counted as bugs. The missions are examples/sol.json
with just the activities given, and no `battery_wh` unless one is named.

1. **A battery that pays for the program's own plan can still drop a priority 1 activity.**

       [{"name": "Unstow", "priority": 3, "minutes": 10, "motor_w": 10, "joints": ["shoulder"],
         "earliest_start": "08:07", "latest_end": "08:27"},
        {"name": "Drive", "priority": 1, "minutes": 20, "motor_w": 90, "joints": ["drive"],
         "latest_end": "08:37", "after": [{"activity": "Unstow", "max_wait_minutes": 30}]}]

   Both run, for 164.73 Wh. With a `battery_wh` of 165, 175 or 183, Drive is dropped: "no start in its
   window keeps its waits". Nothing tells the user that the battery is the cause. It also happens
   without `after`:

       [{"name": "Dig", "priority": 1, "minutes": 90, "motor_w": 10,
         "joints": ["shoulder", "steering"], "latest_end": "06:55"},
        {"name": "Turn", "priority": 1, "minutes": 90, "motor_w": 25, "joints": ["steering"],
         "earliest_start": "05:55", "latest_end": "08:35"}]

   Both run, for 300.47 Wh. With 305 Wh, Turn is dropped as "49.64 Wh short". Of the 4,864 days, 124
   lost an activity on a battery that was just enough, and 61 of those blamed the waits. None lost one
   without a battery limit.

2. **Two activities in one zone can miss a shared warm-up, and take a third more energy.**

       [{"name": "Turn", "priority": 1, "minutes": 20, "motor_w": 90, "joints": ["steering"],
         "latest_end": "04:55"},
        {"name": "Creep", "priority": 1, "minutes": 20, "motor_w": 10, "joints": ["drive"],
         "earliest_start": "03:55", "latest_end": "09:25"}]

   The wheels are warmed twice, for starts at 00:42 and 09:05, and the total is 182.53 Wh. Narrow
   Creep's `latest_end` to 05:00, and both start at 03:55, for 137.33 Wh.

3. **A drop can blame a zone that the activity doesn't use.** With a `power_limit_w` of 120:

       [{"name": "Drill", "priority": 1, "minutes": 240, "motor_w": 90, "joints": ["drill"],
         "earliest_start": "13:00", "latest_end": "17:00"},
        {"name": "Pan", "priority": 2, "minutes": 240, "motor_w": 25, "joints": ["pan"],
         "earliest_start": "13:00", "latest_end": "17:00"}]

   Pan only uses the mast, and is rightly dropped, but for "arm can't be warmed into range". The
   timeline above it shows the arm in range. What's short is power, and at 127 W both run. Should the
   reason say so?

4. **Slow zones with a tight battery can take a minute.** In bug 1's script, use rates of 0.251 and
   0.013, with `hold_w` in the same way, and 50 activities with priorities 1 to 50 and no `after`. That
   takes 58 s in three zones, and 1.6 s with no battery limit. README.md has 6 to 25 s for twelve.
