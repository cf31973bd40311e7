# Rover Warm-Up Planner

A Mars rover's joints must be warm before they move, and heating them takes energy from science.
`warmup` plans one day's movements and heater periods so as to save that energy. You give it a
temperature forecast, the rover's heater zones and a list of activities with priorities. It slides
the activities toward warmer hours and each other's warm-ups, and gives each zone its cheapest
heating. Then it prints a timeline, an energy budget and the activities that it had to drop.

## Planning a day

Save this mission as `morning.json`. It has one heater zone and three activities.

```json
{
  "power_limit_w": 100,
  "battery_wh": 25,
  "forecast": [{"time": "06:00", "air_c": -70}, {"time": "08:00", "air_c": -50}],
  "zones": [
    {"name": "arm", "warm_w": 60, "hold_w": 12, "warming_c_per_min": 2, "cooling_c_per_min": 1,
     "joints": [{"name": "shoulder", "min_c": -40, "max_c": 50}]}
  ],
  "activities": [
    {"name": "Drill", "priority": 1, "minutes": 10, "motor_w": 60, "joints": ["shoulder"]},
    {"name": "Brush", "priority": 2, "minutes": 5, "motor_w": 24, "joints": ["shoulder"]},
    {"name": "Survey", "priority": 3, "minutes": 10, "motor_w": 12, "joints": ["shoulder"],
     "latest_end": "06:40"}
  ]
}
```

Then build the program, and give it the file. To read standard input, give it `-` instead.

```sh
stet build
tmp/main morning.json
```

It prints this plan.

```text
TIMELINE
  Start  End    Do    What    W     Wh  Temperature (°C)
  07:38  07:45  warm  arm    60   7.00  from -53.7 to -40
  07:45  08:00  hold  arm    12   3.00  at -40
  07:45  07:50  MOVE  Brush  24   2.00  arm -40
  07:50  08:00  MOVE  Drill  60  10.00  arm -40

ENERGY BUDGET
  Heating arm   10.00  Wh
  Motors        12.00  Wh
  Total         22.00  Wh
  Battery left   3.00  Wh of 25.00
  Peak power       72  W of 100

DROPPED
  Activity  Priority  Why
  Survey           3  the battery is 15.00 Wh short
```

Brush and Drill share one warm-up, in the warmest part of the morning. Survey has to end by 06:40,
so it would need a warm-up of its own, which the battery can't pay for.

A heater is off whenever it isn't listed. A movement's line gives the lowest and highest temperature
of each zone that it uses. [examples/sol.json](examples/sol.json) is a whole day with three zones,
and [examples/sol.txt](examples/sol.txt) is its plan.

The exit code is 0 for a plan, even one that drops activities. It's 1 for a mistake in the mission,
2 for a wrong command line or an unreadable file, and 3 if output was lost.

## Is a plan safe?

Yes, if the forecast and the rates in the mission are right. Every plan is checked against these
rules before it's printed.

- Every joint is in its range, and at least your margin above its minimum, for its whole movement.
- Heaters and motors together are within the power limit in every minute, and within the battery.
- Each activity is inside its window, and no joint does two things at once.
- No activity runs unless all that it follows runs and has ended, with every wait inside its limits.
- No heater is set above the maximum of any joint in its zone, or gives any heat in a minute that
  ends above it. The air can still take an idle joint past its maximum.

It's proved that no plan is made without passing these checks, and that they pass nothing which
breaks the rules. It's only tested that the planner always passes them, and that the printed text
matches the plan. If a check ever failed, the program would print no plan, and exit with code 101.

A safe plan isn't always the best one. The program may miss a cheaper plan, or drop an activity that
could have run. [Best efforts and limits](#best-efforts-and-limits) says when, and how often.

## The mission file

Times run from `00:00` to `24:40`, the length of a sol. Minutes and priorities are whole, and other
numbers have up to three decimal places.

| Field | Meaning |
|-|-|
| `power_limit_w` | The most that heaters and motors may draw together. |
| `margin_c` | Optional, from 0 to 50, and otherwise 0. How many degrees above its `min_c` each joint is kept while it moves. |
| `battery_wh` | Optional. The most energy that they may use all day. |
| `forecast` | Readings of `time` and `air_c`, joined by straight lines. The day runs from the first to the last. |
| `zones` | Each has a `name`, one heater, and `joints` that share its temperature. The report lists them in this order, which affects nothing else. |
| &emsp;`warm_w`, `warming_c_per_min` | The heater's power while it warms the zone, and how fast the zone then rises. |
| &emsp;`hold_w` | Its power while it only stops the zone from cooling. At most `warm_w`. |
| &emsp;`cooling_c_per_min` | How fast an unheated zone moves toward the air's temperature, down or up. |
| &emsp;`start_c` | Optional. The zone's temperature as the day begins, or else the air's. |
| &emsp;`joints` | Each has a `name`, and the `min_c` and `max_c` between which it may move. |
| `activities` | Each has a `name`, a length in `minutes`, a `motor_w` and the names of its `joints`. |
| &emsp;`priority` | 1 is the highest. |
| &emsp;`earliest_start`, `latest_end` | Optional. Its window, which is otherwise the whole day. |
| &emsp;`after` | Optional. The activities that it follows, which may be later in the file. |

### A margin for colder air

Without a margin, a plan takes each joint right down to its minimum, and relies on the forecast
being right. With `"margin_c": 3`, the air may turn out up to 3 °C colder than the forecast, at any
times, and the plan as printed still moves no joint below its `min_c`. Zones may start the day that
much colder too. A margin doesn't protect against warmer air taking a joint past its `max_c`, or
against wrong warming and cooling rates.

Idle joints need no margin. The heater makes up what the air doesn't give, so a margin costs energy,
and an activity that can't have it is dropped. The report's temperatures still go by the forecast as
given.

### Following other activities

    "after": [{"activity": "Drill", "min_wait_minutes": 5, "max_wait_minutes": 30}]

An activity with such a list is a *follow-up*. It *needs* those in its list, and all that they need,
and only runs if they all do. Its *wait* runs from the named activity's end to its own start. Both
limits are optional and inclusive, from 0 to 1480. By default the least is 0, and there's no most.
Other activities may run during a wait, even on the same joints, unless their own `after` or window
keeps them out.

While a follow-up runs, all that it needs counts at its priority, where that's higher than their
own. If it's dropped, they run or not on their own merits.

## Why an activity is dropped

Before an activity is dropped, it's tried again at every start in its window that keeps its waits.
For that, the lower priorities make way, and the other activities stay put. Whatever it needs stays
too, and so does whatever a remaining activity needs. The report then says what still ruled it out.

| The report says | What it means |
|-|-|
| `the battery is 15.00 Wh short` | It would fit, and could run on that much more. The shortfall includes any margin's heat. |
| `its joints are busy with Drill` | Drill has one of its joints at those times. |
| `motors would pass the power limit` | The motors alone would draw too much. |
| `arm is too hot` | One of its joints in that zone would be above its maximum. |
| `arm can't be warmed into range` | One of its joints in that zone can't be made or kept warm enough. |
| `it would leave too little power to heat arm` | It doesn't use that zone, but its motors would take the power that the zone needs. |
| `there's too little power for all the heaters` | No way was found for the zones' heaters to share the power. |
| `it needs Drill, which is dropped` | Drill is the first dropped activity in its `after`. |
| `no start in its window keeps its waits` | The activities that it follows all run, but end too early or too late for it as they're printed. |

If different things rule out different starts, the report joins them with `at other times`.

A follow-up that needs a dropped activity says so, unless something other than the battery would
rule out its whole window even without its `after`. Then that's given instead. If all of its list
runs, it blames its waits if they leave it no start, and otherwise whatever rules out the starts
that keep them.

## What else is proved, and what is only tested

The rules are stated as the claims on `Plan`, in [src/planner.stet](src/planner.stet).

**These are checked on every run,** just as the rules of safety are, and the checks are proved.
- No zone could be heated for less, with the movements and the other heaters as they're planned.
- No dropped activity has a safe start with the heaters as they're planned, even if the lower
  priorities make way as described above.
- An activity that's dropped for the battery would have such a start if the shortfall were added.
- Unless heaters [compete for power](#heaters-that-compete-for-power), no other heating would give a
  dropped activity such a start, and no smaller shortfall would do.

**These are proved, and need no check.**
- A safe plan moves no joint below its minimum, in any air and from any starting temperatures that
  are never colder than the mission's by more than the margin.
- With up to 20 activities, a battery that pays for the plan made without `battery_wh` keeps the
  same activities or better ones: if it loses any, it gains one of higher priority. Exactly enough
  is enough, going by the total before it's rounded for printing.
- The plan lists as dropped exactly the activities that have no start, each once.
- If a drop blames only busy joints, the motors' power or named zones, no heating and no battery
  would give it a start. If something in its list is dropped too, that holds even without its
  `after`.
- No drop calls a zone too hot or too cold unless the activity has a joint there.
- "It needs Drill" names the first dropped activity in its list. "No start in its window keeps its
  waits" is true, and is only said if all of its list runs.
- A drop's shortfall is the least of those that were worked out when it was last tried.
- Rearranging never loses an activity, and a dropped one that wins a place only displaces lower
  priorities. So the planner's rounds can't go on forever.
- An unheated zone moves toward the air at its cooling rate. A heater holds it, or warms it at its
  full rate, as far as the setpoint and no further, and is never undercharged for that.
- Once the JSON is decoded, a mission that's accepted has the file's limits, margin, zones, joints,
  activities, windows and waits. Its air is on the forecast's lines, or under 0.001 °C colder.
- The timeline is made from every heater period and movement of the plan and from nothing else, in
  order of time. The zones' and the motors' energies add up to the total, before rounding.

**These are only tested.**
- A plan is always made, in the time and memory given below. In particular, nothing proves that the
  loops end which give each zone in turn its cheapest heating, which swap zones' turns, which widen
  the search for an activity's cheapest start, and which pair activities up for a dropped one.
- Listing the zones in another order changes no start, no heating and no shortfall.
- A zone has the fewest warm-ups of its cheapest heatings, each on one line. This agreed with a
  search of every possible heating.
- The starts save energy, and ties are settled as [NOTES.md](NOTES.md) says.
- Other activities are moved to make room for one, and lesser ones don't move them into its way.
- Linked activities slide together, and a follow-up is placed with what it needs.
- A drop names the right causes and the zone that's in trouble, and a follow-up gets the first
  reason that applies. The program stops rather than say "too little power for all the heaters"
  where they don't compete, but that check isn't proved.
- The JSON and its times are decoded correctly. A whole file is only refused for a real mistake, and
  each mistake in `after` or `margin_c` is refused.
- The printed text is right. Tests read plans back from it, and replay them in two separately
  written models.

## Best efforts and limits

None of these makes a plan unsafe. But the first two are gaps in the rule that no activity is
dropped while a lesser one holds its slot.

### Heaters that compete for power

Heaters *compete* if two or more zones may need heat, and in some minute the power limit wouldn't
cover warming them all, beside the planned motors and the dropped activity's. Any minute of the day
counts, so this is true of many missions, including examples/sol.json. A zone may need heat if an
activity uses it, and its starting temperature or the air is too cold for any of its joints, even
one that never moves. For a joint that does move, that includes the margin.

Such zones take their turns in order of name. Each is also tried with first pick of the power, and
where two can't warm at once, either is tried as the one that warms first and waits. But that's only
done at one or two of a dropped activity's starts, and another start or way of sharing might do
better. So an activity may be dropped that could have run, even while a lesser one runs, and a
shortfall may be overstated.

In power-starved missions of two zones and 24 minutes, the planner misses a fit for under 1 drop in
100 without a battery limit. If the battery is only just enough for an activity, it drops that under
2 times in 100. With three zones, even a priority 1 activity can lose its slot to a lesser one, and
a higher power limit can drop an activity that a lower one keeps. In one trial, 3 of 337 drops of a
priority 1 activity went away with less power, and all three had three zones.

### A follow-up that's dropped with its needs

The promises about slots and shortfalls are for a follow-up whose needs are all running. Otherwise
it's tried together with them, with lower priorities gone, at a sample of its starts and with its
needs as close to it as they can be. If nothing fits that way, each step of the chain waits until it
has had time to warm up. So it may be dropped though some arrangement would fit, and lesser ones may
then run in its place. These rates come from a search of every start and heating, in 24-minute
missions with two to four linked activities.

| Mission | Missed |
|-|-|
| One zone, no battery limit, the follow-up first in priority | none of about 900 |
| The same, with a battery that's only just enough | under 2 in 100 |
| Two zones that compete for power, no battery limit | under 1 in 100 |
| One zone, no battery limit, any priorities, with room for all of up to three activities | none of about 750 |
| The same with four (measured once, and not a test) | about 1 in 100 |

For whole days with tight power, [test/pauses.py](test/pauses.py) draws chains that are known to fit
with a pause, alone on the rover of examples/sol.json at 110 to 130 W. Under 1 in 100 is missed:
none of 114 chains of two, none of 187 of three, and none of 197 of four (measured once, and not a
test).

### Sharing a warm-up

Each two activities in a zone are tried starting together and back to back, at a sample of times,
and the cheaper plan is taken. [slow/pairs.py](slow/pairs.py) compares whole days of two activities
with plans that pin them in those ways, every ten minutes.

| Rover | Days | Cost more | By over 1% | Worst |
|-|-|-|-|-|
| That of examples/sol.json | 382 | 2 | 0 | 0.3% |
| With a zone that's cheaper to let coast than to hold | 383 | 5 | 1 | 1.8% |

### Other limits

- The search for starts is local, so moving several activities at once might make a cheaper plan.
  Only a few arrangements are tried, so a drop might fit if the others started at other times.
- A shortfall is enough with the other activities where they're printed. A new run on that larger
  battery may start them elsewhere, or keep different ones, and drop the activity again.
- A mission of over 20 activities isn't planned again without its battery limit, and its activities
  are only paired up once all have been placed. So it may drop one that the unlimited plan would
  keep and the battery would pay for.
- Of equally cheap starts, the search may miss the one with the warmest air. It may also take one
  that puts a joint right at its maximum, where any warmer air would take it out of range.
- With a `warm_w` of 0, one warm-up may be printed on two lines, with a setpoint that it doesn't
  reach. With a `hold_w` of 0, a hold's setpoint may be higher than it needs to be. Both are safe,
  and cost nothing.

### Time and memory

The program sets no limit of its own on either, but its scripts hold missions of up to 50 activities
to half a minute and 2 GB. The times below were measured on four cores. A slower machine can miss
the half a minute with the slowest of these missions, and even.json has taken up to 42 seconds on
one.

Twenty activities in 5 zones take 1 to 3 seconds, and 50 in 12 zones take 4 to 14 seconds. A hundred
in 16 zones, which is nearly twice what fits in a day, take about 40 seconds.

Two kinds of zone have far more heatings to compare, though their heating is still exactly the
cheapest. *Slow* ones both warm and cool very slowly, at under 0.4 and 0.05 °C a minute. In *even*
ones, warming and holding cost about the same per degree.

| Mission | Time | Memory | Held to the limits by |
|-|-|-|-|
| One even zone, kept warm for 20 hours ([long.json](test/missions/long.json)) | 5 s | 0.4 GB | [slow/drawn_rates.py](slow/drawn_rates.py) |
| 50 activities in 12 slow zones ([slow.json](test/missions/slow.json)) | 10 s | 0.3 GB | The same |
| 50 activities in 12 even zones ([even.json](test/missions/even.json)) | 22 to 29 s | 0.6 GB | The same |
| Nine drawn missions of 50 activities in 12 slow or even zones | 4 to 25 s | up to 0.5 GB | The same |
| 12 even zones, all kept warm for 20 hours | 20 s | 1.5 GB | Nothing |
| 24 missions of 50 activities in 12 ordinary zones, with 30 in chains of three | 2 to 20 s | under 0.1 GB | [slow/chains.py](slow/chains.py) |
| 40 or 50 activities in three slow or even zones, on a battery that can't finish them | 2 to 25 s | up to 0.5 GB | [slow/tight_batteries.py](slow/tight_batteries.py), for 12 such missions |

Of the missions with chains, those with no windows take longest. On a tight battery, it's one long
chain whose priorities rise.

## Working on the program

The top of [src/planner.stet](src/planner.stet) lists the planner's stages, and [NOTES.md](NOTES.md)
has the rules that a change has to keep. These commands prove the claims and run the tests.

    stet prove --thorough
    stet test --thorough --scripts

A module's tests are beside it. Those of whole plans are in src/plans/, and those of the printed
text are in src/printed/. The scripts in test/ run the built program, and hold eight large missions
to half a minute and 2 GB, one at a time. Without `--thorough` they get a development build, which
takes over twice as long and can miss that limit. The scripts in slow/ are run by hand, as the top
of each one shows. Both kinds share the code in test/helpers/.
