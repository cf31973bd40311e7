# Rover Warm-Up Planner

`warmup` places a Mars rover's movements and heater periods through one day. It takes activities in
order of priority, and slides them toward warmer hours and each other's warm-ups. Each zone then gets
the heating that takes the least energy, whether that means holding it, letting it cool, or warming
it past a joint's minimum and coasting.

    stet build                   # writes tmp/main
    tmp/main examples/sol.json   # or - for standard input

```
TIMELINE
  Start  End    Do    What               W      Wh  Temperature (°C)
  07:28  07:45  warm  mast              30    8.50  from -75.3 to -50
  07:45  08:20  hold  mast               5    2.92  at -50
  07:45  08:00  MOVE  Frost survey      10    2.50  mast -50
  08:00  08:20  MOVE  Call Earth        15    5.00  mast -50
  14:19  14:26  warm  arm               70    8.17  from -26.6 to -19.6
  14:26  15:26  MOVE  Drill sample      90   90.00  arm -20 to -19.6
  14:27  15:26  hold  arm               12   11.80  at -20
  15:26  15:46  MOVE  Photograph hole   25    8.33  arm -28 to -20
  15:46  17:01  MOVE  Drive to ridge   110  137.50  wheels -44.1 to -35.1, mast -44.1 to -35.1
  17:59  18:00  warm  mast              30    0.50  from -51.2 to -50
  18:00  18:25  hold  mast               5    2.08  at -50
  18:00  18:25  MOVE  Sunset panorama   10    4.17  mast -50

ENERGY BUDGET
  Heating wheels    0.00  Wh
  Heating arm      19.97  Wh
  Heating mast     14.00  Wh
  Motors          247.50  Wh
  Total           281.47  Wh
  Battery left     68.53  Wh of 350.00
  Peak power         110  W of 180

DROPPED
  Activity          Priority  Why
  Night microscopy         6  the battery is 15.22 Wh short
```

A heater is off whenever it isn't listed. A movement's line gives the lowest and highest temperature
of each zone that it uses. The exit code is 0 for a plan, even one that drops activities, 1 for a
mistake in the mission, 2 for a wrong command line or an unreadable file, and 3 if output was lost.

## The mission file

[examples/sol.json](examples/sol.json) is a whole one. Times run from `00:00` to `24:40`, the length
of a sol. Minutes and priorities are whole, and other numbers have up to three decimal places.

| Field | Meaning |
|-|-|
| `power_limit_w` | The most that heaters and motors may draw together. |
| `margin_c` | Optional, from 0 to 50, and otherwise 0. How many degrees above its `min_c` each joint is kept while it moves. |
| `battery_wh` | Optional. The most energy that they may use all day. |
| `forecast` | Readings of `time` and `air_c`, joined by straight lines. The day runs from the first to the last. |
| `zones` | Each has a `name`, one heater, and `joints` that share its temperature. Their order only affects the order in the report. |
| &emsp;`warm_w`, `warming_c_per_min` | The heater's power while it warms the zone, and how fast the zone then rises. |
| &emsp;`hold_w` | Its power while it only stops the zone from cooling. At most `warm_w`. |
| &emsp;`cooling_c_per_min` | How fast an unheated zone moves toward the air's temperature, down or up. |
| &emsp;`start_c` | Optional. The zone's temperature as the day begins, or else the air's. |
| &emsp;`joints` | Each has a `name`, and the `min_c` and `max_c` between which it may move. |
| `activities` | Each has a `name`, a length in `minutes`, a `motor_w` and the names of its `joints`. |
| &emsp;`priority` | 1 is the highest. |
| &emsp;`earliest_start`, `latest_end` | Optional. Its window, which is otherwise the whole day. |
| &emsp;`after` | Optional. The activities that it follows, which may be later in the file. |

### A margin for colder air

    "margin_c": 3

Without a margin, a plan takes each joint right down to its minimum, and relies on the forecast being
right. With one, the air may turn out colder than the forecast, at any times and by up to the margin,
and the plan as printed still moves no joint below its `min_c`. Zones may start the day that much
colder too. It doesn't protect against warmer air taking a joint past its `max_c`, or against wrong
warming and cooling rates.

From the start of a movement to its end, each joint that it uses is at least the margin above its own
`min_c`. Idle joints need none. The heater makes up what the air doesn't give, so a margin costs
energy, and a shortfall includes it. An activity that can't have its margin is dropped, for the usual
reasons. The report's temperatures still go by the forecast as given.

### Following other activities

    "after": [{"activity": "Drill", "min_wait_minutes": 5, "max_wait_minutes": 30}]

An activity *needs* those in its list, and all that they need, and only runs if they all do. Its
*wait* runs from the named activity's end to its own start. Both limits are optional and inclusive,
from 0 to 1480. By default the least is 0, and there's no most. Other activities may run during a
wait, even on the same joints, unless their own `after` or window keeps them out.

While a follow-up runs, all that it needs counts at its priority, where that's higher than their own.
If it's dropped, they run or not on their own merits. It's then given the first of these reasons:
1. `it needs Drill, which is dropped`, for the first such in its list. But if something other than the
   battery would rule out its whole window even without its `after`, that's given instead.
2. `no start in its window keeps its waits`, from the others as they're printed.
3. Whatever rules out the starts that do keep its waits.

### A zone that's blamed for a drop

A drop only says that a zone `is too hot` or `can't be warmed into range` if the activity has a joint
there. If its motors would take the power that some other zone needs, it says `it would leave too
little power to heat arm`.

## How far to trust a plan

The rules are the claims on `Plan`, in [src/planner.stet](src/planner.stet). They speak of the
mission and the schedule. That the printed text matches the schedule is only tested. Two terms are
used below:

- A dropped activity *could run* if it has a safe start that keeps its waits, with the lower-priority
  activities gone and the others staying put. Whatever it needs stays too, and so does whatever a
  remaining activity needs. A follow-up that's dropped keeps nothing in place for anyone else.
- Heaters *can compete* if two or more zones may need heat, and in some minute the power limit
  wouldn't cover warming them all, beside the planned motors and the dropped activity's. Any minute
  of the day counts, so this is true of many missions, including the example. A zone may need heat if
  an activity uses it, and its starting temperature or the air is too cold for any of its joints,
  even one that never moves. For a joint that does move, that includes the margin.

**Checked on every run.** It's proved that no plan is made without passing these checks, and that
they pass nothing which breaks the rule. It's only tested that the planner always passes them. If it
didn't, the program would stop with exit code 101.
- Every joint is in its range, and at least the margin above its minimum, from the start of its
  movement to the end.
- Heaters and motors together are within the power limit in every minute, and within the battery.
- Each activity is inside its window, and no joint does two things at once.
- No activity runs unless all that it needs runs and has ended, with every wait inside its limits.
- No heater is set above the maximum of any joint in its zone, moving or idle, or gives any heat in
  a minute that ends above it. The air can still take an idle joint past its maximum.
- No zone could be heated for less, with the movements and the other heaters as they're planned.
- No dropped activity could run with the heaters as they're planned.
- Where heaters can't compete, no dropped activity could run with any other heating either.
- An activity that's dropped for the battery could run if the shortfall were added to it. Where
  heaters can't compete, it couldn't on any less. But a new run on that battery may start the others
  elsewhere, or keep different ones, and drop it again.

So the rule that no activity is dropped while a lesser one holds its slot has two gaps: where heaters
can compete, and where something that it needs is dropped too. Both are a best effort, as set out
below. [REVIEWS.md](REVIEWS.md) has a mission with three competing zones that drops a priority 1
activity needlessly.

**Proved, with no check needed:**
- A plan that passes those checks moves no joint below its minimum, in any air and from any starting
  temperatures that are never colder than the mission's by more than the margin.
- With up to 20 activities, a battery that pays for the plan made without `battery_wh` keeps the same
  activities or better ones: if it loses any, it gains one of higher priority. Exactly enough is
  enough, going by the total before it's rounded for printing.
- An activity that's dropped for busy joints, motor power, a zone that's too hot or too cold, or one
  that it would leave too little power to heat, and for nothing else, couldn't run with any heating
  on any battery. If something in its list is dropped too, it couldn't even without its `after`.
- No drop calls a zone too hot or too cold unless the activity has a joint there.
- "It needs Drill" names the first dropped activity in its list. "No start in its window keeps its
  waits" is true, and is only said if all of its list runs.
- An *appeal* tries a dropped activity again, with the lower-priority ones gone. It gives the least
  of the shortfalls that it works out. Where heaters compete, that's at only one or two starts.
- The plan lists as dropped exactly the activities that have no start, each once.
- Rearranging never loses an activity, and an appeal only displaces those of lower priority than its
  winner. So the planner's rounds can't go on forever.
- An unheated zone moves toward the air at its cooling rate. A heater holds it, or warms it at its
  full rate, as far as the setpoint and no further, and is never undercharged for that.
- Once the JSON is decoded, a mission that's accepted has the file's limits, margin, zones, joints,
  activities, windows and waits. Its air is on the forecast's lines, or under 0.001 °C colder.
- The timeline is made from every heater period and movement of the schedule and from nothing else,
  in order of time. The zones' and the motors' energies add up to the total, before rounding.

**Only tested:**
- That a plan is always made, in the time and memory given below. In particular, nothing proves that
  the loops end which give each zone in turn its cheapest heating, which swap zones' turns, which
  widen the search for an activity's cheapest start, and which pair activities up for a dropped one.
- That listing the zones in another order changes no start, no heating and no shortfall.
- That a zone has the fewest warm-ups of its cheapest heatings, each on one line. This agreed with a
  search of every possible heating.
- That the starts save energy, and how ties are settled. That search is local, so moving several
  activities at once might make a cheaper plan.
- That other activities are moved to make room for one, and that lesser ones don't move them into its
  way. Only a few arrangements are tried, so a drop might fit if the others started at other times.
- That linked activities slide together, and that a follow-up is placed with what it needs.
- Which causes a drop names, that the zone they name is the one in trouble, and that a follow-up gets
  the first reason that applies. The program stops rather than say "too little power for all the
  heaters" where they can't compete, but that check isn't proved.
- Decoding the JSON and its times, that a whole file is only refused for a real mistake, and that
  each mistake in `after` or `margin_c` is refused.
- The printed text. Tests read plans back from it, and replay them in two separately written models.

**Sharing tight power among zones is a best effort.** Zones take their turns in order of name. Each
is also tried with first pick of the power, and where two can't warm at once, either is tried as the
one that warms first and waits. But that's only done at one or two of a dropped activity's starts,
and another start or way of sharing might do better. So an activity may be dropped that could have
run, even while a lesser one runs, and a shortfall may be overstated. In power-starved missions of two
zones and 24 minutes, the planner misses a fit for under 1 drop in 100 without a battery limit. If
the battery is only just enough for an activity, it drops that under 2 times in 100.

**Finding starts for a follow-up and its needs together is a best effort too.** The promises about
slots and shortfalls are for a follow-up whose needs are all running. Otherwise it's tried together
with them, with lower priorities gone, at a sample of its starts and with its needs as close to it as
they can be. If nothing fits that way, each step of the chain waits until it has had time to warm up.
So it may be dropped though some arrangement would fit, and lesser ones may then run in its place.
Against a search of every start and heating, in 24-minute missions with two to four linked
activities:

| Mission | Missed |
|-|-|
| One zone, no battery limit, the follow-up first in priority | none of about 900 |
| The same, with a battery that's only just enough | under 2 in 100 |
| Two zones that compete for power, no battery limit | under 1 in 100 |
| One zone, no battery limit, any priorities, with room for all of up to three activities | none of about 750 |
| The same with four (measured once, and not a test) | about 1 in 100 |

For whole days with tight power, [test/pauses.py](test/pauses.py) draws chains that are known to fit
with a pause, alone on the example's rover at 110 to 130 W. Under 1 in 100 is missed: none of 114
chains of two, none of 187 of three, and none of 197 of four (measured once, and not a test).

**Sharing a warm-up is a best effort.** Each two activities in a zone are tried starting together and
back to back, at a sample of times, and the cheaper plan is taken. [slow/pairs.py](slow/pairs.py)
compares whole days of two activities with plans that pin them in those ways, every ten minutes:

| Rover | Days | Cost more | By over 1% | Worst |
|-|-|-|-|-|
| The example's | 382 | 2 | 0 | 0.3% |
| With a zone that's cheaper to let coast than to hold | 383 | 5 | 1 | 1.8% |

**Beyond 20 activities, a battery that's enough is a best effort.** Such a mission isn't planned again
without its battery limit, and its activities are only paired up once all have been placed. So it may
drop one that the unlimited plan would keep and the battery would pay for.

**Other limits,** for which REVIEWS.md has missions:
- With three zones that share tight power, a higher power limit can drop an activity that a lower one
  keeps. The miss rates above are for two.
- Of equally cheap starts, the search may miss the one with the warmest air. It may also take one that
  puts a joint right at its maximum.
- With a `warm_w` of 0, one warm-up may be printed on two lines, with a setpoint that it doesn't reach.
  With a `hold_w` of 0, a hold's setpoint may be higher than it needs to be. Both are safe, and free.

## Time and memory

On four cores, 20 activities in 5 zones take 1 to 3 seconds, 50 in 12 zones take 4 to 14 seconds, and
100 in 16 zones, which is nearly twice what fits in a day, take about 40 seconds. Two kinds of
zone have far more heatings to compare: *slow* ones, which both warm and cool very slowly (under 0.4
and 0.05 °C a minute), and *even* ones, whose warming and holding cost about the same per degree.
Their heating is still exactly the cheapest. These were measured on four cores:

| Mission | What it has | Time | Memory |
|-|-|-|-|
| [long.json](test/missions/long.json) | one even zone, kept warm for 20 hours | 5 s | 0.4 GB |
| [slow.json](test/missions/slow.json) | 50 activities in 12 slow zones | 10 s | 0.3 GB |
| [even.json](test/missions/even.json) | 50 activities in 12 even zones | 22 to 29 s | 0.6 GB |
| Nine drawn ones | 50 activities in 12 slow or even zones | 4 to 25 s | up to 0.5 GB |
| long.json's zone 12 times | 12 even zones, all kept warm for 20 hours | 20 s | 1.5 GB |

The program sets no limit of its own on either. [slow/drawn_rates.py](slow/drawn_rates.py) holds all
but the last of these to half a minute and 2 GB.

Fifty activities in 12 ordinary zones, thirty of them in chains of three, take 2 to 20 seconds and
under 0.1 GB. Chains with no windows take longest. [slow/chains.py](slow/chains.py) holds 24 such
missions to half a minute and 2 GB.

Forty or fifty activities in three slow or even zones, on a battery that can't finish them, take 2 to
25 seconds and up to 0.5 GB. One long chain whose priorities rise takes longest.
[slow/tight_batteries.py](slow/tight_batteries.py) holds 12 such missions to half a minute and 2 GB.

The scripts in test/ hold eight large missions to half a minute and 2 GB, one at a time. Run them by
`stet test --thorough --scripts`. Without `--thorough` they get a development build, which takes over
twice as long and can miss that limit.
