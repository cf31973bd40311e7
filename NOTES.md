# Notes

## Open questions about the spec
None.

## Rules that must always hold
1. Every joint is within its allowed temperature range for the whole of its movement, and at least
   the mission's margin above its own minimum. Exactly the margin is enough.
2. Heaters and motors together never exceed the power limit in any minute.
3. An activity is never dropped while a lower-priority one holds a slot or energy that would serve
   it. A slot is any start in its window that keeps its waits, and at which it could run if the
   lower priorities made way (rule 13) and the others stayed put. One is looked for before any
   lower-priority activity can move the others, and again at the end. Where heaters compete for
   power, finding one is a best effort. If something that it needs is dropped too, they're tried
   together with lower priorities gone, and finding those starts is also a best effort.
4. The plan never spends more energy than the battery has for it.
5. An activity runs whole and inside its window, and no joint does two things at once.
6. A heater never warms a joint past its maximum, whether the joint is moving or idle. The air may
   take an idle joint past it, even after a warm-up's head start.
7. No heater spends energy that another heating of that zone alone would save, with the movements
   as printed and the power that motors and other heaters leave it.
8. Where heaters don't compete for power, an activity is dropped for the battery only if no start
   that keeps its waits and no heating would pay for it, with lower priorities gone and the others
   staying put. The shortfall that's printed is then the least possible. In any mission, it's the
   least that the activity's appeal found, and it would be enough with the others where they're
   printed.
9. Each activity is either on the timeline or listed once as dropped.
10. Listing the zones in another order never changes what runs, when it runs, any zone's heating or
    any shortfall. Where zones tie, their names settle it.
11. A zone that no activity uses is no rival for power, so it never excuses a drop or an overstated
    shortfall.
12. An activity never runs unless all that it follows runs and has ended, with every wait inside its
    limits.
13. While a follow-up runs, all that it needs counts at its priority, where that's higher than their
    own. So when lower priorities make way for an activity, whatever it needs stays, and so does
    whatever a remaining activity needs.
14. An activity never displaces a higher-priority one for the sake of a follow-up that doesn't run.
15. If the air turns out colder than the forecast, at any times and by no more than the margin, the
    plan as printed still moves no joint below its minimum.
16. With up to 20 activities, a battery that pays for the plan made without a battery limit keeps the
    same activities, or better ones by priority. Exactly enough is enough.
17. No drop says that a zone is too hot or can't be warmed unless the activity has a joint there.

## Other rules
- Two activities may run at once, if they share no joint and the power limit allows it.
- Warming and cooling rates are constant degrees per minute.
- One activity is worth more than any number of lower-priority ones. Between equal priorities, the
  one that's first in the file is placed first. What it needs is placed with it. But a follow-up
  that only fits with a pause to warm up is placed after its equals, and before any lesser one.
- A choice of activities is only better than another if, at the highest priority where they differ,
  it has all that the other has.
- A kept activity may be moved inside its window to make room for a lesser one, even if that takes
  more energy. That includes making room for its own follow-up.
- Of the starts that are tried and take the same energy, an activity is placed at the one with the
  warmest air, and then the earliest. Not all are tried, so a warmer one may be missed. If it has to
  be packed in with others, it may be placed earlier.
- Two activities only both move to share a warm-up if that saves energy.
- Linked activities slide together, and a chain with fixed waits slides as one. Other activities may
  run during a wait, and zones may cool.
- Between heatings that take the same energy, a zone gets the one with the fewest warm-ups, then
  the fewest holds, and then the latest heat. Each setpoint is the lowest that will do, unless the
  heater takes 0 W.
- Unbroken warming is one line, whose setpoint is the temperature that it ends at, unless the heater
  takes 0 W.
- A heater that's on is charged its full power for the whole minute. Motors give off no heat.
- A window that's shorter than its activity, or reaches outside the forecast, is a mistake in the
  mission and not a drop. So are an unknown field, an unknown joint and a repeated name.
- In `after`, an unknown name, a name given twice, a most below the least and a circle are mistakes.
  Waits that the windows can't meet cause a drop.
- A dropped follow-up blames the first dropped activity in its list, unless something other than the
  battery rules out its whole window even without its own list. What it needs then makes way like
  any lesser activity, but other follow-ups that run still lend their priorities. If all of its list
  runs, it blames its waits if they leave no start, and otherwise whatever rules out the starts that
  keep them.
- A margin that's wider than a joint's range causes a drop, and isn't a mistake in the mission. The
  zone "can't be warmed into range", except at starts where it would be too hot anyway.
- Temperatures are from -273.15 to 1,000 °C, rates up to 1,000 °C a minute, powers up to 1 MW, and
  the battery up to 1 GWh.
- Each line's energy is rounded by itself, so the lines may not add up to the total's last digit.
- Where two zones can't warm at once, each is tried as the one that warms first and waits. Beyond
  that, and among three or more zones, sharing tight power is a best effort.
- The report lists zones in the file's order.
