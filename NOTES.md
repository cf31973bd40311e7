# Notes

## Open questions about the spec
None.

## Rules that must always hold
1. **Temperature.** For the whole of its movement, every joint is within its allowed range, and at
   least the mission's margin above its own minimum. Exactly the margin is enough. So if the air
   turns out colder than the forecast, at any times and by no more than the margin, the plan as
   printed still moves no joint below its minimum.
2. **Overheating.** A heater never warms a joint past its maximum, whether the joint is moving or
   idle. The air may take an idle joint past it, even after a warm-up's head start.
3. **Power and energy.** Heaters and motors together never exceed the power limit in any minute, or
   spend more energy than the battery has.
4. **Timing.** An activity runs whole and inside its window, and no joint does two things at once.
   It never runs unless all that it follows runs and has ended, with every wait inside its limits.
5. **Waste.** No heater spends energy that another heating of that zone alone would save, with the
   movements as printed and the power that motors and other heaters leave it.
6. **Drops.** An activity is never dropped while a lower-priority one holds a slot or energy that
   would serve it. A slot is any start in its window that keeps its waits, and at which it could run
   with any heating, if the lower priorities made way and the others stayed put. One is looked for
   before any lower-priority activity can move the others, and again at the end.
   - While a follow-up runs, all that it needs counts at its priority, where that's higher than
     their own. So when lower priorities make way, whatever the activity needs stays, and so does
     whatever a remaining activity needs. But nothing displaces a higher priority for the sake of a
     follow-up that doesn't run.
   - It's only dropped for the battery if no slot would be paid for. The shortfall that's printed
     is the least possible, and would be enough with the others where they're printed.
   - Where heaters compete for power, finding a slot is a best effort, and the shortfall is the
     least that was found. It would still be enough. A zone that no activity uses is no rival for
     power, so it never excuses a drop or an overstated shortfall.
   - If something that it needs is dropped too, they're tried together with lower priorities gone.
     Finding those starts is also a best effort.
7. **Enough battery.** With up to 20 activities, a battery that pays for the plan made without a
   battery limit keeps the same activities, or better ones by priority. Exactly enough is enough.
8. **The list of drops.** Each activity is either on the timeline or listed once as dropped. No drop
   says that a zone is too hot or can't be warmed unless the activity has a joint there.
9. **The order of zones.** Listing the zones in another order never changes what runs, when it runs,
   any zone's heating or any shortfall. Where zones tie, their names settle it.

## Other rules
### Which activities run
- One activity is worth more than any number of lower-priority ones. A choice of activities is only
  better than another if, at the highest priority where they differ, it has all that the other has.
- Between equal priorities, the one that's first in the file is placed first, with what it needs.
  But a follow-up that only fits with a pause to warm up is placed after its equals, and before any
  lesser one.
- Waits that the windows can't meet cause a drop, and aren't a mistake in the mission. So does a
  margin that's wider than a joint's range. The zone then "can't be warmed into range", except at
  starts where it would be too hot anyway.
- In judging whether a dropped follow-up could run without its `after`, what it needs makes way like
  any lesser activity, but other follow-ups that run still lend their priorities.

### When they start
- Two activities may run at once, if they share no joint and the power limit allows it.
- Of the starts that are tried and take the same energy, an activity is placed at the one with the
  warmest air, and then the earliest. If it has to be packed in with others, it may be placed
  earlier.
- A kept activity may be moved inside its window to make room for a lesser one, even if that takes
  more energy. That includes making room for its own follow-up.
- Two activities only both move to share a warm-up if that saves energy.
- A chain with fixed waits slides as one, and zones may cool during a wait.

### Heat and energy
- Warming and cooling rates are constant. A heater that's on is charged its full power for the whole
  minute, and motors give off no heat.
- Between heatings that take the same energy, a zone gets the one with the fewest warm-ups, then
  the fewest holds, and then the latest heat.
- Unless the heater takes 0 W, each setpoint is the lowest that will do, and unbroken warming is one
  line, whose setpoint is the temperature that it ends at.
- Each line's energy is rounded by itself, so the lines may not add up to the total's last digit.

### Mistakes in a mission
- A window that's shorter than its activity, or reaches outside the forecast, is a mistake and not a
  drop. So are an unknown field, an unknown joint and a repeated name.
- In `after`, an unknown name, a name given twice, a most below the least and a circle are mistakes.
- Temperatures are from -273.15 to 1,000 °C, rates up to 1,000 °C a minute, powers up to 1 MW, and
  the battery up to 1 GWh.
