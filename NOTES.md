# Notes

## Open questions about the spec
- **May two activities run at once?** The spec doesn't say. They may if they share no joint and the
  power limit allows it. To keep two apart, give them a joint in common or separate windows.
- **Does a joint's maximum apply while it's idle?** The spec only speaks of movements. To be safe, a
  heater never warms a zone past the lowest maximum of its joints, whether they're moving or not.
- **What is "a slot that would serve" a dropped activity?** It's taken to be any start in its window
  at which it could run if every lower-priority activity were gone, and the others stayed put.

## Rules that must always hold
1. Every joint is within its allowed temperature range for the whole of its movement.
2. Heaters and motors together never exceed the power limit in any minute.
3. An activity is never dropped while a lower-priority one holds a slot that would serve it.
4. The plan never spends more energy than the battery has for it.
5. An activity runs whole and inside its window, and no joint does two things at once.
6. A heater never warms a joint past its maximum.
