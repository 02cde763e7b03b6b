# Notes

## Open questions about the spec
- **Does a bus that has arrived, but isn't loading yet, "stand ready to load"?** We say yes, so
  that nobody hires more buses for a delay during which one stood at the pen. That time counts as
  slow boarding, and the report shows it apart.
- **When does a wait end?** The spec matches arrivals to departures, so a wait ends when the bus
  leaves. The queue is the people in the pen, so a person leaves the queue earlier, on boarding.
- **What is a long buildup?** We say at least 20 people for at least 5 minutes. Both are options.
- **What if the counter counted more people than the buses took?** The spec only speaks of missed
  people. We trust the steward and the buses, and correct the count downward.

## Rules that must always hold
1. Everyone who arrived has either boarded or is still waiting, in whole people.
2. The queue is never negative, and it's zero whenever a steward saw the pen empty.
3. Only the counter is corrected. The buses carry the people that their records say, when they say.
4. Every correction is shown: the count plus the corrections shown is the arrivals.
5. People leave in the order they arrived, and nobody leaves before arriving.
6. A delay is blamed on missing buses only when no bus stood ready to load.
