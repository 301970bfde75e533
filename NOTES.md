# Notes

## Rules that must always hold
README.md's limits say what a wrong date at a start does to rules 1 and 5.

1. No two sensors are planned onto the radio at the same time, whatever limits are set and whichever sensors are forgotten.
2. A sensor is never told to sleep for more ticks than its timer can hold.
3. A sensor that sleeps for the count it was given wakes in its own slot, if its timer runs as it has been.
4. A missed wakeup or a reboot is never learned as clock drift.
5. A retried request keeps its original wakeup slot, even if a late copy has arrived, its sensor has been given limits or forgotten, or the server has restarted since.
6. A sensor is never planned to wake after its deadline while a slot that it can reach is free by then.
7. `STATUS` never hides an alert. Paging through shows each sensor once, by its latest report, and a request that gets a new plan is always that report.
8. A sensor that has stopped reporting becomes `silent`, however early the date was when the server started.
9. No sensor is locked out: the boot after the one that `stale` names is never stale.
10. Forgetting a sensor changes nothing that's on record for another, and nothing that was set or learned for it carries over when its name comes back.

## Other rules
- A slot is 5 s and one tick long: a 1 s turn, 2 s on each side, and the tick that rounding can lose. So ten minutes have room for about 120 sensors, and with more than that, sleeps get longer.
- A sensor on record has one slot, which it gives up when its next request is planned.
- A name that's forgotten again can have several slots held. One that a wrong date puts over a day ahead goes on answering its name until the next new plan, for any sensor, drops it.
- An interval starts at 8 s for a new sensor or a different timer, and at most doubles from one wakeup to the next. It aims at one wakeup for each `step` that the reading moves, between 1 and 10 minutes, or between 5 and 30 at 20% battery or less. It's under those only while it's doubling up to them, if the timer holds no more, or if the deadline is shorter.
- The interval and the deadline go by the same rate: the reading's move since the last planned request, over the time since then, or over one interval if the server has restarted.
- A deadline is rounded down to milliseconds. It counts from the first copy of its request even if that was `busy`, but a copy that got `down` starts neither the deadline nor the age that's saved.
- Staggering is the same with a deadline as without. A sensor that's a whole interval overdue no longer counts as covering its bench.
- A `margin` with neither limit is saved and shown, and has no effect.
- A sleep is only measured if it lasted half the sensor's interval, or a minute. A measured speed within 2% of the estimate moves it halfway. One that's further off is learned only if the next measurement agrees with it, and one that's over 30% from the timer's rating never is.
- A learned speed outlasts a reboot of the sensor, but not a change of its timer.
- Since boots wrap around, one counts as later than another if it's ahead by less than 2,147,483,648.
- With 1,000 sensors on record, a new one replaces the one whose slot is furthest from now, if that's over a day. Otherwise only `FORGET` takes a sensor off the record.
- A retry is logged again, with its original sleep. Log lines that aren't read in time are dropped.
