# Notes

## Open questions
- **Should a forgotten sensor's held plan count when the server starts with an early date?** It doesn't, since the rule goes by the newest report on record, and `FORGET` takes the report off it. So if nobody else is on record, the early date is believed, a held retry may get `expired`, and a real wakeup may collide once. Counting held plans would narrow that exception to rule 13.
- **Is a request a retry if only its reading differs?** It's taken for one, as it always has been, so it doesn't replace the report. If it really came from a second board, and the first one's was `busy`, it's planned while `STATUS` shows the first one's reading, until its next wakeup. That's how rule 11 is read.

## Rules that must always hold
1. No two sensors are planned onto the radio at the same time.
2. A sensor is never told to sleep for more ticks than its timer can hold.
3. A sensor that sleeps for the count it was given wakes in its own slot, if its timer runs as it has been.
4. A missed wakeup or a reboot is never learned as clock drift.
5. A retried request keeps its original wakeup slot, even if the server has restarted since. README.md's limits say what a wrong date does to that.
6. A sensor is never planned to wake after its deadline while a slot that it can reach is free by then.
7. `STATUS` never hides an alert: paging through shows each sensor once, by its latest report.
8. Rules 1, 2 and 5 hold whatever limits are set, and whichever sensors are forgotten.
9. Nothing that was set or learned for a forgotten sensor carries over when its name comes back.
10. Forgetting one sensor changes nothing that's on record for another.
11. A request that gets a new plan is the one that `STATUS` then shows, and the boot after the one that `stale` names is never stale.
12. A sensor that has stopped reporting becomes `silent`, however early the date was when the server started.
13. Forgetting a sensor never lets another name take its slot, or a late copy move it. A wrong date at a start still can, as README.md's limits say.

## Other rules
- A slot is 5 s and one tick long: a 1 s turn, 2 s on each side, and the tick that rounding can lose. So ten minutes have room for about 120 sensors, and with more than that, sleeps get longer.
- A retry is a request with the same `boot`, `wakeup` and timer, whatever its reading. A sensor on record can retry its planned request and its latest `busy` one. Anything else that isn't later than its report is `stale`.
- A sensor holds one slot, which it gives up when its next request is planned. A refused request leaves the old slot in place.
- A forgotten sensor's slot is held against other names until it has passed, so a name that's forgotten again can have several. A held slot covers no bench, takes none of the 1,000 places, and is dropped at the next new plan if a wrong date puts it over a day ahead.
- A new sensor, or one that reports a different timer, starts with an interval of 8 s. An interval at most doubles from one wakeup to the next.
- The interval aims at one wakeup for each `step` that the reading moves, between 1 and 10 minutes. At 20% battery or less, it's between 5 and 30 minutes. It's under those only while it's doubling up to them, if the timer holds no more, or if the deadline is shorter.
- A watched sensor whose reading is past a limit, or at most `margin` from it, has a deadline of 60 s, or 120 s at 20% battery or less. Otherwise, if the reading has moved toward a limit, the deadline is half the time that it would take to get there, rounded down to milliseconds, and at least that 60 or 120 s. Otherwise there's none.
- The interval and the deadline go by the same rate: the reading's move since the last planned request, over the time since then, or over one interval if the server has restarted. A changed timer has no rate.
- A deadline counts from when its request was first heard, even if that copy was refused as `busy` and a retry is planned.
- Staggering moves a wakeup by up to a quarter of its interval. A sensor that's a whole interval overdue no longer counts as covering its bench.
- If the wanted time is taken, the sensor gets the nearest free slot, earlier or later, and never sleeps for more than an hour.
- With a deadline, the wanted time is staggered in the same way, and the slot is the nearest free one whose wakeup is at or before the deadline, or else the earliest free one. A deadline never causes a refusal or moves another sensor.
- Only `STATUS` goes by a request that got `down`. So if its retry is planned, the age and the deadline count from the retry. A copy of an earlier request that's planned takes its place in `STATUS` too.
- A `margin` with neither limit is saved and shown, and has no effect.
- A sleep is only measured if it lasted half the sensor's interval, or a minute.
- A measured speed within 2% of the estimate moves it halfway. One that's further off is learned only if the next measurement agrees with it, and one that's over 30% from the timer's rating never is.
- What's been learned outlasts a reboot of the sensor and a restart of the server. A sleep that spans either isn't measured.
- Since boots wrap around, one counts as later than another if it's ahead by less than 2,147,483,648.
- With 1,000 sensors on record, a new one replaces the one whose slot is furthest from now, if that's over a day. Otherwise only `FORGET` takes a sensor off the record.
- A reply is never longer than its request, so a very short bad request gets none. Nor does a datagram that's too long or doesn't begin with `WAKE `, `WATCH `, `FORGET ` or the word `STATUS`.
- A retry is logged again, with its original sleep. Log lines that aren't read in time are dropped.
