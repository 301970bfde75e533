# Notes

## Open questions
- **Who may send a request?** The spec names no keys, so the server believes every datagram. Anyone who can reach the port can speak for any sensor. It should listen only on the greenhouse's own network.
- **Should the readings be kept?** The spec only uses them to choose an interval. So the server saves each sensor's latest one, logs them all, and has no history to ask for.
- **What if the date is wrong when the server starts?** A machine with no clock battery can come up with an old date, and the server can't tell. The saved slots are then off by that much until each sensor next reports, so real wakeups may collide for one round. The same goes for a date that's set while the server is down, or in the second before a crash. Drift isn't affected. If a retry's slot then seems over an hour away, the limit of an hour wins over rule 5, and the retry is refused as `expired`.
- **Should a crowded radio keep room for short timers?** Slots go to whoever asks first, so sensors with long timers book up all that a shorter one can reach. In a simulated mix of timers, those that hold 512 s got a slot on every wakeup among 40 sensors, on 85% among 60, and on 6% among 100. The rest were `busy`, and such a sensor wakes unplanned, on top of others. The alternative is to lengthen the others' sleeps.
- **Should a crowded radio have a shortest sleep?** The nearest free slot can be 3 s away, whatever the interval or the battery. That spends a wakeup, and a reading that hasn't moved in 3 s counts as calm. In the same mix, 1% of planned sleeps were under 10 s among 40 sensors, and 12% among 100. The alternative is a later slot, or `busy`.
- **Can the sensors tell when they've woken late?** A sleep that's stretched by a hang, or whose report waits on a stalled server, looks just like drift. So 8 s too long in ten minutes is learned as 0.7%, and the next wakeup is 4 s early. Up to 30% is learned if it happens twice in a row. A sensor that can tell should leave out `slept`. The alternative is to learn more slowly, which would miss more slots after a real change.
- **Should sleeps stay short until a timer is learned?** The interval doubles even if nothing was measured, and a crowded radio can give a new sensor a long first sleep. So a new timer can wake in others' slots a few times. The alternative costs battery, for good in a sensor that never sends `slept` or is over 30% from its rating.

## Rules that must always hold
1. No two sensors are planned onto the radio at the same time.
2. A sensor is never told to sleep for more ticks than its timer can hold.
3. A sensor that sleeps for the count it was given wakes in its own slot, if its timer runs as it has been.
4. A missed wakeup or a reboot is never learned as clock drift.
5. A retried request keeps its original wakeup slot, even if the server has restarted since.

## Other rules
- A slot is 5 s and one tick long: a 1 s turn, 2 s on each side, and the tick that rounding can lose. So ten minutes have room for about 120 sensors, and with more than that, sleeps get longer.
- A sensor holds one slot, which it gives up when its next request is planned. A refused request leaves the old slot in place.
- A new sensor, or one that reports a different timer, starts with an interval of 8 s. An interval at most doubles from one wakeup to the next.
- The interval aims at one wakeup for each `step` that the reading moves, between 1 and 10 minutes. At 20% battery or less, it's between 5 and 30 minutes. It's under those only while it's doubling up to them, or if the timer holds no more.
- Staggering moves a wakeup by up to a quarter of its interval. A sensor that's a whole interval overdue no longer counts as covering its bench.
- If the wanted time is taken, the sensor gets the nearest free slot, earlier or later, and never sleeps for more than an hour.
- A sleep is only measured if it lasted half the sensor's interval, or a minute.
- A measured speed within 2% of the estimate moves it halfway. One that's further off is learned only if the next measurement agrees with it, and one that's over 30% from the timer's rating never is.
- What's been learned outlasts a reboot of the sensor and a restart of the server. A sleep that spans either isn't measured.
- Since boots wrap around, one counts as later than another if it's ahead by less than 2,147,483,648.
- With 1,000 sensors on record, a new one replaces the one whose slot is furthest from now, if that's over a day. Otherwise no sensor is forgotten.
- A reply is never longer than its request, so a very short bad request gets none. Nor does a datagram that's too long or doesn't begin with `WAKE `.
- A retry is logged again, with its original sleep. Log lines that aren't read in time are dropped.
