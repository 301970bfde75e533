# Reviews

## 2027-01-07, at 2d138a6
**No bug found.** The gaps below are all named in README.md or NOTES.md, or follow from what they say.

### What was tried
- **Odd datagrams,** on the built server: empty, oversized, not UTF-8, signed and padded numbers, the largest counts and timers, and sensors named `MORE` and `END`. Also README.md's commands for `STATUS` and `FORGET`.
- **Drawn traffic:** about 13,000 wakeups, retries, late copies and reboots, mixed with `WATCH`, `FORGET` and kills. No slot that a sensor was told of overlapped another or moved, and `STATUS` kept the right sensors, readings and limits.
- **Load:** 1,000 sensors from 50 callers, paging the 719 that got slots, forgetting all but one, and 20,000 more wakeups, at under 2 ms each. The data stayed at a few MB. With 8,000 slots held, a `WAKE` took 8 ms.
- **The data:** a disk that can't be written and then recovers, a second server on the same folder, and a file that's cut short, damaged, missing, replaced while in use or reached through a link. The server kept every change that it had confirmed, or refused to start.

### For the owner to decide
Each was seen, on the built server or in a simulated run of it. The first four can hide an alert.

1. **A start with an early date hides dead sensors, even once the date is put right.** basil was planned, and never heard again. The server started a day behind, and the date was corrected 30 s later. Four hours and one more restart on, `STATUS` gave `age_s=0` and `alerts=none`. With no clock battery, the error could be years.
2. **Frost doesn't show while the server can't save.** With `low=20` and a full or failing disk, a reading of 15 got `down`, and `STATUS` still gave `reading=215` and `alerts=none`. After a disk error, a retry of a plan that was already saved got `down` too, so that sensor would miss its slot.
3. **A sensor with no flash that reboots twice on a full radio has its reading hidden.** basil had `low=20` and a plan from boot 0. Wakeups 0 to 2 of boot 1 were `busy`. It rebooted, was told `latest_boot=0` again, and sent `boot=1 wakeup=0 reading=5`. That was planned, but `STATUS` gave `reading=200` and `alerts=none`.
4. **A sensor that has only been `busy` isn't listed,** whatever it reads. That now includes a forgotten name that comes back to a full radio. With 700 slots taken, a new sensor whose timer holds 512 s was `busy`.
5. **A new board that repeats the last plan's counts gets the old timer's speed,** which is NOTES.md's open question. basil was settled, with ticks of 1.1 ms, and was forgotten. A minute later, the same `boot` and `wakeup` with a reading of 15 got 490,898 ticks, and not 8,000. `STATUS` didn't list it, and `WATCH` got `UNKNOWN`. The ticket has it start afresh "whatever its `boot` and `wakeup`".
6. **A late copy undoes `FORGET`, and can then move a retry's slot.** basil was planned for wakeup 7, 600 s ahead, and forgotten. A copy of wakeup 6 put it back on record, and 200 s later it was `silent`, with its real wakeup still to come. In another run, a retry of wakeup 7 came 7 s after the copy, and was told to wake in 16 s. NOTES.md allows that, but its rules 5 and 8 say that a retry keeps its slot. It takes datagrams that are seconds late.
7. **A new board frees the old one's held slot, if its counts are later.** basil was forgotten in its sleep, and a board with the next `boot` took the name. sage was then given the very millisecond of the old board's wakeup. They collide only if the old board is left on.
8. **A late wakeup is learned as drift.** One sleep of 600 s was reported 8 s late, and the next count was 4 s short, which is outside the slot.

## 2027-01-08, at d508589
**No bug found.** This review looked where the one above didn't, and its gaps are numbered on from that one's.

### What was tried
- **Upgrades,** from data saved by the builds at 949a257, 74dd04a and 42ab114, each killed and each stopped cleanly. Slots, speeds, limits and readings were kept. Going back to an old build was refused, and lost nothing.
- **The process and its socket:** IPv6, a second server on the same port, callers that close before the reply, 3,000 `WATCH`es in bursts, a 35 s stall, and a log that's unread or can't be written.
- **Eight sensors in real time,** for eight minutes, with four kinds of timer, lost replies, a kill and a `FORGET`. Each speed was learned to within 50 ppm.
- **All 1,000 rows,** in a simulated run of the server: `full`, forgetting, replacing, a power loss and paging. Also copies of a `WAKE`, a `WATCH` or a `FORGET` that arrive together while the disk or the power fails. Nothing that was confirmed was lost.
- **About 90 simulated greenhouses:** 1 to 40 benches, a few sensors or all of them at their limits, and timers that hold as little as two ticks.

### For the owner to decide
Each was seen, on the built server or in simulation. All but 12 are named in README.md or NOTES.md, or follow from what they say. The first four can hide or delay an alert.

9. **One `busy` request with a high `boot` freezes a sensor's `STATUS` line.** basil had `low=20` and a plan from boot 7. A spare board with its name sent `boot=50 reading=200`, and was `busy`. The first board was put back, and sent `reading=5` from boots 8 and 9. All four requests were planned, and none was told `stale`. But `STATUS` gave `reading=200` and `alerts=none`, also after a restart, and only `age_s` grew. That's "latest by boot and wakeup", as in gap 3, but it lasts until boot 50 or a `FORGET`.
10. **Deadlines are missed with far fewer than README.md's twelve sensors at their limits,** since calm sensors keep their slots. Among forty mixed timers on seven benches, with four at their limits, 37% of those sensors' sleeps were over 62 s, and the longest was 207 s. With eight, it was 85% and 252 s. Among forty with the timer in README.md's example, on one bench, a lone sensor at its limit went 153 s unheard.
11. **Coarse timers take longer than README.md's six minutes in a frost.** With ticks of 8 s, five sensors at their limits missed every deadline, and forty were each heard only every 520 s.
12. **Time that the machine spends suspended isn't counted.** It looks like a change of the date, which is how it was simulated. After eight hours, `STATUS` gave `age_s=2` and `alerts=none` for a sensor that hadn't been heard since. And 8 s during a sleep of 600 s was learned as drift, so the next count was 4 s too long, which is outside the slot. README.md doesn't say that the machine has to stay awake.
13. **A frost shuts a short timer out, even among forty sensors.** With all at their limits, one that holds 65 s was `busy` on every wakeup for two hours. About 40% of those wakeups were within a second of another sensor's. So gaps 3, 4 and 9 don't need an oversized greenhouse.
14. **Sensors that are switched on together collide at first.** Forty new timers, up to 25% off, missed about 70 slots in their first eight minutes. About 20 wakeups were within a second of another.
15. **A start with a late date gives a slot away.** basil was asleep, and the server restarted an hour ahead. sage was given the very millisecond of basil's wakeup.
16. **A stranger can book the whole radio.** After 800 `WAKE`s with made-up names, a new sensor whose timer holds over an hour was `busy`.
17. **A full table can replace a sensor that's still reporting,** since that goes by its slot. One had had no plan for a day, but had just been heard as `busy`, with `alerts=low`. A new name replaced it, though others had been silent all day. It came back with `low=none` and `alerts=none`.
