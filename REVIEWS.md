# Reviews

## 2027-01-07, at 2d138a6
**No bug found.** The gaps below are all named in README.md or NOTES.md, or follow from what they say.

### What was tried
- **Odd datagrams,** on the built server: empty, oversized, not UTF-8, signed and padded numbers, the largest counts and timers, and sensors named `MORE` and `END`. Also README.md's commands for `STATUS` and `FORGET`.
- **Drawn traffic:** about 13,000 wakeups, retries, late copies and reboots, mixed with `WATCH`, `FORGET` and kills. No slot that a sensor was told of overlapped another or moved, and `STATUS` kept the right sensors, readings and limits.
- **Load:** 1,000 sensors from 50 callers, paging the 719 that got slots, forgetting all but one, and 20,000 more wakeups, at under 2 ms each. The data stayed at a few MB. With 8,000 slots held, a `WAKE` took 8 ms.
- **The data:** a disk that can't be written and then recovers, a second server on the same folder, and a file that's cut short, damaged, missing, replaced while in use or reached through a link. The server kept every change that it had confirmed, or refused to start.

### For the owner to decide
Each was seen, on the built server or in a simulated run of it. The first four can hide an alert.

1. **A start with an early date hides dead sensors, even once the date is put right.** basil was planned, and never heard again. The server started a day behind, and the date was corrected 30 s later. Four hours and one more restart on, `STATUS` gave `age_s=0` and `alerts=none`. With no clock battery, the error could be years.
2. **Frost doesn't show while the server can't save.** With `low=20` and a full or failing disk, a reading of 15 got `down`, and `STATUS` still gave `reading=215` and `alerts=none`. After a disk error, a retry of a plan that was already saved got `down` too, so that sensor would miss its slot.
3. **A sensor with no flash that reboots twice on a full radio has its reading hidden.** basil had `low=20` and a plan from boot 0. Wakeups 0 to 2 of boot 1 were `busy`. It rebooted, was told `latest_boot=0` again, and sent `boot=1 wakeup=0 reading=5`. That was planned, but `STATUS` gave `reading=200` and `alerts=none`.
4. **A sensor that has only been `busy` isn't listed,** whatever it reads. That now includes a forgotten name that comes back to a full radio. With 700 slots taken, a new sensor whose timer holds 512 s was `busy`.
5. **A new board that repeats the last plan's counts gets the old timer's speed,** which is NOTES.md's open question. basil was settled, with ticks of 1.1 ms, and was forgotten. A minute later, the same `boot` and `wakeup` with a reading of 15 got 490,898 ticks, and not 8,000. `STATUS` didn't list it, and `WATCH` got `UNKNOWN`. The ticket has it start afresh "whatever its `boot` and `wakeup`".
6. **A late copy undoes `FORGET`, and can then move a retry's slot.** basil was planned for wakeup 7, 600 s ahead, and forgotten. A copy of wakeup 6 put it back on record, and 200 s later it was `silent`, with its real wakeup still to come. In another run, a retry of wakeup 7 came 7 s after the copy, and was told to wake in 16 s. NOTES.md allows that, but its rules 5 and 8 say that a retry keeps its slot. It takes datagrams that are seconds late.
7. **A new board frees the old one's held slot, if its counts are later.** basil was forgotten in its sleep, and a board with the next `boot` took the name. sage was then given the very millisecond of the old board's wakeup. They collide only if the old board is left on.
8. **A late wakeup is learned as drift.** One sleep of 600 s was reported 8 s late, and the next count was 4 s short, which is outside the slot.
