# Sensor Sleep Planner
This is a UDP server for a greenhouse's battery sensors, whose clocks are poor and which share one radio channel. A sensor wakes, sends its battery level and reading, and asks how long to sleep. The server answers with a count in that sensor's own timer ticks, aimed at a *slot*, which is a few seconds when nobody else will use the radio.

It learns how fast each timer really runs, asks for readings sooner while they're changing, and staggers the sensors that share a bench. You can give a sensor limits, so that it wakes sooner as it nears frost or overheating, and you can ask the server what's wrong.

## Running it
Build the server and start it from this folder:

    stet build
    tmp/main --listen 127.0.0.1:9000 --data data

For real sensors, listen on the machine's address in the greenhouse network. There's no sign-in, so keep it off any other network. The server saves its plans in the data folder, and logs each sensor's request to standard error. If it can't start, it exits with 2 for a bad option, 3 if the data is in use, 4 if the data is damaged, and 1 for anything else, such as a port that's taken.

In another bash, play a sensor called basil, which reads 1.5 degrees and sends that in tenths:

    exec 3<> /dev/udp/127.0.0.1/9000
    echo "WAKE sensor=basil bench=north boot=1 wakeup=0 tick_ns=30518 max_ticks=16777215 battery=87 reading=15 step=5" >&3
    head -n 1 <&3

The reply is about `SLEEP boot=1 wakeup=0 ticks=262107 lag_ms=1`, which is 8 seconds on its 32,768 Hz timer. In the same bash, say that basil should stay between 2 and 35 degrees. The reply is `OK`.

    echo "WATCH sensor=basil low=20 high=350 margin=10" >&3
    head -n 1 <&3

Then ask what's wrong. This loop prints every page of the status:

    after=
    while printf '%-512s' "STATUS $after" >&3 && page=$(timeout 2 dd bs=512 count=1 status=none <&3); do
      echo "$page"
      [[ $page == *MORE ]] || break
      last=${page##*sensor=}
      after="after=${last%% *}"
    done

It shows that basil is too cold, and `END` means that the list is whole:

    sensor=basil bench=north reading=15 battery=87 age_s=0 low=20 high=350 margin=10 alerts=low
    END

When a sensor is retired, or has a new job or a new board, forget it. The reply is `OK` again.

    echo "FORGET sensor=basil" >&3
    head -n 1 <&3

## Looking after the sensors
A request is *planned* when it's given a slot, and a sensor is *on record* from its first plan. `WATCH` and `FORGET` get `UNKNOWN` for one that isn't. Otherwise they get `OK` once the change is saved, or `DOWN` if it may not have been.

### What the alerts mean
`STATUS` has a line for each sensor on record, and changes nothing. The bench, reading and battery come from the sensor's *report*, which is its latest request that was planned or found no slot free. `age_s` is the whole seconds since that was first heard. `alerts` is `none`, or lists these in order:

| Alert | Meaning |
|-|-|
| `low`, `high` | The reading is at or past that limit. |
| `battery` | The battery is at 20% or less. |
| `silent` | The sensor's planned wakeup and its report are both over 120 s ago, so it may be dead. |
| `down` | The report that's shown couldn't be saved, so the disk needs mending. |

### Watching for frost and overheating
`WATCH` replaces a sensor's limits, which are in the unit of its readings. You can leave out `low`, `high` or `margin`, and with neither limit the sensor is unwatched. Limits outlast restarts, reboots and changes of timer or bench, and go when the sensor leaves the record.

A watched sensor may have a *deadline* for its next wakeup. `WATCH` moves no slot, so deadlines begin with the sensor's next request:

| The reading | Deadline, from when the request is first heard |
|-|-|
| Is past a limit, or at most `margin` from it | 60 s, or 120 s at 20% battery or less |
| Or else has moved toward a limit, with the same timer | Half the time that it would take to get there, but at least that 60 or 120 s |
| Neither | None |

The sensor's *interval*, which is the sleep that the server aims for, is never longer than the deadline. It gets the nearest free slot whose wakeup is at or before the deadline, or if there's none, the earliest free one.

### Forgetting a sensor
`FORGET` takes a sensor off the record, with its limits, its report and its learned speed. It no longer covers its bench, or counts toward the 1,000 sensors that the server can hold. When a sensor of that name is next planned, it starts afresh, with an 8 s interval, its timer's rated speed and no limits.

Nothing tells a sensor that it's been forgotten, so it may still wake in its last slot. That slot is *held* against other names until it has passed, whatever its own name sends.

## Limits of this server
The server is meant for a private network and about forty sensors. Below, `busy`, `down` and `expired` are refusals: no slot was free, the server couldn't save, or a request came again too late for its slot. The protocol, further down, has the rest of what a sensor sends and is told.

### What any greenhouse will meet
- **It believes every datagram.** Anyone who can reach the port can speak for any sensor, change its limits, forget it and read the status. They can book the whole radio with about 800 made-up names, and slow the server, since held slots have no limit: forgetting one name thousands of times, with a request in between, holds each slot until it has passed.
- **It keeps no history.** It saves each sensor's latest report, and logs every reading.
- **The machine has to stay awake.** Time that it spends suspended isn't counted, so an old reading looks fresh, `silent` comes late, and a short suspension is learned as drift.
- **Deadlines can be missed with just a few sensors at their limits.** A minute has room for about twelve slots, and calm sensors keep theirs. Among forty simulated sensors with mixed timers and four at their limits, 37% of those four's sleeps were late, and the longest was 207 s. Even a lone one has gone 153 s unheard. In a frost on all forty, they take turns, and each was heard within six minutes.
- **Coarse timers take longer slots, and so miss more deadlines.** With ticks of 8 s, five sensors at their limits missed every one, and forty were each heard every 520 s.
- **Long timers crowd out short ones,** since slots go to whoever asks first. In a simulated mix of timers, those that hold 512 s got a slot on every wakeup among 40 sensors, on 85% among 60, and on 6% among 100. The rest were `busy`, and such a sensor wakes unplanned, on top of others. A frost does the same among forty: with all at their limits, a timer that holds 65 s was `busy` on every wakeup for two hours.
- **A crowded radio can give a sleep of 3 s,** whatever the interval or the battery. That spends a wakeup, and a reading that hasn't moved in 3 s counts as calm. In the same mix, 1% of planned sleeps were under 10 s among 40 sensors, and 12% among 100.
- **A sensor that has only ever been `busy` isn't on record,** since it has no slot. `STATUS` leaves it out, and `WATCH` gets `UNKNOWN` until its first plan, whatever it reads. That includes a forgotten name that comes back to a full radio.
- **A new timer can wake in others' slots a few times.** The interval doubles even if nothing was measured, and a crowded radio can give a new sensor a long first sleep. Forty that were switched on together, up to 25% off, missed about 70 slots in their first eight minutes.

### After a wrong date at a start
- **It can't know the true time when it starts,** as on a machine with no clock battery. If it would start before the newest report on record, it takes it that no time has passed since that report. Ages, slots and retries count on from there, through later restarts and changes of date. So the time from that report to the start is lost: ages are short by that much, and `silent` is that late. Each such start loses it again, so a server that keeps starting early, and hears nobody, starts its count over each time.
- **A forgotten sensor's held plan doesn't count as a report when the server starts with an early date.** So if nobody else is on record, that date is believed, a retry of the held plan may get `expired`, and its real wakeup may collide once.
- **Any other wrong date at a start is believed.** So is a date that's set, or put right, while the server is down or can't save, or in the second before a crash. `age_s` and `silent` are then off by as much. After any wrong start, the saved slots are off too until each sensor next reports, so one may be given away, and real wakeups may collide for one round. Drift isn't affected. A retry whose slot seems over an hour away, or beyond its timer's reach, is refused as `expired`.

### Rare accidents
- **A late wakeup looks like drift,** if a hang stretched the sleep or its report waited on a stalled server. So 8 s too long in ten minutes is learned as 0.7%, and the next wakeup is 4 s early. Up to 30% is learned if it happens twice in a row. A sensor that can tell should leave out `slept`.
- **A reading that gets `down` is only shown if its counts are later.** So a sensor with no flash that reboots while the disk is failing may not be shown until that's mended. A restart loses such readings, apart from the log.
- **A request with the same `boot`, `wakeup` and timer is a retry, whatever it reads.** So if two boards send the same ones, `STATUS` shows the first one's reading until the next wakeup, even if that was `busy` and the second is planned.
- **A new board can pass for the old one,** if it sends a forgotten sensor's last `boot` and `wakeup`, with the same timer, before that slot has passed. It's answered as a retry, by the old speed, and starts afresh one wakeup later. And two boards with one name are one sensor, so switch the old one off.
- **A full table can replace a sensor that's still reporting,** if it has only been `busy` for a day, since that goes by its slot. It comes back with no limits.

## What's proved
The compiler proves the rules below for every input. They're proved of the code that makes plans, changes the table and works out counts. Reading a datagram and handing it to that code, with the right time, is only tested. So is writing the reply.

The proofs go by the server's clock and each timer's learned speed. They assume that the store works, and that its data was saved by this program. Upgrading an earlier build's data is only tested. If the disk fails, any `WAKE` can get `down`, even a retry.
- **Planned slots never overlap,** whatever limits are set and whichever sensors are forgotten. The one exception is that a name that comes back may overlap its own held slot. Planning for one sensor never moves another's slot. It only drops one that's over a day from now, or a held one that has passed. Overlaps are also checked at every save.
- **No count is more than the timer holds, or lasts over an hour.** It ends inside the sensor's slot, with 2 s to spare on each side of a 1 s turn. A count is only given for a plan that the store has saved.
- **A new request gets a slot whenever one is free** within its timer's reach and an hour, unless the table is full. The sensor's own old slot is never in its way. `stale`, `busy`, `full` and `short_timer` are only given for the reasons that the protocol lists, and change no plan. The boot after the one that `stale` names is never stale. The table is only full if it has 1,000 other sensors, all with slots within a day of now.
- **A retry gets the plan that its request already has,** if it describes the same timer, until the sensor sends a later request or is replaced in a full table. It gets a count to that slot while a whole tick is left, and `expired` after that, unless the server's clock has gone back to before the request. For a forgotten sensor, this lasts until its slot has passed or a later request from its name is planned.
- **A late copy changes no plan,** if its `boot` and `wakeup` are earlier than those of the report that's on record. While a forgotten name has a slot held, a request that's neither a retry of its newest held plan nor later than that gets `stale`, and changes nothing.
- **A missed wakeup or a reboot is never learned as drift.** That covers a new `boot`, a skipped `wakeup`, a request with no `slept`, a `slept` and `lag_ms` that the sensor's plan couldn't have given, and a restart of the server. It also covers a sleep that lasts twice its count or more with no such sign, on any timer within 30% of its rating. One that overruns by less, with no such sign, may pass for drift.
- **A clean sleep is learned,** if it lasted half the interval or a minute, and the request that reports it gets a slot or is refused as `busy`. A retry doesn't count it twice. The estimate only moves toward what the sleep showed. Take a steady timer within 29% of its rating, whose sleeps are timed to within 0.25%. Two in a row bring any estimate within 1.5% of its real speed, and each one after that halves the error, apart from the error in timing it.
- **A radio delay of up to 50 ms can't spoil a learned speed,** however short the sleep, once the interval has reached a minute. The estimate gets no worse, or stays within 0.2% of the real speed, and 0.1% from an interval of two minutes. That's 1.2 s and 0.6 s in a sleep of ten minutes.
- **The interval keeps to NOTES.md's bounds** for the battery, and at most doubles. Within them, it's the longest in which the reading would move no more than a step. A faster reading never makes that longer, and a weaker battery never makes it shorter. It's then cut to the deadline, if there is one.
- **Staggering moves the wanted time by a quarter of the interval at most,** and not at all for a sensor that's alone on its bench. The slot is the free one nearest to that time, of those that meet any deadline, so a crowded radio can move it further. Given a list of bench mates, the chosen move is never nearer to them than staying put, and no other move, in 128ths of the interval, is better. Finding those mates and applying the move are only tested.
- **A sensor is never planned to wake after its deadline while a slot that it can reach is free by then.** If none is, it gets the earliest free one. The deadline is the one in the table above, to the millisecond, and never causes a refusal.
- **`WATCH` changes that sensor's limits and no other part of the table,** and no `WAKE` changes the limits of a sensor that stays on record. One that's new to the table has none.
- **`FORGET` takes that sensor off the record, frees its place in the table and changes nothing that's on record for another.** A slot that's yet to pass, and within a day, stays held until it has passed, whatever its own name sends.
- **A name that comes back gets a fresh record.** It has its timer's rated speed, no limits, its own report and an interval of 8 s, or what its timer holds if that's less. But a request that's taken for a retry of the held slot is still answered by the old speed, as the limits above say.
- **A sensor's report is its latest request that was planned or refused as `busy`,** once it's on record. No retry, late copy or other refusal replaces or refreshes it, and a request that gets a new plan is always the report.
- **A sensor has just the alerts that its report and its planned wakeup call for.** Choosing an unsaved report in place of the saved one is only tested. `STATUS` finds every sensor whose name is after the given one, and a page is never too long to send. That the pages then show them all, in order and with those alerts, is only tested.
- **A datagram gets one reply at most,** which goes to its sender and is no longer than it was.

## What's only tested
Tests have shown the following for the inputs that they try.
- **That sensors really wake in their slots.** A simulated greenhouse runs up to 120 sensors that are up to 25% off. In some runs of up to 40, datagrams are lost, wakeups are missed, sensors reboot, readings swing, batteries fade, timers wander by 700 ppm in an hour and the server restarts. A new timer can miss its first few slots, and so can one whose speed changes suddenly. Among 90 new sensors that often find the radio busy, none misses more than five. No real hardware has been tried.
- **That a bench ends up spread out,** with equal intervals and with mixed ones. Also the interval that's chosen just after the server restarts.
- **That frost and overheating are heard in time.** Among forty simulated sensors, one whose reading moves steadily past its limit reports within 60 s, or 120 s on a low battery. They all keep to their slots when all forty pass their limits.
- **That paging shows each sensor once, in order, on full pages.** Drawn tables and page sizes are compared with a plain pager, and about 700 sensors are paged on a real socket.
- **That a dead sensor becomes `silent`, however early the date was at a start.** Ages are compared with a plain model, through drawn dates, downtimes and restarts.
- **That a reading which gets `down` is shown, and for how long.** `STATUS` is compared with a plain model, through drawn requests on a disk that fills and empties.
- **That a forgotten sensor stops covering its bench.**
- **Reading requests and writing replies.** Drawn and damaged `WAKE` datagrams are compared with a plain reader of its table, and drawn limits are read back. Each field is tried at both ends of its range, and 512 and 513 bytes are tried on a real socket.
- **The running server:** that a valid request is answered, that its clock is steady and tells one run from the next, that requests which arrive together get separate slots, that what a `busy` request taught is saved, and that slots, learned speeds, limits, reports and forgetting outlast a restart. Slots, limits and forgetting are also tried through crashes, power losses, a bad disk and changes of the machine's date.

## The protocol
This part is for whoever writes a sensor's firmware, or a tool for the owner.

A request is one datagram of up to 512 bytes. It has a word, and then fields as `key=value`, in any order. Numbers are decimal integers. A datagram gets no reply if it's too long, or doesn't begin with `WAKE `, `WATCH `, `FORGET ` or the word `STATUS`. No reply is longer than its request, so a very short bad request gets none either.

Any request with a field that's missing or out of range gets `BAD` and that field's name. `BAD extra` means an unknown or repeated field, or `lag_ms` or `awake_ms` without `slept`.

### WAKE
A sensor sends these fields each time that it wakes. Numbers fit in 32 unsigned bits unless the table says otherwise.

| Field | Meaning |
|-|-|
| `sensor`, `bench` | Names, of 1 to 32 letters, digits, `-` and `_` |
| `boot` | A count that goes up at every reboot, and wraps to 0 after 4,294,967,295 |
| `wakeup` | A count that goes up at every wakeup, and may start again after a reboot. A retry repeats it |
| `tick_ns` | How long a tick is meant to last, from 1,000 (1 µs) to 10,000,000,000 (10 s) |
| `max_ticks` | The largest count that the timer holds |
| `battery` | 0 to 100 percent |
| `reading` | A signed 32-bit number in any unit, such as tenths of a degree |
| `step` | The change in the reading that's worth a wakeup, from 1 to 2,147,483,647 |
| `slept`, `lag_ms` | The `ticks` and `lag_ms` of the reply that it has just slept on |
| `awake_ms` | The time since that sleep ended, brought up to date in each retry |

Leave out the last three after a reboot, or a sleep that the server didn't give.

| Reply | What the sensor does |
|-|-|
| `SLEEP boot=B wakeup=W ticks=N lag_ms=L` | Sleeps for N ticks, starting at once |
| `REFUSED boot=B wakeup=W reason=R` | Goes by the reason, as in the next table |
| `BAD FIELD` | Needs mending |
| Nothing | Retries after about 250 ms. After three tries it sleeps a minute or so, at random, by itself |

A sensor ignores a reply whose `boot` and `wakeup` aren't its current ones.

| Reason | Meaning | What the sensor does |
|-|-|-|
| `expired` | Less than a tick is left before this request's wakeup. Or the server has restarted with an earlier date, which puts that wakeup beyond the timer's reach or over an hour away | Asks again with the next `wakeup` |
| `stale latest_boot=N` | It has used these counts or later ones before, in a request that was planned or `busy`. N is the boot of the latest | Asks again with `boot` at N + 1, or 0 after the largest. So a sensor with no flash can start from 0 each time |
| `busy` | No slot is free within its timer's reach, or within an hour | Sleeps by itself |
| `full`, `down` | The server has 1,000 other sensors, or can't save | Sleeps by itself |
| `short_timer` | Its timer can't count 3 s and one more tick | Needs a slower tick, or a wider count in software |

### Retries and late copies
Requests are ordered by `boot` and `wakeup`, and not by when they arrive. A *retry* has the same `boot`, `wakeup` and timer as the request that it repeats. A sensor on record can retry its planned request and its latest `busy` one. Anything else that isn't later than its report is a *late copy*, and gets `stale`.

While a forgotten name has a slot held, it goes by its newest held plan. A retry of that still leads to the slot, and doesn't put the sensor back on record. A later request starts afresh. Any other gets `stale`, with that plan's boot, so a new board asks again with the next one. Once no slot is held, any `boot` and `wakeup` start afresh.

### WATCH and FORGET
These are `WATCH sensor=S low=L high=H margin=M` and `FORGET sensor=S`, and only `sensor` is required. Limits have `reading`'s range, and the reply is `BAD high` if that isn't above `low`. `margin` is 0 to 2,147,483,647, and 0 if it's left out. A bad field gets `BAD` even if the sensor is unknown.

### STATUS
`STATUS`, or `STATUS after=NAME`, lists the sensors in byte order of name, starting after NAME, which needn't be on record. Pad it with spaces, up to 512 bytes, to make room for the reply. That has as many whole lines as fit, and then `MORE` if sensors remain, or else `END`. Data that was saved before there was a `STATUS` shows `battery=none` until the next report.

If a sensor on record gets `down` for a request that's later than the one shown, `STATUS` shows that request as its report. That lasts until it gets a new plan or its next report is saved, it's forgotten, or the server restarts. Nothing else goes by such a request.

## The code
NOTES.md has the rules that must always hold, and the numbers that planning goes by. These modules are in src/:

| Module | What it does |
|-|-|
| main, serve | They start the server, and handle each datagram. |
| protocol | It reads requests and writes replies. |
| state | It has the saved table and the held slots, and tells retries and late copies from new requests. |
| sensor, plan | They have what's saved for a sensor, and the count that leads it to its planned wakeup. |
| old_data | It upgrades the records that earlier builds saved. |
| planner | It plans a new request, by **pace** (the interval), **deadline** (limits), **stagger** (the bench) and **radio** (free slots). |
| drift, timer | They measure a sleep, and learn a timer's speed from it. |
| clock | It keeps the server's time steady when the date is set. |
| status, unsaved | They find the alerts and write the pages, and keep the reports that got `down`. |

Each module's tests are beside it. src/scenes/ runs the whole server on a simulated machine, src/greenhouse.tests simulates the sensors, and test/run.stet tries the built server on real sockets. To run every check, use `stet prove --thorough` and then `stet test --thorough --scripts`.
