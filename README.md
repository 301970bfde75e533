# Sensor Sleep Planner
A UDP server that tells battery sensors how long to sleep. A sensor wakes, sends its battery level and reading, and gets back a count in its own timer's ticks, aimed at a free radio slot. The server learns how fast each timer really runs, asks for readings sooner while they're changing, and staggers the sensors that share a bench. You can give a sensor limits, so that it wakes sooner as it nears frost or overheating, and ask the server what's wrong.

    stet build
    tmp/main --listen 127.0.0.1:9000 --data data

For real sensors, listen on the machine's address in the greenhouse network. There's no sign-in, so keep it off any other. The plan is saved in the data folder, and each sensor's request is logged to standard error with its reading.

To play a sensor from another bash:

    exec 3<> /dev/udp/127.0.0.1/9000
    echo "WAKE sensor=basil bench=north boot=1 wakeup=0 tick_ns=30518 max_ticks=16777215 battery=87 reading=215 step=5" >&3
    head -n 1 <&3

The reply is about `SLEEP boot=1 wakeup=0 ticks=262107 lag_ms=1`, which is 8 seconds on a 32,768 Hz timer.

To set that sensor's limits, in the same bash:

    echo "WATCH sensor=basil low=20 high=350 margin=10" >&3
    head -n 1 <&3

And to print every page of the status, which is whole if it finishes with `END`:

    after=
    while printf '%-512s' "STATUS $after" >&3 && page=$(timeout 2 dd bs=512 count=1 status=none <&3); do
      echo "$page"
      [[ $page == *MORE ]] || break
      last=${page##*sensor=}
      after="after=${last%% *}"
    done

To forget the sensor, when it's retired, or has a new job or a new board:

    echo "FORGET sensor=basil" >&3
    head -n 1 <&3

## The protocol
A request is one datagram of up to 512 bytes: `WAKE`, and then these fields as `key=value`, in any order. Numbers are decimal integers, and fit in 32 unsigned bits unless the table says otherwise.

| Field | Meaning |
|-|-|
| `sensor`, `bench` | Names, of 1 to 32 letters, digits, `-` and `_` |
| `boot` | A count that goes up at every reboot, and wraps to 0 after 4,294,967,295 |
| `wakeup` | A count that goes up at every wakeup, and may start again after a reboot. A retry repeats it |
| `tick_ns` | How long a tick is meant to last, from 1,000 (1 µs) to 10,000,000,000 (10 s) |
| `max_ticks` | The largest count that the timer holds |
| `battery` | 0 to 100 percent |
| `reading` | A signed 32-bit number in any unit, such as tenths of a degree |
| `step` | The change in the reading that's worth a wakeup, from 1 to 2,147,483,647 |
| `slept`, `lag_ms` | The `ticks` and `lag_ms` of the reply that it has just slept on |
| `awake_ms` | The time since that sleep ended, brought up to date in each retry |

Leave out the last three after a reboot, or a sleep that the server didn't give.

| Reply | What the sensor does |
|-|-|
| `SLEEP boot=B wakeup=W ticks=N lag_ms=L` | Sleeps for N ticks, starting at once |
| `REFUSED boot=B wakeup=W reason=R` | See below |
| `BAD FIELD` | Needs mending. That field is missing or out of range. `BAD extra` means an unknown or repeated one, or `lag_ms` or `awake_ms` without `slept` |
| Nothing | Retries after about 250 ms. After three tries it sleeps a minute or so, at random, by itself |

A sensor ignores a reply whose `boot` and `wakeup` aren't its current ones. One that's on record can retry its planned request and its latest `busy` one. Anything else that isn't later than its report is `stale`.

A very short bad request gets no reply, since none is longer than its request. Nor does a datagram that's too long, or doesn't begin with `WAKE `, `WATCH `, `FORGET ` or the word `STATUS`.

| Reason | Meaning | What the sensor does |
|-|-|-|
| `expired` | Less than a tick is left before this request's wakeup. Or the server has restarted with an earlier date, which puts that wakeup beyond the timer's reach or over an hour away | Asks again with the next `wakeup` |
| `stale latest_boot=N` | It has used these counts or later ones before, in a request that was planned or `busy`. N is the boot of the latest | Asks again with `boot` at N + 1, or 0 after the largest. So a sensor with no flash can start from 0 each time |
| `busy` | No slot is free within its timer's reach, or within an hour | Sleeps by itself |
| `full`, `down` | The server has 1,000 other sensors, or can't save | Sleeps by itself |
| `short_timer` | Its timer can't count 3 s and one more tick | Needs a slower tick, or a wider count in software |

### Watching a sensor
`WATCH sensor=S low=L high=H margin=M` is read like `WAKE`, and replaces that sensor's limits. Only `sensor` is required, and with neither limit the sensor is unwatched. Limits have `reading`'s range. `margin` is 0 to 2,147,483,647, and 0 if it's left out.

The reply is `BAD FIELD` (`BAD high` if that isn't above `low`), else `UNKNOWN` for a sensor that's not on record, else `OK` once it's saved, or `DOWN` if it may not have been. A sensor is on record from its first plan. Its limits outlast restarts, reboots and changes of timer or bench, and go when it leaves the record. `WATCH` moves no slot, so deadlines begin with the sensor's next request:

| The reading | Deadline, from when the request is first heard |
|-|-|
| Is past a limit, or at most `margin` from it | 60 s, or 120 s at 20% battery or less |
| Or else has moved toward a limit, with the same timer | Half the time that it would take to get there, but at least that 60 or 120 s |
| Neither | None |

The interval is never longer than the deadline. The sensor gets the nearest free slot whose wakeup is at or before the deadline, or if there's none, the earliest free one.

### Forgetting a sensor
`FORGET sensor=S` is read and answered like `WATCH`, and takes that sensor off the record, with its limits, its report and its learned speed. It no longer covers its bench, or counts toward the 1,000 sensors. When a sensor of that name is next planned, it starts afresh: an 8 s interval, its timer's rated speed and no limits.

Nothing tells a sensor that it's been forgotten, so it may still wake in its last slot. That's *held* against other names until it has passed, whatever its own name sends. While a forgotten name has a slot held, it goes by its newest held plan. A retry of that still leads to the slot, and doesn't put the sensor back on record. A later request starts afresh. Any other gets `stale`, with that plan's boot, so a new board asks again with the next one. Once no slot is held, any `boot` and `wakeup` start afresh.

### Status
`STATUS`, or `STATUS after=NAME`, lists the sensors on record in byte order of name, starting after NAME, which needn't be on record. It changes nothing. Bad fields get `BAD after` or `BAD extra`. A reply is never longer than its request, so pad this one with spaces, up to 512 bytes. It gets as many whole lines as fit, and then `MORE` if sensors remain, or else `END`.

    sensor=basil bench=north reading=15 battery=18 age_s=42 low=20 high=none margin=0 alerts=low,battery

The bench, reading and battery come from the sensor's latest *report*, which is its latest request, by boot and wakeup, that was planned or refused as `busy`. `age_s` is the whole seconds since that was first heard. Data that was saved before there was a `STATUS` shows `battery=none` until the next report. `alerts` is `none`, or lists these in order:

| Alert | Meaning |
|-|-|
| `low`, `high` | The reading is at or past that limit |
| `battery` | 20% or less |
| `silent` | Its planned wakeup and its latest report are both over 120 s ago |
| `down` | The report that's shown couldn't be saved, so the disk needs mending |

If a sensor on record gets `down` for a request that's later than the one shown, `STATUS` shows that request as its report. That lasts until it gets a new plan or its next report is saved, it's forgotten, or the server restarts. Nothing else goes by such a request.

## Limits of this server
It's meant for a private network and about forty sensors.
- **It believes every datagram.** Anyone who can reach the port can speak for any sensor, change its limits, forget it and read the status. They can book the whole radio with about 800 made-up names, and slow the server, since held slots have no limit: forgetting one name thousands of times, with a request in between, holds each slot until it has passed.
- **It keeps no history.** It saves each sensor's latest report, and logs every reading.
- **A sensor that has only ever been `busy` isn't on record,** since it has no slot. `STATUS` leaves it out, and `WATCH` gets `UNKNOWN` until its first plan, whatever it reads. That includes a forgotten name that comes back to a full radio.
- **A full table can replace a sensor that's still reporting,** if it has only been `busy` for a day, since that goes by its slot. It comes back with no limits.
- **A request with the same `boot`, `wakeup` and timer is a retry, whatever it reads.** So if two boards send the same ones, `STATUS` shows the first one's reading until the next wakeup, even if that was `busy` and the second is planned.
- **A reading that gets `down` is only shown if its counts are later.** So a sensor with no flash that reboots while the disk is failing may not be shown until that's mended. A restart loses such readings, apart from the log.
- **The machine has to stay awake.** Time that it spends suspended isn't counted, so an old reading looks fresh, `silent` comes late, and a short suspension is learned as drift.
- **A new board can pass for the old one,** if it sends a forgotten sensor's last `boot` and `wakeup`, with the same timer, before that slot has passed. It's answered as a retry, by the old speed, and starts afresh one wakeup later. And two boards with one name are one sensor, so switch the old one off.
- **It can't know the true time when it starts,** as on a machine with no clock battery. If it would start before the newest report on record, it takes it that no time has passed since that report. Ages, slots and retries count on from there, through later restarts and changes of date. So the time from that report to the start is lost: ages are short by that much, and `silent` is that late. Each such start loses it again, so a server that keeps starting early, and hears nobody, starts its count over each time.
- **A forgotten sensor's held plan doesn't count as a report when the server starts with an early date.** So if nobody else is on record, that date is believed, a retry of the held plan may get `expired`, and its real wakeup may collide once.
- **Any other wrong date at a start is believed.** So is a date that's set, or put right, while the server is down or can't save, or in the second before a crash. `age_s` and `silent` are then off by as much. After any wrong start, the saved slots are off too until each sensor next reports, so one may be given away, and real wakeups may collide for one round. Drift isn't affected. A retry whose slot seems over an hour away, or beyond its timer's reach, is refused as `expired`.
- **Long timers crowd out short ones,** since slots go to whoever asks first. In a simulated mix of timers, those that hold 512 s got a slot on every wakeup among 40 sensors, on 85% among 60, and on 6% among 100. The rest were `busy`, and such a sensor wakes unplanned, on top of others. A frost does the same among forty: with all at their limits, a timer that holds 65 s was `busy` on every wakeup for two hours.
- **A crowded radio can give a sleep of 3 s,** whatever the interval or the battery. That spends a wakeup, and a reading that hasn't moved in 3 s counts as calm. In the same mix, 1% of planned sleeps were under 10 s among 40 sensors, and 12% among 100.
- **A late wakeup looks like drift,** if a hang stretched the sleep or its report waited on a stalled server. So 8 s too long in ten minutes is learned as 0.7%, and the next wakeup is 4 s early. Up to 30% is learned if it happens twice in a row. A sensor that can tell should leave out `slept`.
- **A new timer can wake in others' slots a few times.** The interval doubles even if nothing was measured, and a crowded radio can give a new sensor a long first sleep. Forty that were switched on together, up to 25% off, missed about 70 slots in their first eight minutes.
- **Deadlines can be missed with just a few sensors at their limits.** A minute has room for about twelve slots, and calm sensors keep theirs. Among forty simulated sensors with mixed timers and four at their limits, 37% of those four's sleeps were late, and the longest was 207 s. Even a lone one has gone 153 s unheard. In a frost on all forty, they take turns, and each was heard within six minutes.
- **Coarse timers take longer slots, and so miss more deadlines.** With ticks of 8 s, five sensors at their limits missed every one, and forty were each heard every 520 s.

## What's proved
These are proved of the code that makes plans, changes the table and works out counts. Reading a datagram and handing it to that code, with the right time, is only tested. So is writing the reply.

The proofs go by the server's clock and each timer's learned speed. They assume that the store works, and that its data was saved by this program. If the disk fails, any `WAKE` can get `down`, even a retry.
- **Planned slots never overlap,** whatever limits are set and whichever sensors are forgotten. The one exception is that a name that comes back may overlap its own held slot. Planning for one sensor never moves another's slot. It only drops one that's over a day from now, or a held one that has passed. Overlaps are also checked at every save.
- **No count is more than the timer holds, or lasts over an hour.** It ends inside the sensor's slot, with 2 s to spare on each side of a 1 s turn. A count is only given for a plan that the store has saved.
- **A new request gets a slot whenever one is free** within its timer's reach and an hour, unless the table is full. The sensor's own old slot is never in its way. `stale`, `busy`, `full` and `short_timer` are only given for the reasons above, and change no plan. The boot after the one that `stale` names is never stale. The table is only full if it has 1,000 other sensors, all with slots within a day of now.
- **A retry gets the plan that its request already has,** if it describes the same timer, until the sensor sends a later request or is replaced in a full table. It gets a count to that slot while a whole tick is left, and `expired` after that, unless the server's clock has gone back to before the request. For a forgotten sensor, this lasts until its slot has passed or a later request from its name is planned.
- **A late copy changes no plan,** if its `boot` and `wakeup` are earlier than those of the report that's on record. While a forgotten name has a slot held, a request that's neither a retry of its newest held plan nor later than that gets `stale`, and changes nothing.
- **A missed wakeup or a reboot is never learned as drift.** That covers a new `boot`, a skipped `wakeup`, a request with no `slept`, a `slept` and `lag_ms` that the sensor's plan couldn't have given, and a restart of the server. It also covers a sleep that lasts twice its count or more with no such sign, on any timer within 30% of its rating. One that overruns by less, with no such sign, may pass for drift.
- **A clean sleep is learned,** if it lasted half the interval or a minute, and the request that reports it gets a slot or is refused as `busy`. A retry doesn't count it twice. The estimate only moves toward what the sleep showed. Take a steady timer within 29% of its rating, whose sleeps are timed to within 0.25%. Two in a row bring any estimate within 1.5% of its real speed, and each one after that halves the error, apart from the error in timing it.
- **A radio delay of up to 50 ms can't spoil a learned speed,** however short the sleep, once the interval has reached a minute. The estimate gets no worse, or stays within 0.2% of the real speed, and 0.1% from an interval of two minutes. That's 1.2 s and 0.6 s in a sleep of ten minutes.
- **The interval keeps to NOTES.md's bounds** for the battery, and at most doubles. Within them, it's the longest in which the reading would move no more than a step. A faster reading never makes that longer, and a weaker battery never makes it shorter. It's then cut to the deadline, if there is one.
- **Staggering moves the wanted time by a quarter of the interval at most,** and not at all for a sensor that's alone on its bench. The slot is the free one nearest to that time, of those that meet any deadline, so a crowded radio can move it further. Given a list of bench mates, the chosen move is never nearer to them than staying put, and no other move, in 128ths of the interval, is better. Finding those mates and applying the move are only tested.
- **A sensor is never planned to wake after its deadline while a slot that it can reach is free by then.** If none is, it gets the earliest free one. The deadline is the one in the table above, to the millisecond, and never causes a refusal.
- **`WATCH` changes that sensor's limits and no other part of the table,** and no `WAKE` changes the limits of a sensor that stays on record. One that's new to the table has none.
- **`FORGET` takes that sensor off the record, frees its place in the table and changes nothing that's on record for another.** A slot that's yet to pass, and within a day, stays held until it has passed, whatever its own name sends.
- **A name that comes back gets a fresh record.** It has its timer's rated speed, no limits, its own report and an interval of 8 s, or what its timer holds if that's less. But a request that's taken for a retry of the held slot is still answered by the old speed, as the limits above say.
- **A sensor's report is its latest request that was planned or refused as `busy`,** once it's on record. Latest means by `boot` and `wakeup`, and not by when it arrived. No retry, late copy or other refusal replaces or refreshes it, and a request that gets a new plan is always the report.
- **A sensor has just the alerts that its report and its planned wakeup call for.** Choosing an unsaved report in place of the saved one is only tested. `STATUS` finds every sensor whose name is after the given one, and a page is never too long to send. That the pages then show them all, in order and with those alerts, is only tested.
- **A datagram gets one reply at most,** which goes to its sender and is no longer than it was.

## What's only tested
- **That sensors really wake in their slots.** A simulated greenhouse runs up to 120 sensors that are up to 25% off. In some runs of up to 40, datagrams are lost, wakeups are missed, sensors reboot, readings swing, batteries fade, timers wander by 700 ppm in an hour and the server restarts. A new timer can miss its first few slots, and so can one whose speed changes suddenly. Among 90 new sensors that often find the radio busy, none misses more than five. No real hardware has been tried.
- **That a bench ends up spread out,** with equal intervals and with mixed ones. Also the interval that's chosen just after the server restarts.
- **That frost and overheating are heard in time.** Among forty simulated sensors, one whose reading moves steadily past its limit reports within 60 s, or 120 s on a low battery. They all keep to their slots when all forty pass their limits.
- **That paging shows each sensor once, in order, on full pages.** Drawn tables and page sizes are compared with a plain pager, and about 700 sensors are paged on a real socket.
- **That a dead sensor becomes `silent`, however early the date was at a start.** Ages are compared with a plain model, through drawn dates, downtimes and restarts.
- **That a reading which gets `down` is shown, and for how long.** `STATUS` is compared with a plain model, through drawn requests on a disk that fills and empties.
- **That a forgotten sensor stops covering its bench.**
- **Reading requests and writing replies.** Drawn and damaged `WAKE` datagrams are compared with a plain reader of its table, and drawn limits are read back. Each field is tried at both ends of its range, and 512 and 513 bytes are tried on a real socket.
- **The running server:** that a valid request is answered, that its clock is steady and tells one run from the next, that requests which arrive together get separate slots, that what a `busy` request taught is saved, and that slots, learned speeds, limits, reports and forgetting outlast a restart. Slots, limits and forgetting are also tried through crashes, power losses, a bad disk and changes of the machine's date.

## The code
In src/, **main** starts the server, **serve** handles datagrams and **protocol** reads and writes them. **state** has the saved table and recognizes retries. **planner** makes each plan from **timer** (drift and counts), **pace** (the interval), **deadline** (limits), **stagger** (the bench) and **radio** (free slots), by the time in **clock**. **status** finds the alerts and writes the pages, and **unsaved** keeps for it the reports that got `down`. NOTES.md has the numbers that they go by.
