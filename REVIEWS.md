# Reviews

## 2027-01-07, of f6375cb
I ran the built controller against panels on real sockets, and made the disk slow, full or failing with `strace`. Unless a case says otherwise, it has the ticket's three pumps, `--confirm-time 3s` and truthful panels.

These showed nothing wrong:
- The ticket's cases 1 to 4, and an upgrade from the build before it, after a shutdown and after a crash.
- About 3,800 random reports, repeats, commands, trips, signals and kills, with two to four pumps. I checked `status` against a model of the pump count, `out` and trips, and each off-time at the panels.
- Two signals at once, a second controller, a console port that's taken, and a disk that hangs, fills or fails and then comes back.
- Data that's linked, cut short, removed or replaced, odd console lines, extreme levels and off-times, panels by name and on IPv6, and floods of junk, old reports and new ones.

### Bugs
**1. A trip that arrives late in a shutdown is lost, and the pump is run again.**
- Input: `--min-off 1s`, with pump 1 running. Make each sync take 400 ms, by `strace -f -p PID --inject=fsync,fdatasync:delay_enter=400ms`. Send SIGTERM. Pump 1's panel is slow, and its one answer to the shutdown is `TRIPPED 1`, with the session and count of the last `STOP`, 0.6 s after the signal. From then on it replies `RUNNING` or `STOPPED`. Once the controller has exited, start it again, wait two seconds and send a new report of 1200.
- Right answer: `pump 1 tripped`, and pump 2 starts. NOTES.md says that a `TRIPPED` "that arrives during a shutdown is saved too", and rule 11 keeps that pump off.
- What it did: it ran for five more seconds after the reply, and exited with 0. The next run showed `pump 1 lead running` and no alarm, and the log never mentioned a trip.
- The same happened with the reply at 1.5 s and 2 s, and at 0.5 s with 100 ms syncs. One at 0.25 s was kept. It takes both a slow disk and a late reply.

**2. SIGTERM or SIGINT just after a start acts as a crash, so all rest is lost and a pump can be left running.**
- Input: `--min-off 20s`. Wait until all three pumps are `ready`, and stop it by SIGTERM. Start it, and send SIGTERM 50 ms later, as two restarts in a row might. Start it again, and send a report of 2600.
- Right answer: the short run exits with 0, and all three pumps then start at once. Each was rested, and the short run had sent each its stop. Rule 13 and the ticket say that an orderly restart never makes a pump repeat known rest, and NOTES.md says that these signals shut it down and stop every pump.
- What it did: the signal killed the short run. The next showed all three `resting`, and started none for 20 s, at the high alarm.
- With a report of 1200 during those 50 ms, pump 1 was told to start, and no `STOP` followed the signal (six tries of six).
- It happened from about 5 ms to 100 ms after the start, which is before `console on` is printed. With 400 ms syncs, a signal 1.5 s after the start did it too. SIGHUP at 2 ms to 150 ms shut it down properly.

### For the owner to decide
I saw each of these. They're documented or come from the server library, so I don't count them as bugs, but each could hurt.
- **A restart while every pump is running leaves the well without one for an off-time.** At the high alarm with `--min-off 6s`, the gap was 6.3 s. So the ticket's heavy rain can still reach the alarm.
- **A restored copy of the data can break the off-time.** I copied the folder after a shutdown, ran pump 1, shut down and restored the copy with its `orderly-shutdown`. Pump 1 started 0.4 s after its stop, with `--min-off 20s` and no warning from the program.
- **On a full disk, even an orderly restart forgets a new trip or `out`.** Both pumps ran after it, and the shutdown's exit code was 0. `not-saved` had shown, but README.md and NOTES.md only say that a crash loses these.
- **A start that can't open the sensors' port costs every pump its rest.** A typo in `--sensors` could do that. One that can't open the console's port costs nothing.
- **A half-sent console line holds up a shutdown for up to four seconds, and pumps still start meanwhile.** A second Ctrl-C in that time killed the controller, with pump 1 running and no rest saved.
- **After a crash, data whose end was cut off loses an `out` that had answered `ok`.** The log only says that some bytes were removed.
- **Without `--confirm-time`, a lead whose panel is dead keeps its place.** It showed `running`, with `alarm no-panel 1`, and no other pump started at 1400.
- **A sound pump whose replies are lost for one confirm time stays `failed`** in the next cycle, though its panel answers again. It sits out until it's cleared or needed as a last resort.

### What's called proved
In a scratch copy, these four slips together left all 160 claims proved. None is in the program.
- The storage writes `orderly-shutdown` before the shutdown's save.
- It drops the saved rest between reading the data and looking for that file.
- Its thread returns for good after its first failure.
- A confirm time is counted from an hour before the first `START`.

A start also leaves `orderly-shutdown` in place if the data holds no rest, as after a run that reached no panel. I found no harm in that.

## 2027-01-07, a second look, of bbc0b3d
The code is the same as in the review above, so its two bugs are still open. I used the same setup, and looked where it hadn't. I didn't check what's called proved.

These showed nothing wrong:
- 296 runs with one kill or disk error each, placed at each write, sync, rename and removal of a start, a run and a shutdown, and at the opens and reads. The next start always loaded, kept each `out` that had answered `ok`, and let no pump that had run skip its off-time.
- Shutdowns after 40 s of syncs that took 0.7 s, 3 s or 12 s each. The rest was carried each time.
- Upgrades from four older builds, back to 51c6fdd, after a shutdown and after a crash. Each old build refuses today's data with exit code 4, and leaves it usable.
- Errors from sending, receiving and accepting, few file descriptors, and the order of stops after 25 crashes.
- A log or output that's full, closed, unread or stopped by Ctrl-S.
- Empty datagrams, odd reports, options and data paths, 20,000 console lines at once, and clients that hang up without reading.
- 600,000 reports with 30 operators over 200 s, and then a crash. Memory stayed under 7 MB, and the data near 2 MB at most.

### Bugs
**1. A shutdown during the save before a start costs rested pumps all their rest, though they were never told to run.**
- Input: `--min-off 20s`, with all three pumps `ready`. Make each sync take 400 ms, as above. Send `LEVEL 1 2600`, and SIGTERM 150 ms later. Once the controller has exited, start it again and send `LEVEL 2 2600`.
- Right answer: all three start at once. No panel was ever sent a `START`, so each pump had rested for over 20 s since its stop. Rule 13 and the ticket say that an orderly restart never makes a pump repeat rest that it's known to have had.
- What it did: the first run sent only `STOP`s, and exited with 0. The next showed all three `resting` with 0:00:00 hours, and started none for 20 s, at the high alarm.
- SIGINT and SIGHUP did the same. So did 50 ms syncs with the signal 20 ms after the report, and 20 ms syncs with it 5 ms after. With the disk at full speed, I didn't hit it in 24 tries.

**2. A shutdown during a save logs that every panel is unreachable, when none is.**
- Input: pump 1 running, with 400 ms syncs and panels that answer every command. Send SIGTERM at any moment. It happened in three tries of ten, and every time with bug 1's input.
- Right answer: no alarm. README.md says that a panel is unreachable when a command to it can't be sent or bounces. The network was sound, and the shutdown's stops reached the panels.
- What it did: it logged `alarm: the panel of pump 1 is unreachable`, and the same for pumps 2 and 3. No line ended those alarms, so an operator would think that the stops hadn't got through.

### For the owner to decide
I saw each of these. They follow from the written rules or come from the server library, so I don't count them as bugs, but each could hurt.
- **Giving the `--panel` options in another order can run a pump that's out, or break the off-time.** All that's saved belongs to the pump's number. After one such restart, the pump that had been taken out ran. After another, a pump started 0.4 s after its stop, with `--min-off 10s`. There's no warning.
- **If no report is accepted after a start, the log never says so.** I restarted the controller with sensors that counted from 1 again, as after a power cut. No pump ran at 2600, and only `status` showed `alarm no-level`.
- **A restart that doesn't wait for the old controller to exit leaves none running.** The new one exits with 3, and then the old one ends. A shutdown took about 0.3 s, or 5 s with 400 ms syncs, or 38 s with 3 s syncs.
- **It won't start on a disk that can be read but is read-only, or whose syncs fail** (exit code 1). That's so even after a crash, with no rest to cancel, so it's wider than the open question in NOTES.md.
- **A mistyped `--data` starts a new station, with only a warning in the log.** A pump that had been out ran. `DATA_THERE=1` refuses such a start, but README.md doesn't mention it.
- **One wild report can cost pumps their rest without running them.** With 2600 and then 650 sent back to back, pumps 2 and 3 got no `START`, and yet went from `ready` to `resting`. With 400 ms syncs, 2600 and then 300 did that to all three, for a whole off-time.
- **A `TRIPPED` that's said once is lost if the next reply overtakes it.** The pump was still told to run, with no alarm.
- **Pausing the controller for a confirm time fails sound pumps.** After 3.2 s under SIGSTOP, both running pumps failed, though they had answered every command. One was stopped and stayed `failed`.
