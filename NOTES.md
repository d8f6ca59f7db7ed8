# Notes

## Open questions
None.

## Rules that must always hold
1. No pump is told to start within its minimum off-time since its last stop, even at the high-alarm level. No restart, reply, failure or `clear` cuts that short.
2. A report whose sequence number is no greater than the last one accepted changes nothing.
3. A new lead is always an available pump with the fewest run hours, and a tie goes to the lowest pump number.
4. No more pumps are told to run than the current level calls for, whatever fails, replies or is cleared.
5. Fewer pumps are told to run than are called for only if each other one is out, tripped or resting.
6. A pump that's out for service is never told to run.
7. Hours, roles, failures and trips survive a restart of the controller.
8. Trouble with one panel never keeps another pump from being told to start or stop.
9. `out` never answers `ok` if that pump's stop couldn't be sent.
10. Pumps that stop together are told in the reverse of the order in which they started, failed or not.
11. A tripped pump is never told to run until an operator clears it, even across a restart.
12. A pump keeps the rest that it's known to have had until a `START` is tried for it. An orderly restart never makes it repeat that rest, however the shutdown is timed, if its panel can be reached and the disk can save.

## Other rules
- A stage comes on when the level is at or above its start point, and goes off at or below its stop point. Between them it stays as it was, even across a restart or a gap in the reports.
- Start points have to rise, stop points can't fall, and the high alarm can't be below a start point.
- A cycle ends when the level falls to the lead's stop point.
- Available means not out for service, failed or tripped, so a pump that's resting can be the lead. A rested lag then starts in its place, and isn't swapped for the lead later.
- The next lag to start is the rested one with the fewest hours, and a tie goes to the lowest number.
- A lead that's taken out, fails or trips hands over at once. A pump that's put back waits for the end of a cycle, unless there's no lead. So does one whose failure or trip has ended, unless it's still out.
- Without `--confirm-time`, replies are ignored and no pump newly fails or trips. Saved failures and trips still stand, and then only `clear` ends them.
- A reply is accepted only if it comes from that pump's panel, names the live session, and has a count above that panel's last accepted one, but not above the last command sent to it. Anything else changes nothing. A command counts as sent here even if the system reported an error for it, since it may still have left.
- A reply answers a `START` of the run under way if its count is no less than that of the run's first `START`.
- A pump that's told to run fails when the confirm time passes without a `RUNNING` that answers a `START` of this run. That's counted from its first `START`, even one that couldn't be sent, or from the arrival of the last such reply. It's noticed at the next tick, which a slow disk can delay, so a reply or a stop that comes first spares the pump.
- `TRIPPED` trips a pump in any state, and replaces a failure. Like an operator's command, it waits for a save that's under way, so one more `START` may go out after it has arrived. One that arrives during a shutdown, up to a second after its last `STOP`, is logged and saved too.
- A failed pump runs, or runs on, only in a place that no available, rested pump can fill, and gives way once one can. Failed pumps start by fewest hours and then lowest number, and never replace one another.
- When fewer pumps are called for, failed ones stop before the others. Among failed pumps, the last to start stops or gives way first.
- A failure ends by itself at a `RUNNING` that answers a `START` of the run under way. A trip never does. `clear` ends either, and restarts the confirm time, and with neither it changes nothing. `out` and `in` clear nothing.
- `alarm still-running` begins at a `RUNNING` that arrives a confirm time or more into the pump's rest, counting any that was carried over a restart, while it's told to stop. It ends at any other accepted reply, or when the pump is told to start. It isn't saved, and changes nothing else.
- The log has a line as each `failed`, `tripped` or `still-running` alarm begins, and another as it ends. A restart doesn't repeat the first.
- A panel that hears nothing from its current session for five seconds stops its pump and forgets both sessions. So a stray command from an unknown session idles a pump for about six seconds, or for the panel's own off-time.
- A pump's rest ends when a `START` is tried, even one that couldn't be sent. One that's called for and let go before that, by reports that are handled together or by a shutdown, stays `ready` and gains no hours.
- A pump that's called for starts within about a second of the end of its off-time, without a new report.
- A stop that can't be sent is tried again at every tick, and the pump's off-time doesn't begin until it has gone. One that's sent and then bounces does begin it.
- A panel that can't be looked up or has no route is tried again two seconds after each failure. Once it's found, it's sent a stop at once, and its address is kept.
- A first lookup that's still under way raises no alarm in the controller's first second, though `out` already answers that the panel is unreachable.
- `out` always tries a stop, even if the pump was stopped or out already. It doesn't wait for a bounce, so it can answer `ok` for a panel on another machine that died within the last second.
- The log's lines on an unreachable panel can come up to a second after the change. A shutdown only logs one for a panel that really is unreachable.
- A shutdown that comes during a save drops the commands that were waiting for it, and sends its own stops.
- An off-time counts from the sending of the stop, so a panel that misses some commands rests for that much less. A panel that stops its pump by itself, or on a late `STOP` from the session before, has to keep the off-time itself.
- A replacement starts even if the stop before it can't be sent. Until a stop gets through or that panel times out, one more pump may be running than the level calls for.
- Pumps that change together aren't spaced out, so after a restart at a high level, all that are rested start at once.
- The sensors share one run of sequence numbers, so one whose count is behind the others' is never heard. A wild number shuts them all out, even across a restart. The cure is `reset-sequence`, which forgets the last number accepted, and is the only way past rule 2.
- The log has one line for each silence of the sensors, at the first tick past the sensor timeout. Until a report is accepted, that's counted from when the data was loaded.
- Pumps stop when the sensors fall silent, so the well can then overflow unless the panels have a float switch of their own.
- SIGTERM, SIGINT and SIGHUP shut the controller down, though it only exits once a hung disk answers. Under `nohup`, SIGHUP is ignored. A SIGINT that comes 200 ms or more after the first signal acts as a crash.
- A signal during a start takes effect once the data has loaded and the console is up. One in the first few milliseconds, before the data is touched, just ends the program. Pumps can still start until the console has closed, and are then stopped.
- The order in which the pumps started is saved, so that the stops which follow a crash are in reverse order too. But none waits for another panel's lookup, since rule 8 comes before rule 10.
- A shutdown stops every pump, and so does a start. Each pump is `resting` until that stop has been sent, and then for what's left of its off-time, even at the high alarm. Nothing starts until a report is accepted, and the usual order then applies.
- An orderly shutdown (SIGTERM, SIGINT or SIGHUP) saves each pump's rest, even if it's out, failed or tripped. That runs from the sending of its stop until the shutdown's last stops and its wait for replies are over, and adds up over restarts. Time while the controller is down doesn't count, nor does the time before a start's first stop. All of it is kept, so it also counts toward a `--min-off` that has been raised.
- A pump whose rest isn't known waits a whole off-time. That's so after a crash or a shutdown that couldn't save, and on new data or that of a build which didn't save rest. It's also so for a pump that the last run didn't have, or never got a stop sent to because its panel was unreachable. One whose first lookup had raised no alarm yet keeps what it carried.
- A start that can't open the sensors' port or the console's shuts down as it would at a signal, and exits with 1.
- A shutdown waits for the disk to save the rest, however slow it is, and logs a line if it can't.
- Saved rest serves one start only, and belongs to the pump's number, even if its panel's address changes.
- Hours count the time that a pump was told to run while the controller was up. A crash loses about a second of them. Changing the date affects neither hours nor off-times.
- A change is saved before the panels are told, except that a shutdown sends its stops before it saves the last second of hours. If the disk fails, hangs or takes over half a second, pumping goes on under the `not-saved` alarm, and a crash then loses what changed since the last save. Reports, replies and operators' commands that are waiting share one save, so a slow disk delays a command by a second at most, unless over 256 reports are waiting. An operator's command still takes effect, and is answered with `error done but not saved`. Saving goes on by itself once the disk is back, unless the data was removed or overwritten meanwhile.
- Pumping never waits for the log. Up to 1,000 lines wait to be written, and more are dropped.
- A pump whose `--panel` is left out keeps its hours and any failure or trip, in case it comes back, but shows no alarm. If it was the lead, it hands over at once. A pump that's added is like one that's put back. Only the highest numbers can be left out, since panels are numbered in order.
- The controller doesn't start on a disk that can't be read, can't sync or can't cancel the saved rest (exit code 1).
- The controller won't start on data that another is using (exit code 3) or that's damaged (4), and leaves it as it is. But after a crash, data whose end was cut off loads as it was at that point, with a line in the log.
- A datagram that isn't a report, or is over 256 bytes, is ignored. A console line that isn't a command, or is over 256 bytes, closes its connection. The console takes 64 connections, and closes one that's idle for ten minutes.
