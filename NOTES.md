# Notes

## Open questions
None.

## Rules that must always hold
1. No pump is told to start within its minimum off-time since its last stop, even at the high-alarm level. No restart, reply, failure or `clear` cuts that short.
2. A report whose sequence number is no greater than the last one accepted changes nothing.
3. A new lead is always an available pump with the fewest run hours, and a tie goes to the lowest pump number.
4. No more pumps are told to run than the current level calls for, whatever fails, replies or is cleared.
5. Fewer pumps are told to run than are called for only if each other one is out, tripped or resting.
6. A pump that's out for service is never told to run.
7. Hours, roles, failures and trips survive a restart of the controller.
8. Trouble with one panel never keeps another pump from being told to start or stop.
9. `out` never answers `ok` if that pump's stop couldn't be sent.
10. Pumps that stop together are told in the reverse of the order in which they started, failed or not.
11. A tripped pump is never told to run until an operator clears it, even across a restart.
12. A pump keeps the rest that it's known to have had until a `START` is tried for it. An orderly restart never makes it repeat that rest, however the shutdown is timed, if its panel can be reached and the disk can save.

## Other rules
These are the ones that neither SPEC.md nor README.md gives.

### Levels and roles
- A stage comes on when the level is at or above its start point, and goes off at or below its stop point. Between them it stays as it was, even across a restart or a gap in the reports. A cycle ends when the lead's stage goes off.
- Start points have to rise, stop points can't fall, and the high alarm can't be below a start point.
- A pump that's resting can be the lead. The lag that starts in its place isn't swapped for it later.
- A lead that's taken out, fails, trips or has its `--panel` left out hands over at once. A pump that's added, put back or cleared, or whose failure ends, waits for the end of a cycle to lead, unless there's no lead.
- A pump whose `--panel` is left out keeps its hours and any failure or trip, in case it comes back, but shows no alarm. Only the highest numbers can be left out.
- A pump that's called for starts within about a second of the end of its off-time, without a new report. Pumps that start together aren't spaced out.
- A pump that's called for and let go before a `START` is tried stays `ready`, and gains no hours.
- A crash loses about a second of hours. Changing the date affects neither hours nor off-times.

### Sensors
- A sensor whose count is behind the others' is never heard, and a wild number shuts them all out, even across a restart. `reset-sequence` is the only way past rule 2.
- When the sensors fall silent, the well can overflow unless the panels have a float switch of their own. Each silence is logged once, at the first tick past the timeout.
- A datagram that isn't a report, or is over 256 bytes, is ignored.

### Panels
- A stop that can't be sent is tried again at every tick, and the off-time doesn't begin until it has gone. One that's sent and then bounces or is lost does begin it, so that pump rests for less.
- A replacement starts even if the stop before it can't be sent. Until a stop gets through or that panel times out, one more pump may be running than the level calls for.
- A panel that can't be looked up or has no route is tried again two seconds after each failure. Once it's found, it's sent a stop at once, and its address is kept.
- A first lookup that's still under way raises no alarm in the controller's first second, and a shutdown in that time leaves the pump the rest that it carried. But `out` already answers that the panel is unreachable.
- `out` always tries a stop, even if the pump was stopped or out already. It doesn't wait for a bounce, so it can answer `ok` for a panel on another machine that died within the last second.
- The log's lines on an unreachable panel can come up to a second after the change. A shutdown only logs one for a panel that really is unreachable.

### Failures and trips
- A reply answers a `START` of the run under way if its count is no less than that of the run's first `START`. A command can be answered even if the system reported an error for it, since it may still have left.
- A confirm time counts from the run's first `START`, even one that couldn't be sent, or from the arrival of the last `RUNNING` that answers one. `clear` restarts it, unless the pump has neither failed nor tripped.
- A failure is noticed at the next tick, which a slow disk can delay, so a reply or a stop that comes first spares the pump.
- `TRIPPED` trips a pump in any state. Like an operator's command, it waits for a save that's under way, so one more `START` may go out after it has arrived.
- Failed pumps start by fewest hours and then lowest number. One gives way as soon as an available pump has rested, and of several, the last to start does.
- The log has a line as each `failed`, `tripped` or `still-running` alarm begins, and another as it ends. A restart doesn't repeat the first for a failure or a trip, and `still-running` isn't saved.

### Starts and shutdowns
- A start stops every pump, in the reverse of the order in which the last run started them. But no stop waits for another panel's lookup, since rule 8 comes before rule 10.
- A signal during a start takes effect once the data has loaded and the console is up. One in the first few milliseconds, before the data is touched, just ends the program.
- After a signal, pumps can still start until the console has closed, and are then stopped. Commands that were waiting for a save are dropped.
- Under `nohup`, SIGHUP is ignored. A SIGINT that comes 200 ms or more after the first signal acts as a crash.
- A shutdown waits for the disk to save the rest, even if it has hung, and logs a line if it can't.
- Saved rest runs until the shutdown's last stops and its wait for replies are over, and resumes at the next run's first stop. All of it is kept, so it also counts toward a `--min-off` that has been raised.
- A start that can't open the sensors' port or the console's shuts down as it would at a signal, and exits with 1.
- The controller doesn't start on a disk that can't be read or can't sync (exit code 1), or on data that's damaged (4), which it leaves as it is. But after a crash, data whose end was cut off loads as it was at that point, with a line in the log.

### The disk, the log and the console
- Reports, replies and operators' commands that are waiting share one save. A slow disk only delays a command by more than a second if over 256 reports are waiting.
- Saving doesn't resume by itself if the data was removed or overwritten while the disk was down.
- Pumping never waits for the log. Up to 1,000 lines wait to be written, and more are dropped.
- A console line that isn't a command, or is over 256 bytes, closes its connection. The console takes 64 connections, and closes one that's idle for ten minutes.
