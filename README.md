# Pump lead-lag alternator
The controller of a sewage lift station with two to four pumps in one wet well. Level reports start the lead pump and then the lags, and stop them in reverse order. After each cycle, the lead passes to the available pump with the fewest run hours. No pump restarts before its minimum off-time.

## Running it
    stet build
    tmp/main --sensors 127.0.0.1:7000 --console 7001 --data data \
      --min-off 5s --high-alarm 2500 \
      --panel 127.0.0.1:9001 --start 1000 --stop 400 \
      --panel 127.0.0.1:9002 --start 1500 --stop 700

Give `--panel`, `--start` and `--stop` once for each pump. The panels are those of pumps 1, 2 and so on. The levels, in millimeters, belong to the roles: the lead's first, then each lag's. `--help` lists the options. Before you upgrade it, stop it with SIGTERM, since a new build won't load what a crash of the old one left. If it has crashed, start the new one once with `DATA_NEW_RULES=1`. Keep a copy of the data if you may go back, since an older build may not load what a newer one has saved.

Every start of the controller begins with one off-time. So wait six seconds, and then, in another bash:

    echo "LEVEL 1 1200" > /dev/udp/127.0.0.1/7000
    exec 3<>/dev/tcp/127.0.0.1/7001; echo status >&3; sed '/^ok/q' <&3

That prints:

    level 1200
    sequence 1
    called-for 1
    pump 1 lead running 0:00:00
    pump 2 lag ready 0:00:00
    ok

## Protocols
Nothing is authenticated, so keep sensors and panels on a network of their own. The console only listens on 127.0.0.1.

**Sensors** send the UDP datagram `LEVEL <sequence> <millimeters>`, and get no reply. The sequence number is from 0 to 2^64 - 1, and all the sensors share it. If no report is accepted for 30 seconds (`--sensor-timeout`), the level is unknown and the pumps stop.

**Panels** get the UDP datagram `START <pump> <session> <count>` or `STOP <pump> <session> <count>`, at each change and again every second. The session is new each time that the controller starts. A panel should ignore a command that was overtaken, which is one from the current session with no greater a count, or a `START` from the session before. A `STOP` from the session before stops the pump, but leaves the current session as it is, so the panel goes on obeying that one.

**A panel that hears nothing from its current session for five seconds should stop its pump and forget both sessions.** That stops the pumps of a controller that has crashed. It also frees a panel that took a stray command, from a session that it never heard, for the start of a new one. The limit is that such a command can idle a pump meanwhile.

The controller counts an off-time from when it sends a stop, and knows of no others. So **a panel that stops its pump by itself, or on such a late `STOP`, must keep the off-time itself,** and ignore each `START` until that's over.

**Operators** send lines over TCP. Each reply ends with a line that's `ok`, or `error` and a reason.

| Command | What it does |
|-|-|
| `status` | Shows the level, each pump's role (`lead`, `lag` or `out`), state (`running`, `resting` or `ready`) and hours, and any `alarm` (`high-level`, `no-level`, `not-saved`, and then `no-panel 1` and so on, in pump order) |
| `out 2` | Takes pump 2 out for service, and stops it |
| `in 2` | Puts it back |
| `reset-sequence` | Accepts the next report whatever its number, for when the sensors have begun to count again |

A panel is *unreachable* from when a command to it can't be sent or bounces, until five seconds pass with neither. `status` then shows `alarm no-panel` and its pump's number, even if that pump is out, and the log has a line as that begins and another as it ends. The alarm changes no role, command or hours. `out` still takes effect, but answers `error done but panel unreachable`, or `error done but not saved and panel unreachable`.

The controller starts even if some or all of its panels can't be looked up or have no route. Those are unreachable, and it keeps trying them. Such a pump is `resting` until its first stop has been sent and a whole off-time has passed, so others run in its place.

**Commands that vanish silently raise no alarm, so `ok` never makes a pump safe to work on.**

## What's proved
These are about the station's decisions, for every event in every state. Here a pump "runs" when the station has decided that it should:
- A pump starts only after a whole off-time since its stop was noted as sent, whatever the level. A controller that has just started waits out a whole off-time for every pump.
- A report whose sequence number is no greater than the last one accepted changes nothing, and any other is accepted.
- A new lead is an available pump with the fewest hours, and the lowest number of those. One is chosen at the end of every cycle, and in between the lead only passes if it's taken out. A pump's hours grow by just the time that it runs.
- No more pumps run than the level calls for, and none while it's unknown. Fewer run only if no other pump is available and rested.
- Of the pumps that can start, the lead goes first, and then the one with the fewest hours and the lowest number.
- A pump that's out for service doesn't run, and taking it out stops no other. Of the rest, the last to start is the first to stop.
- A station that's rebuilt from what it saves has the same hours, pumps out for service, sequence number and order of stops, even with more or fewer pumps. It has the same lead too, unless that pump's panel was left out or there was no lead, and then one is chosen as above.

These are about the controller, which acts on those decisions:
- The station gets the set points, the off-time and the sensor timeout that were read from the options, and what the storage loaded.
- At every change and every tick, it tries to send each pump a command, and the stops go first. That's `START` if the station runs the pump and otherwise `STOP`, written as under Protocols. As it shuts down, it sends only stops.
- The stops of pumps that were running are tried in the reverse of the order in which they started. No panel is left out because another's command failed, and the code that runs the pumps looks up no names.
- `out` only answers `ok` if the system has just taken a command to that pump's panel for sending. That's a stop, unless another operator put the pump back at the same moment.
- An off-time begins when, and only when, the system has taken the stop for sending, at a time that's read from the clock after that. No other code begins an off-time, or sends anything through `Udp`.
- Before the panels are told of a change, the storage has confirmed that it's saved, unless saving has failed or the controller is shutting down. Events that are handled together wait for one save at most.
- A failure of the storage isn't taken for a save, and doesn't end the storage's thread. The code that runs the pumps uses no file, and leaves its own log lines and output to another thread.

## What's only tested
The proofs stop at the sockets, the disk and the passing of time. So these are only tested:
- That reports and operators' commands reach the station, that it ticks every second, that SIGTERM, SIGINT or SIGHUP shuts it down, and that each command goes to the right address. Simulations of crashes, disk faults, lost commands and races check pump counts at the panels, and off-times from when each stop was sent, at every step.
- That what the storage confirms is on the disk, and reads back after a crash or a power cut.
- That pumping goes on, at most a second late, while the disk is slow, and that it goes on while the disk fails or hangs, even if the log is on it. The script for a disk that hangs or can't be read needs `strace`, and is skipped without it.
- That a missing panel is tried again, and that its lookup delays no other pump. A lookup runs in a task on the pumps' thread, and checks /etc/hosts and /etc/resolv.conf there, so it could hold them up if the system's own disk hung.
- That bounces are noticed, and when a panel counts as unreachable.
- That a panel which follows Protocols rests and then obeys the live session, after a late `STOP`. Only the simulated panels are tested.
- The rest of the console, the alarms, and the reading of reports and options.

That the station's clock never goes back is checked at every event. Nothing checks that a command reaches its panel, or that the panel obeys it.

## Layout
In src/, `station` has the rules, built on `set_points`, `roster` and `motors`, and none of them waits. `controller` is the task that owns the station. `sensors` and `console` send it requests, and it calls `panels`, which has a task for each panel to open its socket and watch for bounces. `links` holds what those tasks share with the controller. `storage` and `output`, which writes the log, each have a thread of their own. NOTES.md has the open questions and the finer rules.
