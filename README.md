# Pump lead-lag alternator
The controller of a sewage lift station with two to four pumps in one wet well. Level reports start the lead pump and then the lags, and stop them in reverse order. After each cycle, the lead passes to the available pump with the fewest run hours. No pump restarts before its minimum off-time. With `--confirm-time`, a pump that isn't heard to move water, or that trips, hands its work to another.

## Running it
    stet build
    tmp/main --sensors 127.0.0.1:7000 --console 7001 --data data \
      --min-off 5s --high-alarm 2500 \
      --panel 127.0.0.1:9001 --start 1000 --stop 400 \
      --panel 127.0.0.1:9002 --start 1500 --stop 700

Give `--panel`, `--start` and `--stop` once for each pump. The panels are those of pumps 1, 2 and so on. The levels, in millimeters, belong to the roles: the lead's first, then each lag's. `--help` lists the options. Before you upgrade it, stop it with SIGTERM, since a new build won't load what a crash of the old one left. If it has crashed, start the new one once with `DATA_NEW_RULES=1`. Keep a copy of the data if you may go back, since an older build may not load what a newer one has saved.

On new data, every pump begins with one off-time. So wait six seconds, and then, in another bash:

    echo "LEVEL 1 1200" > /dev/udp/127.0.0.1/7000
    exec 3<>/dev/tcp/127.0.0.1/7001; echo status >&3; sed '/^ok/q' <&3

That prints:

    level 1200
    sequence 1
    called-for 1
    pump 1 lead running 0:00:00
    pump 2 lag ready 0:00:00
    ok

## What a restart costs
Stop the controller with SIGTERM, SIGINT or SIGHUP, and the rest that each pump has had counts toward its off-time in the next run. That's the time since its stop was sent, added up over restarts. Time while the controller is down doesn't count.

| The pump | After the restart, it waits |
|-|-|
| Had finished its off-time | Only until its panel has been sent a stop |
| Was partway through it | For what's left |
| Was running, and so was stopped by the shutdown | For a whole off-time, less the second or so that the shutdown took |
| Wasn't in the last run, or never got a stop since its panel was unreachable | For a whole off-time |

That holds however soon after a start the signal comes, and for a start that exits because one of its ports is taken. A pump only loses its rest when a `START` is tried, even one that can't be sent.

Pumps that are out, failed or tripped carry their rest too. Nothing starts until a report is accepted, and then a rested lag starts in place of a resting lead. So **a restart while every pump is running still leaves the well without one for an off-time.** So does a crash, a shutdown that couldn't save, or the first start on new data or that of a build which didn't save rest, since no pump's rest is then known.

Saved rest only counts while the file `orderly-shutdown` is in the data's folder, and each start removes that. **If you restore a copy of the data, delete that file,** since the pumps may have run after the copy was made. If the controller can neither remove it nor save, it exits with 1.

## Protocols
Nothing is authenticated, so keep sensors and panels on a network of their own. The console only listens on 127.0.0.1.

**Sensors** send the UDP datagram `LEVEL <sequence> <millimeters>`, and get no reply. The sequence number is from 0 to 2^64 - 1, and all the sensors share it. If no report is accepted for 30 seconds (`--sensor-timeout`), the level is unknown and the pumps stop. The log then has `alarm: the sensors have sent no new report, so the pumps are stopped`, as it does if none is accepted for that long after a start.

**After a power cut, send `reset-sequence` if the sensors count from the beginning again.** The controller remembers the last number that it accepted, so until then it ignores their reports and runs no pump. `status` shows that as `alarm no-level`, with a `sequence` that doesn't move. Afterward, check that it shows a level.

**Panels** get the UDP datagram `START <pump> <session> <count>` or `STOP <pump> <session> <count>`, at each change and again every second. The session is new each time that the controller starts. A panel should ignore a command that was overtaken, which is one from the current session with no greater a count, or a `START` from the session before. A `STOP` from the session before stops the pump, but leaves the current session as it is, so the panel goes on obeying that one.

**A panel that hears nothing from its current session for five seconds should stop its pump and forget both sessions.** That stops the pumps of a controller that has crashed. It also frees a panel that took a stray command, from a session that it never heard, for the start of a new one. The limit is that such a command can idle a pump meanwhile.

A panel answers each command, even one that it ignores, with one datagram to its sender, from the address that the command came to. That's `RUNNING`, `STOPPED` or `TRIPPED`, and then the command's pump, session and count, such as `RUNNING 2 5f0c81e7 1041`. `RUNNING` means that water is moving. A reply is accepted only if it comes from that pump's panel, names the live session, and has a count above that panel's last accepted one, but not above the last command sent to it.

**A panel whose pump has tripped should answer every command with `TRIPPED` until it's reset,** since one reply can be lost, overtaken or too late. With `--confirm-time`, a shutdown waits for each panel to answer its last `STOP`, but only for one second. A trip that arrives in that time is logged and kept, if the disk can save. A later one is missed, and the next run only learns of it if the panel repeats it.

The controller counts an off-time from when it sends a stop, and knows of no others. So **a panel that stops its pump by itself, or on such a late `STOP`, must keep the off-time itself,** and ignore each `START` until that's over.

**Operators** send lines over TCP. Each reply ends with a line that's `ok`, or `error` and a reason.

| Command | What it does |
|-|-|
| `status` | Shows the level, each pump's role (`out`, or else `tripped` or `failed`, or else `lead` or `lag`), state (`running`, `resting` or `ready`) and hours, and any `alarm` (`high-level`, `no-level`, `not-saved`, then `no-panel 1`, then `tripped 1` or `failed 1`, and last `still-running 1`, each in pump order) |
| `out 2` | Takes pump 2 out for service, and stops it |
| `in 2` | Puts it back |
| `clear 2` | Ends pump 2's failure or trip, which `out` and `in` don't |
| `reset-sequence` | Accepts the next report whatever its number, for when the sensors have begun to count again |

A panel is *unreachable* from when a command to it can't be sent or bounces, until five seconds pass with neither. `status` then shows `alarm no-panel` and its pump's number, even if that pump is out, and the log has a line as that begins and another as it ends. The alarm changes no role, command or hours. `out` still takes effect, but answers `error done but panel unreachable`, or `error done but not saved and panel unreachable`.

The controller starts even if some or all of its panels can't be looked up or have no route. Those are unreachable, and it keeps trying them. Such a pump is `resting` until its first stop has been sent and what's left of its off-time has passed, so others run in its place.

**A stop that vanishes silently raises no alarm, so `ok` never makes a pump safe to work on.**

## Failures and trips
Replies are ignored unless you give `--confirm-time`, of at least 3s. Choose more than a pump takes to move water, plus a second or two for the next command and its reply.

| Alarm | It begins | The pump | It ends |
|-|-|-|-|
| `failed` | When a pump is told to run, and the confirm time passes without a `RUNNING` that answers a `START` of this run | Is a last resort, and runs only in a place that no available, rested pump can fill | At such a `RUNNING`, a trip or `clear` |
| `tripped` | At a `TRIPPED` | Isn't told to run | Only at `clear` |
| `still-running` | At a `RUNNING` that arrives a confirm time or more into the pump's rest, counting any that it carried, while it's told to stop | Is treated as before | At any other accepted reply, or when it's told to start |

Neither a failed pump nor a tripped one is available, so neither can be the lead. Both are saved as roles are, and stand even after a restart without the option. So under the `not-saved` alarm, a crash loses those that are new. A sound pump also fails if its replies are lost, or its panel holds it off for the confirm time, as after a stray command. Unless it's then needed as a last resort, it stays failed until it's cleared.

Failed pumps never replace one another. If one that moves no water is running as a last resort, `out` frees its place for another.

## What's proved
The *station* is the part of the program that decides. These hold for its decisions, at every event in every state. Here a pump "runs" when the station has decided that it should:
- A pump starts only after its stop was noted as sent, and the time since then, with any rest that it carried, makes a whole off-time, whatever the level. Carried rest never counts once the pump has run.
- A station that's rebuilt from what a shutdown saves resumes each pump's rest at its first stop, just where it left off, whatever its role. A pump that was still waiting for a stop has just what it carried, or none if its panel was left out or is given as unreachable, and what's saved at any other time holds no rest.
- A report whose sequence number is no greater than the last one accepted changes nothing, and any other is accepted.
- A new lead is an available pump with the fewest hours, and the lowest number of those. One is chosen at the end of every cycle, and in between the lead only passes if it's taken out, fails or trips. A pump's hours grow by just the time that it runs, and not at all if it's let go before a `START` is tried.
- No more pumps run than the level calls for, and none while it's unknown. Fewer run only if each other pump is out, tripped or resting.
- Of the pumps that can start, the lead goes first, and then the available one with the fewest hours and the lowest number. Failed pumps go last, in the same way, and none runs while an available pump is rested and idle.
- A pump that's out for service or tripped doesn't run. Any other stops only if fewer are called for, or if it has failed and an available pump takes its place. Failed pumps stop first, and otherwise the last to start is the first to stop.
- Failures, trips and `still-running` begin and end just as in the table above, given the accepted replies, and a failure is noticed at the first tick once it's due. Only `clear` ends a trip. Without `--confirm-time`, no pump newly fails or trips.
- A station that's rebuilt from what it saves has the same hours, pumps out for service, failures, trips, sequence number and order of stops, even with more or fewer pumps. It has the same lead too, unless that pump's panel was left out or there was no lead, and then one is chosen as above.

These are about the code that acts on those decisions, and the *storage*, which keeps the data on disk. A save that takes over half a second counts as failed, except for a shutdown's last one.
- The station gets the set points, the off-time, the sensor timeout and the confirm time that were read from the options, and what the storage loaded.
- At every change and every tick, it tries to send each pump a command, unless a shutdown comes first, and the stops go first. That's `START` if the station runs the pump and otherwise `STOP`, written as under Protocols. As it shuts down, it sends only stops.
- The stops of pumps that had been told to start are tried in the reverse of the order in which they started. No panel is left out because another's command failed, and the code that runs the pumps looks up no names.
- `out` only answers `ok` if the operating system has just taken a command to that pump's panel for sending. That's a stop, unless another operator put the pump back at the same moment.
- An off-time begins or resumes when, and only when, the operating system has taken the stop for sending, and the clock is read after that. No other code begins an off-time or sends a datagram.
- A rest that's under way ends when, and only when, a `START` is tried for that pump. Neither a start that's called off nor a shutdown disturbs it.
- A run that has loaded the data goes through the shutdown before it ends, even if a port is taken, unless it's killed or panics. That an early signal doesn't kill it is only tested.
- A reply is accepted if, and only if, its pump, session and count fit what's on record for its panel. Keeping that record as commands are sent, and reading the datagram, are only tested.
- Once a pump's first `START` has been tried, its confirm time is running. That it's counted from that moment is only tested.
- A failure or a trip is saved as it's handled, even if it changes no command, unless saving has failed or the controller is shutting down.
- Before the panels are told of a change, the storage has confirmed that it's saved, unless saving has failed or the controller is shutting down. Events that are handled together wait for one save at most.
- Only a shutdown asks for the pumps' rest to be saved, and it does so after its last command. That `orderly-shutdown` is written after that save, and at no other time, is only tested.
- A start keeps the rest that was read from the data if, and only if, it finds that file. If there was any rest, it first removes the file or saves the data without the rest, so that no later start can use it.
- A failure of the storage is never taken for a save. That saving resumes once the disk is back is only tested.
- The code that runs the pumps uses no file, and leaves its own log lines and output to another thread.

## What's only tested
The proofs stop at the sockets, the disk and the passing of time. So these are only tested:
- That reports, replies and operators' commands reach the station, that it ticks every second, that SIGTERM, SIGINT or SIGHUP shuts it down, and that each command goes to the right address. Simulations of crashes, disk faults, lost commands and races check pump counts at the panels, and off-times from when each stop was sent, at every step.
- That what the storage confirms is on the disk, and is what a start reads back, even after a crash or a power cut.
- That rest is carried through a real restart by each signal, however it's timed, even on a slow disk or during a lookup, and that no start finds rest that an earlier one has used, even after a run on a full disk.
- That pumping goes on, at most a second late, while the disk is slow, and that it goes on while the disk fails or hangs, even if the log is on it. The script for a disk that hangs or can't be read needs `strace`, and is skipped without it.
- That a missing panel is tried again, and that its lookup delays no other pump. A lookup runs in a task on the pumps' thread, and checks /etc/hosts and /etc/resolv.conf there, so it could hold them up if the system's own disk hung.
- That only a pump's own panel is heard, that a flood from one panel fails no other pump, that a slow disk fails none, and that a trip within a second of a shutdown's last stop is logged and saved.
- That bounces are noticed, and when a panel counts as unreachable, even during a shutdown.
- That a panel which follows Protocols rests and then obeys the live session, after a late or stray `STOP`. Only the simulated panels are tested.
- The rest of the console, the alarms, and the reading of reports and options.

That the station's clock never goes back is checked at every event. Only a panel's replies show that a command reached it and was obeyed, and they're taken on trust.

## Layout
In src/, `station` has the rules, built on `set_points`, `roster`, `motors` and `watch`, and none of them waits. `controller` is the task that owns the station. `sensors` and `console` send it requests, and it calls `panels`, which has a task for each panel to open its socket and watch for replies and bounces. `replies` decides which replies to accept, and `links` holds what those tasks share with the controller. `storage` and `output`, which writes the log, each have a thread of their own. NOTES.md has the open questions and the finer rules.
