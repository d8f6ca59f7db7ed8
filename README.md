# Pump lead-lag alternator
The controller of a sewage lift station with two to four pumps in one wet well. Level reports start the lead pump and then the lags, and stop them in reverse order. After each cycle, the lead passes to the available pump with the fewest run hours. No pump restarts before its minimum off-time.

## Running it
    stet build
    tmp/main --sensors 127.0.0.1:7000 --console 7001 --data data \
      --min-off 5s --high-alarm 2500 \
      --panel 127.0.0.1:9001 --start 1000 --stop 400 \
      --panel 127.0.0.1:9002 --start 1500 --stop 700

Give `--panel`, `--start` and `--stop` once for each pump. The panels are those of pumps 1, 2 and so on. The levels, in millimeters, belong to the roles: the lead's first, then each lag's. `--help` lists the options. Before you upgrade it, stop it with SIGTERM, since a new build won't load what a crash of the old one left.

Every start of the controller begins with one off-time. So wait six seconds, and then, in another bash:

    echo "LEVEL 1 1200" > /dev/udp/127.0.0.1/7000
    exec 3<>/dev/tcp/127.0.0.1/7001; echo status >&3; sed '/^ok/q' <&3

That prints:

    level 1200
    sequence 1
    called-for 1
    pump 1 lead running 0:00:00
    pump 2 lag ready 0:00:00
    ok

## Protocols
Nothing is authenticated, so keep sensors and panels on a network of their own. The console only listens on 127.0.0.1.

**Sensors** send the UDP datagram `LEVEL <sequence> <millimeters>`, and get no reply. The sequence number is from 0 to 2^64 - 1, and all the sensors share it. If no report is accepted for 30 seconds (`--sensor-timeout`), the level is unknown and the pumps stop.

**Panels** get the UDP datagram `START <pump> <session> <count>` or `STOP <pump> <session> <count>`, at each change and again every second. The session is new each time that the controller starts. A panel should ignore a command that was overtaken, which is one from the current session with no greater a count, or a `START` from the session before. It should also stop its pump if the commands cease, since a controller that has crashed can't.

**Operators** send lines over TCP. Each reply ends with a line that's `ok`, or `error` and a reason.

| Command | What it does |
|-|-|
| `status` | Shows the level, each pump's role (`lead`, `lag` or `out`), state (`running`, `resting` or `ready`) and hours, and any `alarm` (`high-level`, `no-level` or `not-saved`) |
| `out 2` | Takes pump 2 out for service, and stops it |
| `in 2` | Puts it back |
| `reset-sequence` | Accepts the next report whatever its number, for when the sensors have begun to count again |

## What's proved
These are about the station's decisions, for every event in every state:
- A pump starts only after a whole off-time since its stop was noted as sent, whatever the level. A controller that has just started waits out a whole off-time for every pump.
- A report whose sequence number is no greater than the last one accepted changes nothing, and any other is accepted.
- A new lead is an available pump with the fewest hours, and the lowest number of those. One is chosen at the end of every cycle. A pump's hours grow by just the time that it runs.
- No more pumps run than the level calls for, and none while it's unknown. Fewer run only if no other pump is available and rested.
- A pump that's out for service doesn't run. Apart from that, the last pump to start is the first to stop.

## What's only tested
- That the panels are sent those decisions, and that a stop is noted only after it's sent. Simulations of crashes, disk faults, lost commands and races check off-times and pump counts at every step.
- That hours, roles and the sequence number survive a restart, and that pumping goes on while the disk fails.
- Which lag starts next, the console, and the reading of reports and options.

That the station's clock never goes back is checked at every event.

## Layout
In src/, `station` has the rules, built on `set_points`, `roster` and `motors`, and none of them waits. `controller` is the task that owns the station. `sensors` and `console` send it requests, and it calls `panels` and `storage`, which has a thread of its own. NOTES.md has the open questions and the finer rules.
