# Pump lead-lag alternator
This program controls a sewage lift station that has two to four pumps in one wet well. Sensors report the water level to it, and it tells each pump's panel when to start and stop.

As the level rises, it starts the *lead* pump and then the *lags*. As the level falls, it stops them in reverse order. After each such cycle, the lead passes to the available pump with the fewest run hours, so the pumps wear evenly. No pump restarts before it has rested for a minimum off-time. Operators watch the station, and take pumps out for service, from a console.

## A first run
You need `stet`, Python 3 and three bash terminals in this folder. In the first, run a stand-in for the panels, which prints the commands that it gets:

    python3 -c '
    import socket
    panel = socket.socket(type=socket.SOCK_DGRAM)
    panel.bind(("127.0.0.1", 9001))
    while True: print(panel.recv(256).decode(), end="")'

In the second, build the controller and start it with two pumps:

    stet build
    tmp/main --sensors 127.0.0.1:7000 --console 7001 --data data \
      --min-off 5s --high-alarm 2500 \
      --panel 127.0.0.1:9001 --start 1000 --stop 400 \
      --panel 127.0.0.1:9001 --start 1500 --stop 700

It warns that the data is new, and prints `console on 127.0.0.1:7001`. New pumps begin with one off-time. So in the third terminal, wait that out, report a level of 1200 mm, and ask for the status:

    sleep 7
    echo "LEVEL 1 1200" > /dev/udp/127.0.0.1/7000
    exec 3<>/dev/tcp/127.0.0.1/7001; echo status >&3; sed '/^ok/q' <&3

That prints the lines below, and the first terminal now shows `START 1` every second. Press Ctrl-C in the second terminal to stop the pumps and the controller.

    level 1200
    sequence 1
    called-for 1
    pump 1 lead running 0:00:00
    pump 2 lag ready 0:00:00
    ok

At a real station, give `--panel`, `--start` and `--stop` once for each pump. The addresses are those of the panels of pumps 1, 2 and so on. The levels are in millimeters, and belong to the roles, so the lead's come first and then each lag's. `--help` lists all the options.

## The console
Operators send lines over TCP, and the console only listens on 127.0.0.1. Each reply ends with a line that's `ok`, or `error` and a reason.

| Command | What it does |
|-|-|
| `status` | Shows the level, each pump's role, state and hours, and any alarms |
| `out 2` | Takes pump 2 out for service, and stops it |
| `in 2` | Puts it back |
| `clear 2` | Ends pump 2's failure or trip, which `out` and `in` don't |
| `reset-sequence` | Accepts the next report whatever its number, for when the sensors have begun to count again |

A pump's role is `out`, or else `tripped` or `failed`, or else `lead` or `lag`. Its state is `running`, `resting` or `ready`. The alarms come in this order, and then by pump:

| Alarm | What it means |
|-|-|
| `high-level` | The level has reached `--high-alarm` |
| `no-level` | The level is unknown, so no pump runs |
| `not-saved` | The disk has failed, or took over half a second to save. Pumping goes on, and saving resumes once the disk is back |
| `no-panel 1` | A command to that panel couldn't be sent, or bounced, in the last five seconds |
| `tripped 1` or `failed 1`, and last `still-running 1` | See "Failures and trips" |

A command still takes effect under these alarms, but its reply says what went wrong. That's `error done but not saved`, and for `out` it may be `error done but panel unreachable` or `error done but not saved and panel unreachable`. **A stop that vanishes silently raises no alarm, so `ok` never makes a pump safe to work on.**

## Sensors and panels
Nothing is authenticated, so keep sensors and panels on a network of their own.

### Sensors
A sensor sends the UDP datagram `LEVEL <sequence> <millimeters>`, and gets no reply. The sequence number is from 0 to 2^64 - 1, and all the sensors share it. A report is only accepted if its number is greater than the last one accepted.

If no report is accepted for 30 seconds (`--sensor-timeout`), the level is unknown and the pumps stop. The log then has `alarm: the sensors have sent no new report, so the pumps are stopped`, as it does if none is accepted for that long after a start.

**After a power cut, send `reset-sequence` if the sensors count from the beginning again.** The controller remembers the last number that it accepted, so until then it ignores their reports and runs no pump. `status` shows that as `alarm no-level`, with a `sequence` that doesn't move. Afterward, check that it shows a level.

### Commands to a panel
A panel gets the UDP datagram `START <pump> <session> <count>` or `STOP <pump> <session> <count>`, at each change and again every second. The session is new each time that the controller starts. A panel has these duties:

- **It ignores a command that was overtaken.** That's one from the current session with no greater a count, or a `START` from the session before. A `STOP` from the session before stops the pump, but the panel goes on obeying the current session.
- **If it hears nothing from its current session for five seconds, it stops its pump and forgets both sessions.** That stops the pumps of a controller that has crashed. It also frees a panel that took a stray command for the start of a new session, though its pump may be idle meanwhile.
- **If it stops its pump by itself, or on a late `STOP`, it keeps the off-time itself,** and ignores each `START` until that's over. The controller counts an off-time from when it sends a stop, and knows of no others.

The controller starts even if panels can't be looked up or have no route, and keeps trying them. Such a pump is `resting` until its first stop has been sent and what's left of its off-time has passed, so others run in its place. The `no-panel` alarm itself changes no role, command or hours. It shows even for a pump that's out, and the log has a line as it begins and another as it ends.

### A panel's replies
A panel answers each command, even one that it ignores, with one datagram to its sender, from the address that the command came to. That's `RUNNING`, `STOPPED` or `TRIPPED`, and then the command's pump, session and count, such as `RUNNING 2 5f0c81e7 1041`. `RUNNING` means that water is moving.

A reply is accepted only if it comes from that pump's panel and names the live session. Its count has to be above that panel's last accepted one, but not above the last command sent to it.

**A panel whose pump has tripped should answer every command with `TRIPPED` until it's reset,** since one reply can be lost, overtaken or too late. With `--confirm-time`, a shutdown waits up to a second for each panel to answer its last `STOP`, and logs and saves a trip that arrives in that time.

## Failures and trips
Replies are ignored unless you give `--confirm-time`, of at least 3s. Choose more than a pump takes to move water, plus a second or two for the next command and its reply.

| Alarm | It begins | The pump | It ends |
|-|-|-|-|
| `failed` | When a pump is told to run, and the confirm time passes without a `RUNNING` that answers a `START` of this run | Is a last resort, and runs only in a place that no available, rested pump can fill | At such a `RUNNING`, a trip or `clear` |
| `tripped` | At a `TRIPPED` | Isn't told to run | Only at `clear` |
| `still-running` | At a `RUNNING` that arrives a confirm time or more into the pump's rest, counting any that it carried over a restart | Is treated as before | At any other accepted reply, or when it's told to start |

A pump is *available* unless it's out, failed or tripped, and only an available pump can be the lead. Failures and trips are saved, and stand even after a restart without the option, when only `clear` ends them.

A sound pump also fails if its replies are lost, or if its panel holds it off for the confirm time. Unless it's then needed as a last resort, it stays failed until it's cleared. Failed pumps never replace one another, so if one that moves no water is running as a last resort, use `out` to free its place.

## Restarting
SIGTERM, SIGINT or SIGHUP shuts the controller down and stops every pump. Hours, roles, failures and trips are kept in the `--data` folder, and survive a crash too.

A shutdown also saves each pump's *rest*, which is the time since its stop was sent, even if the pump is out, failed or tripped. That counts toward its off-time in the next run, and adds up over restarts. Time while the controller is down doesn't count. A pump only loses its rest when a `START` is tried, even one that can't be sent.

| The pump | After the restart, it waits |
|-|-|
| Had finished its off-time | Only until its panel has been sent a stop |
| Was partway through it | For what's left |
| Was running, and so was stopped by the shutdown | For a whole off-time, less the second or so that the shutdown took |
| Wasn't in the last run, or never got a stop since its panel was unreachable | For a whole off-time |

Nothing starts until a report is accepted, and then a rested lag starts in place of a resting lead. So **a restart while every pump is running leaves the well without one for an off-time.** So does a crash, a shutdown that couldn't save, or a start on data that holds no rest.

Saved rest only counts while the file `orderly-shutdown` is in the data's folder, and each start removes that. **If you restore a copy of the data, delete that file,** since the pumps may have run after the copy was made. If the controller can neither remove it nor save, it exits with 1.

### Upgrading
Stop the old build with SIGTERM, since a new build won't load what a crash of the old one left. If it has crashed, start the new one once with `DATA_NEW_RULES=1`. Keep a copy of the data if you may go back, since an older build may not load what a newer one has saved.

## Limits
- A half-sent console line holds up a shutdown for about four seconds, while pumping goes on. A second Ctrl-C then acts as a crash.
- Under `not-saved`, even an orderly restart can lose a new trip or `out`, or anything else that changed since the last save.
- All that's saved belongs to the pump's number. So giving the `--panel` options in another order can run a pump that's out, or cut an off-time short.
- A mistyped `--data` starts a new station, unless `DATA_THERE=1` is set. With that set, the controller exits with 2.
- A new controller exits with 3 if the old one hasn't finished shutting down, so wait for the old one to exit.
- Pausing the controller for a confirm time, as SIGSTOP does, can fail sound pumps.

## What's proved
`stet prove` proves the following for every input, and `stet prove --list-claims` has the exact wording. The proofs stop at the sockets, the disk and the passing of time. The *station* is the part of the program that decides, and a pump is *chosen* when the station has decided that it should run.

**Off-times**
- No pump is chosen until it has rested for a whole off-time, whatever the level.
- A rest begins when the operating system has taken the pump's stop for sending. It ends when a `START` is tried, and at no other time.
- A station that's rebuilt from what a shutdown saves resumes each rest where it left off. Nothing that's saved at another time holds any rest.

**Which pumps run**
- No more pumps are chosen than the level calls for, and none while it's unknown. Fewer are chosen only if each other pump is out, tripped or resting.
- A pump that's out or tripped is never chosen, and only `clear` ends a trip.
- Of the pumps that can start, the lead is chosen first, then the lags by fewest hours and lowest number, and failed pumps last.
- When fewer are called for, failed pumps are let go first, and otherwise the last to start. Stops that go together are tried in the reverse of the order of starting.
- A report that isn't newer than the last one accepted changes nothing, and any other is accepted.

**Hours, roles and alarms**
- A new lead is an available pump with the fewest hours, and the lowest number of those. While the controller runs, the lead only passes at the end of a cycle, or if it stops being available.
- A pump's hours grow by just the time that it runs, and not at all if it's let go before a `START` is tried.
- Given the accepted replies, failures, trips and `still-running` begin and end as their table says.
- A station that's rebuilt from what it saves has the same hours, pumps out for service, failures, trips and sequence number. It has the same lead, unless that pump was left out or there was none.

**Commands and saving**
- The station runs on the set points and times that were read from the options.
- At every change and tick, each panel is tried with the command that was decided, unless a shutdown comes first. One panel's failure leaves out no other.
- `out` only answers `ok` if the operating system has just taken a command to that pump's panel.
- A change is saved before the panels are told, unless saving has failed or the controller is shutting down. A failed save is never counted as done.
- A run that has loaded its data ends with a shutdown, unless it's killed or panics. That sends only stops, and then asks for the rest to be saved.
- A start only uses saved rest if it finds `orderly-shutdown`, and first cancels that rest for later starts.

That the station's clock never goes back is checked at every event.

## What's only tested
`stet test --scripts` runs the real program on a simulated network, disk and clock, and then the built one on real sockets. These things are only tested:

- Reports, replies and operators' commands are read correctly and reach the station, which ticks every second. Each command goes to the right address.
- Pump counts and off-times hold at the panels through crashes, disk faults, lost commands and races.
- What's saved is really on the disk, and is what the next start reads, even after a power cut. `orderly-shutdown` is only written after a shutdown's save.
- Each signal shuts the controller down and carries the rest over, however it's timed.
- Pumping goes on, at most a second late, while the disk is slow, fails or hangs, and saving then resumes. The script for a disk that hangs needs `strace`, and is skipped without it.
- Only a pump's own panel is heard, its replies are matched to the right commands, and a confirm time counts from the first `START`. Neither a flood nor a slow disk fails a sound pump.
- Bounces are noticed, and a missing panel is tried again without delaying other pumps. A lookup reads /etc/hosts and /etc/resolv.conf, so it could still hold them up if the system's own disk hung.
- The console, the other alarms, the log and the options work as described.

Real panels aren't tested at all. Only their replies show that a command was obeyed, and those are taken on trust.

## Layout
| In src/ | What it does |
|-|-|
| `station`, built on `set_points`, `roster`, `motors` and `watch` | Makes every decision, and never waits. `restart_proofs` says what it keeps over a restart |
| `controller` | Is the task that owns the station. It applies events, saves them and sends the commands, and `alarm_log` logs its alarms |
| `sensors`, `console` | Bring it reports and operators' commands |
| `panels`, `replies`, `links` | Send the commands, decide which replies to accept, and hold what the panels' tasks share with the controller |
| `main`, `command_line`, `signals` | Start three threads, which run `pumping`, `storage` and `output` (the log) |

A module's own tests are beside it. The tests of the whole program are in src/scenes/, with a file for each subject and their shared helpers in src/scenes/helpers/. The scripts in test/ run the built program, and share test/harness.py. NOTES.md has the rules that must always hold, by the numbers that the code's comments use, and the finer rules.
