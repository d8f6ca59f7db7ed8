# Notes

## Open questions
- **Do the sensors share one run of sequence numbers?** SPEC.md speaks of several sensors but of one "last one accepted", so the controller keeps one number for the whole station. Sensors have to count together, as by sending the time in milliseconds. One whose own count is behind the others' is never heard.
- **Should pumps stop when the sensors fall silent?** Then no level calls for them, so they stop and the console shows an alarm. That keeps them from running dry, but the well can overflow unless the panels have a float switch of their own.
- **Can the panels confirm a stop?** SPEC.md gives them no replies, so a pump's off-time counts from when its stop was sent. Commands are repeated, but a panel that misses some rests for that much less.

## Rules that must always hold
1. No pump is told to start within its minimum off-time since its last stop, even at the high-alarm level, and even if the controller restarts in between.
2. A report whose sequence number is no greater than the last one accepted changes nothing.
3. A new lead is always an available pump with the fewest run hours, and a tie goes to the lowest pump number.
4. No more pumps are told to run than the current level calls for.
5. The well isn't left to fill while a pump that it calls for is available and rested.
6. A pump that's out for service is never told to run.
7. Hours and roles survive a restart of the controller.
