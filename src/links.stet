// What the controller and the tasks that watch its sockets know about the way to each panel.
must not panic

import ./roster { Pump, max_pumps }

// A panel is unreachable until this long after its last failure.
const recovery_time = 5s

pub locked port Links = LinkTable { note_failure, is_unreachable }

pub type LinkTable { failed_at: [MonotonicTime?; max_pumps] = [none; max_pumps] }

pub fn new() -> LinkTable { LinkTable {} }

pub fn LinkTable.note_failure(edit self, pump: Pump, now: MonotonicTime) { @failed_at[pump] = now }

pub fn LinkTable.is_unreachable(self, pump: Pump, now: MonotonicTime) -> Bool {
  @failed_at[pump] is some(time) and now - time < recovery_time
}
