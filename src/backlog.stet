// The queue in a *replay*, which sends a trace's packets through a bottleneck of some rate again.
//
// Every replay drains it in the same way. They differ in which packets take room, in what limits
// the wait, and in whether the clock stops for stalls, and each says so.

// How long a packet that was sent at `now` would wait, in microseconds.
pub data Backlog { now: Int = 0, wait: F64 = 0.0 }

pub fn Backlog.drain_to(edit self, time: Int) {
  (@now, @wait) = (time, max(@wait - F64(time - @now), 0.0))
}

// How long the bottleneck would have nothing to send, if no packet came before this time.
pub fn Backlog.idle_before(self, time: Int) -> F64 { max(F64(time - @now) - @wait, 0.0) }

// `service` is how long the packet takes to send.
pub fn Backlog.add(edit self, service: F64) { @wait += service }

// For a packet that can't have been at the bottleneck for longer than `limit`.
pub fn Backlog.add_within(edit self, service: F64, limit: F64) {
  @wait = min(@wait + service, limit)
}
