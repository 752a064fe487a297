// When to try one day again, and when to give it up.
import backoff { Backoff }
import error

// This limits a Retry-After, since the other days and Ctrl-C have to wait for it too.
const max_time_without_progress = 2m

pub type Retries { waits: Backoff, give_up_at: MonotonicTime, writes: Size = 0 }

pub fn Retries.new() -> Retries {
  Retries {
    waits: Backoff.new(max_attempts: 6, first_delay: 500ms),
    give_up_at: Clock.monotonic() + max_time_without_progress,
  }
}

// A half-written day may be missing some heat, so it isn't given up while writes get through. But
// after two for each slot, something must be undoing them, and they're no longer progress.
pub fn Retries.note_write(edit self, slot_count: Size) {
  if @writes < 2 * slot_count { self = Retries { ..Retries.new(), writes: @writes + 1 } }
}

// Time that's spent on the calendar isn't held against the controller.
pub fn Retries.leave_out(edit self, spent: Duration) { @give_up_at += spent }

// Waits for the next attempt, or returns false if there shouldn't be one.
pub fn Retries.wait_after(edit self, failure: error.Error) -> Bool {
  may_pass(failure)
    and Clock.monotonic() + failure.wait() <= @give_up_at
    and @waits.wait(at_least: failure.wait())
}

// A wrong token or an unknown room won't mend itself.
fn may_pass(failure: error.Error) -> Bool { failure.code is not "401" | "403" | "404" }
