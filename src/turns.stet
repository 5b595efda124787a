// Limits how many requests are carried out at once. Questions and submissions take turns
// separately, so that slow ones of one kind can't shut out the other.
import semaphore { Semaphore }
import tasks
import ./protocol { Refusal, Reply }

const max_at_once = 32

// A phone has sent its request again by then, so a longer queue would only hold stale copies.
const max_wait = 2s

pub shared port Questions = Semaphore
pub shared port Submissions = Semaphore

pub fn new() -> Semaphore { Semaphore.new(max_at_once) }

pub fn in_turn(turns: port Semaphore, work: fn() -> Reply fails Refusal) -> Reply fails Refusal {
  semaphore.with_permit(turns, max_wait, work) catch tasks.CancelReason(_) {
    fail Refusal.unavailable
  }
}
