// Limits how many requests are carried out at once. Questions and saves take turns separately, so
// that slow ones of one kind can't shut out the other.
import semaphore { Semaphore }
import tasks
import ./protocol { Refusal, Reply }

// Slow questions share one core and run one after another, so a question that has its turn may
// still wait for all of these.
pub const max_questions = 8

// A save is of a checklist or a ruling. These share the disk's syncs.
pub const max_saves = 32

// A phone has sent its request again by then, so a longer queue would only hold stale copies.
const max_wait = 2s

pub shared port Questions = Semaphore
pub shared port Saves = Semaphore

pub fn in_turn(turns: port Semaphore, work: fn() -> Reply fails Refusal) -> Reply fails Refusal {
  semaphore.with_permit(turns, max_wait, work) catch tasks.CancelReason(_) {
    fail Refusal.unavailable
  }
}
