// Which of the saved checklists a search may use.
import time

pub type Sources =
  | all
  | earlier(other_than: u64, before: time.Date)  // other outings' checklists, with an earlier date

pub fn Sources.has(self, outing: u64, date: time.Date) -> Bool {
  claim if self is :all { result }

  // An outing can't vouch for itself, and nor can those who went after its bird.
  claim if self is :earlier(own, day) { result == (outing != own and date < day) }

  match self {
    :all => true
    :earlier(other_than, before) => outing != other_than and date < before
  }
}
