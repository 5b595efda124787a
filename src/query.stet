// What a search is asked to find.
import time
import ./species { Catalog }
import ./visit { OutingVisit, Visit }

// This stays the same as a search widens from one reach to the next.
pub data Query { here: Visit, sources: Sources, catalog: read Catalog }

// Which of the saved checklists a search may use.
pub type Sources =
  | all
  | earlier(other_than: u64, before: time.Date)  // other outings' checklists, with an earlier date

pub fn Sources.has(self, outing: u64, date: time.Date) -> Bool {
  claim if self is :all { result }

  // An outing can't vouch for itself, and nor can those who went after its bird.
  claim if self is :earlier(own, day) { result == (outing != own and date < day) }

  match self {
    :all => true
    :earlier(other_than, before) => outing != other_than and date < before
  }
}

// ## The terms of the claims. The code builds its own queries, so that a slip can't change both.

// What a suggestion or a judgment rests on.
pub spec fn Query.all(here: Visit, catalog: Catalog) -> Query {
  Query { here, sources: :all, catalog }
}

// What a doubt list rests on.
pub spec fn Query.earlier(at: OutingVisit, catalog: Catalog) -> Query {
  Query { here: at.visit, sources: :earlier(other_than: at.outing, before: at.visit.date), catalog }
}
