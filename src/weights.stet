// How much a checklist counts toward an answer. Weights are whole numbers, so an answer doesn't
// depend on the order that they're added in.
import ./visit { Gaps }

pub type Minutes = Int where 1 <= it <= 24 * 60

// How far a search looks, from the narrowest to the widest. The height widens least, since a few
// hundred meters of climbing change the birds more than many kilometers along a slope do. No two
// dates are over 183 days apart, so the last row takes in the whole year.
pub table Reach | distance: Int | height: Int | days: Int {
  trail         | 2_000         | 150         | 15
  slope         | 5_000         | 200         | 30
  mountain      | 15_000        | 300         | 45
  range         | 40_000        | 400         | 90
  region        | 100_000       | 500         | 184
}

// The weight of a complete checklist that took an hour, at the very place, height and time of year.
pub const ideal_hour = 100 * 100 * 100 * 100

pub type Weight = Int where 0 <= it <= 2 * ideal_hour

pub spec fn is_within(gaps: Gaps, reach: Reach) -> Bool {
  gaps.distance < reach.distance and gaps.height < reach.height and gaps.days < reach.days
}

// A percentage, which falls steadily from 100 with no gap to 0 at the limit.
fn closeness(gap: Size, limit: Int) -> Int {
  claim 0 <= result <= 100
  claim (result > 0) == (gap < limit)

  if gap >= limit { 0 } else { 100 - 100 * gap / limit }
}

fn similarity(gaps: Gaps, reach: Reach) -> Int {
  claim 0 <= result <= 100 * 100 * 100
  claim (result > 0) == is_within(gaps, reach)

  closeness(gaps.distance, reach.distance) * closeness(gaps.height, reach.height)
    * closeness(gaps.days, reach.days)
}

// A percentage of an hour's worth. Each extra hour finds fewer birds, so it never reaches 200.
fn time_factor(minutes: Minutes) -> Int {
  claim 0 < result < 200

  200 * minutes / (minutes + 60)
}

pub fn weigh(gaps: Gaps, minutes: Minutes, is_complete: Bool, reach: Reach) -> Weight {
  // Every checklist within reach counts for something, and no other does.
  claim (result > 0) == is_within(gaps, reach)

  weight = similarity(gaps, reach) * time_factor(minutes)

  // An incomplete checklist tends to have just the highlights, which it would make look common.
  if is_complete { weight } else { weight.ceil_div(4) }
}

// A checklist never counts for less by being more similar, or by having taken longer.
pub proof fn closer_and_longer_count_more(
  near: Gaps,
  far: Gaps,
  long: Minutes,
  short: Minutes,
  is_complete: Bool,
  reach: Reach,
) {
  require near.distance <= far.distance, near.height <= far.height, near.days <= far.days
  require long >= short

  claim weigh(near, long, is_complete, reach) >= weigh(far, short, is_complete, reach)

  prove closeness(near.distance, reach.distance) >= closeness(far.distance, reach.distance)
  prove closeness(near.height, reach.height) >= closeness(far.height, reach.height)
  prove closeness(near.days, reach.days) >= closeness(far.days, reach.days)
  prove similarity(near, reach) >= similarity(far, reach)
  prove time_factor(long) >= time_factor(short)
}
