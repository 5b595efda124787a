// These try whole answers in small generated worlds: against a plain model of README.md's method,
// and against the rules in NOTES.md.
import time
import ./phone { Draft, monteverde }
import ./rulings { Decision, Ruling }
import ./weights { Minutes }

// ## Worlds

// Each is how far a checklist is from Monteverde in March.
table Offset    | microdegrees_north: Int | meters_up: Int | days_later: Int {
  same          | 0                       | 0              | 0
  next_trail    | 10_000                  | -40            | 5
  next_slope    | 30_000                  | 170            | -20
  higher        | 0                       | 260            | 0
  next_mountain | -100_000                | -100           | 40
  rainy_season  | 0                       | 0              | 150
  next_range    | 300_000                 | 350            | -80
  far_away      | 800_000                 | 0              | 0
  too_far       | 1_000_000               | 0              | 0
  too_low       | 0                       | -500           | 0
}

type FewSpecies = Int where 1 <= it <= 7

// The other two, 5 and 6, are sensitive.
const ordinary: List<FewSpecies> = [1, 2, 3, 4, 7]

type FewOutings = Int where 0 <= it <= 30

// One observer's checklists, which are all alike, for outings `first` to `last`. Several observers'
// outings often overlap, and those are shared.
data Series {
  first: FewOutings,
  last: FewOutings,
  offset: Offset,
  minutes: Minutes,
  is_complete: Bool,
  species: List<FewSpecies>,
}

fn Series.has_outing(self, outing: Int) -> Bool {
  min(@first, @last) <= outing <= max(@first, @last)
}

fn Offset.visit(self) -> Visit {
  Visit {
    latitude: monteverde.latitude + @microdegrees_north,
    longitude: monteverde.longitude,
    elevation: monteverde.elevation + @meters_up,
    date: monteverde.date.plus_days(@days_later) else panic("that's in 2019 or 2020"),
  }
}

fn drafts_of(world: [Series]) -> List<Draft> {
  var drafts = List<Draft>()
  for observer, series in world {
    for outing in 0..=30 {
      if not series.has_outing(outing) { continue }
      drafts.push(Draft {
        outing: u64(outing),
        observer: u32(observer),
        visit: series.offset.visit(),
        minutes: series.minutes,
        is_complete: series.is_complete,
        species: series.species.map(species => Species(species)),
      })
    }
  }

  drafts
}

fn state_of(world: [Series]) -> State { phone.state_with(drafts_of(world)) }

// Answers long after the date of every checklist here.
fn answer_later(state: State, question: Question) -> Answer {
  answer(
    state,
    phone.catalog(),
    time.Date { year: 2027, month: 1, day: 1 }.start_of_day(),
    question,
  )
}

// Returns the suggestions, and then the answer about each species from 1 to 7, and an unknown one.
fn all_answers(world: [Series]) -> List<Answer> {
  state = state_of(world)
  questions = [Question.suggest(monteverde, 30, [])]
    + [1, 2, 3, 4, 5, 6, 7, 61].map(species => Question.judge(monteverde, Species(species)))
  questions.map(question => answer_later(state, question))
}

// ## The model

const model_reaches: List<(Int, Int, Int)> = [
  (2_000, 150, 15),
  (5_000, 200, 30),
  (15_000, 300, 45),
  (40_000, 400, 90),
  (100_000, 500, 184),
]

fn is_ordinary(species: Int) -> Bool { ordinary.any(it => it == species) }

fn model_weight(series: Series, level: Int) -> Int {
  if not series.species.any(is_ordinary) { return 0 }
  (distance, height, days) = model_reaches[level]
  meters = series.offset.microdegrees_north * 111_195 / 1_000_000
  var weight = 200 * series.minutes / (series.minutes + 60)
  for (gap, limit) in [
    (meters, distance),
    (series.offset.meters_up, height),
    (series.offset.days_later, days),
  ] {
    weight *= (100 * max(limit - gap.abs(), 0)).ceil_div(limit)
  }

  if series.is_complete { weight } else { weight.ceil_div(4) }
}

// Returns the checklists of each outing that are within reach.
fn model_parties(world: [Series], level: Int) -> List<List<Series>> {
  within = world.filter(series => model_weight(series, level) > 0)
  List.filled_by(31, outing => within.filter(series => series.has_outing(outing)))
}

fn model_heaviest(party: [Series], level: Int) -> Int {
  party.map(series => model_weight(series, level)).max() else 0
}

fn model_basis(world: [Series], level: Int) -> Basis {
  complete_weights = model_parties(world, level)
    .map(party => model_heaviest(party.filter(series => series.is_complete), level))
  complete_outings = complete_weights.count(weight => weight > 0)
  is_enough = complete_outings >= 20 and complete_weights.sum() >= 200_000_000
  Basis { reach: Reach.all[level], is_enough, complete_outings }
}

fn model_chance(world: [Series], level: Int, species: FewSpecies) -> Int {
  var found = 0, missed = 0
  for party in model_parties(world, level) {
    if party.any(series => series.species.has(species)) {
      found += model_heaviest(party, level)
    } else {
      missed += model_heaviest(party.filter(series => series.is_complete), level)
    }
  }

  (10_000 * found).ceil_div(found + missed + 10_000_000)
}

fn model_level(world: [Series]) -> Int {
  [0, 1, 2, 3].find_where(level => model_basis(world, level).is_enough) else 4
}

fn model_verdict(chance: Int, basis: Basis) -> Verdict {
  if not basis.is_enough { return :cannot_tell }
  if chance >= 1_000 { return :expected }
  if chance >= 200 { return :uncommon }
  if chance > 0 { :rare } else { :unrecorded }
}

fn model_judgment(world: [Series], species: FewSpecies) -> Answer {
  if not is_ordinary(species) { return :withheld }
  level = model_level(world)
  basis = model_basis(world, level)
  chance = model_chance(world, level, species)
  outings_with_species =
    model_parties(world, level).count(party => party.any(series => series.species.has(species)))
  :judgment(basis, Judgment { verdict: model_verdict(chance, basis), chance, outings_with_species })
}

// Few generated worlds have enough evidence by themselves, so each is also tried with 20 more
// outings.
test "judgments agree with the model" (generated: List<Series>, regulars_at: Offset) {
  regulars = Series {
    first: 0,
    last: 19,
    offset: regulars_at,
    minutes: 600,
    is_complete: true,
    species: [1],
  }

  world = each(generated, generated + [regulars])
  expect all_answers(world)[1..]
    == List.filled_by(7, i => model_judgment(world, 1 + i)) + [Answer.unknown_species]
}

test "the model and the server agree on a world with each of the four verdicts" {
  usual = Series { first: 0, last: 29, offset: :same, minutes: 60, is_complete: true, species: [1] }
  world = [
    usual,
    Series { ..usual, last: 0, species: [2] },
    Series { ..usual, first: 30, last: 30, is_complete: false, species: [3] },
  ]
  answers = all_answers(world)
  for i, verdict in [Verdict.expected, :uncommon, :rare, :unrecorded] {
    expect answers[1 + i] == model_judgment(world, FewSpecies(1 + i))
    expect answers[1 + i] is :judgment(_, judgment) and judgment.verdict == verdict
  }
}

test "suggestions agree with the model" (
  world: List<Series>,
  seen: List<FewSpecies>,
  count: Count,
) {
  level = model_level(world)
  birds = ordinary
    .map(species => Suggestion { species, chance: model_chance(world, level, species) })
    .filter(bird => bird.chance > 0 and not seen.any(species => species == bird.species))
    .sorted_by(bird => -bird.chance)

  question = Question.suggest(monteverde, count, seen.map(species => Species(species)))
  expect answer_later(state_of(world), question)
    == :suggestions(model_basis(world, level), copy birds.first_items(count))
}

// ## The model of a review, which has no rulings but edits the checklists, and asks for judgments

// With so few choices, checklists and rulings often share an outing, a date or part of a place.
type EarlyOuting = Int where 0 <= it <= 1

data SmallDraft {
  outing: EarlyOuting,
  is_later: Bool,
  is_north: Bool,
  is_west: Bool,
  is_higher: Bool,
  is_complete: Bool,
  species: List<FewSpecies>,
}

fn SmallDraft.visit(self) -> Visit {
  Visit {
    latitude: monteverde.latitude + if @is_north { 100 } else { 0 },
    longitude: monteverde.longitude - if @is_west { 100 } else { 0 },
    elevation: monteverde.elevation + if @is_higher { 10 } else { 0 },
    date: time.Date {
      year: 2020,
      month: if @is_later { 4 } else { 3 },
      day: if @is_later { 1 } else { 15 },
    },
  }
}

// Of those on one record, the last is the one that stands.
data Decided { outing: EarlyOuting, species: FewSpecies, decision: Decision }

data Review { sent: List<SmallDraft>, decided: List<Decided>, regulars: FewOutings }
  where sent.size <= 8 and decided.size <= 12

// The regulars came in an earlier year. There are from 18 to 48, so there's usually enough
// evidence.
fn Review.drafts(self) -> List<Draft> {
  last_year = Visit { ..monteverde, date: time.Date { year: 2019, month: 3, day: 15 } }
  var drafts = phone.repeated(18 + @regulars, Draft {
    outing: 100,
    visit: last_year,
    minutes: 600,
    species: [1],
  })

  for observer, sent in @sent {
    drafts.push(Draft {
      outing: u64(sent.outing),
      observer: u32(observer),
      visit: sent.visit(),
      is_complete: sent.is_complete,
      species: sent.species.map(species => Species(species)),
    })
  }

  drafts
}

fn Review.state(self) -> State {
  var state = phone.state_with(@drafts())
  for revision, it in @decided {
    expect state.rule((u64(it.outing), it.species), Ruling {
      revision: u16(revision),
      decision: it.decision,
    })
  }

  state
}

fn Review.decision(self, outing: u64, species: Species) -> Decision {
  @decided.last_where(it => u64(it.outing) == outing and it.species == species)?.decision
    else :undecided
}

// The checklists that count, with just their birds that do.
fn Review.counted(self) -> List<Draft> {
  @drafts()
    .map(draft => Draft {
      ..draft,
      species: draft.species.filter(
        species => is_ordinary(species) and @decision(draft.outing, species) != :rejected
      ),
    })
    .filter(draft => not draft.species.is_empty())
}

fn Review.doubt_list(self, at: OutingVisit, birds: [Species]) -> DoubtList {
  earlier = phone.state_with(
    @counted()
      .filter(draft => draft.outing != at.outing and draft.visit.date.is_before(at.visit.date))
  )
  var found = List<Doubt>(), basis: Basis? = none
  for species in ordinary {
    :judgment(rests_on, judgment) =
      answer_later(earlier, :judge(at.visit, species)) else panic("it's an ordinary species")
    basis = rests_on
    if birds.has(species)
        and @decision(at.outing, species) != :accepted
        and judgment.verdict.deserves_second_look {
      found.push(Doubt { species, chance: judgment.chance })
    }
  }

  DoubtList {
    basis: basis else panic("five birds were judged"),
    birds: found.sorted_by(doubt => doubt.chance),
  }
}

test "with rulings, suggestions and judgments are as if the rejected birds had been left off" (
  review: Review,
  species: FewSpecies,
) {
  question = each(Question.suggest(monteverde, 30, []), Question.judge(monteverde, species))
  expect answer_later(review.state(), question)
    == answer_later(phone.state_with(review.counted()), question)
}

test "a check agrees with the model" (review: Review, list: SmallDraft) {
  at = OutingVisit { outing: u64(list.outing), visit: list.visit() }
  birds =
    each(list.species.map(species => Species(species)), List.filled_by(7, i => Species(1 + i)))
  expect answer_later(review.state(), :check_list(at, birds))
    == :doubts(review.doubt_list(at, birds))
}

fn model_order(outing: u64, visit: Visit) -> (Text, u64, Int, Int, Int) {
  ("{visit.date}", outing, visit.latitude, visit.longitude, visit.elevation)
}

// Each is noon UTC on a day in 2020, or the moment before, with the last date that has then ended.
table Noon      | month: Int | day: Int | early_by: Duration | last_ended: Str {
  before_first  | 3          | 16       | 1us                | "2020-03-14"
  after_first   | 3          | 16       | 0us                | "2020-03-15"
  before_second | 4          | 2        | 1us                | "2020-03-31"
  after_second  | 4          | 2        | 0us                | "2020-04-01"
}

fn Noon.moment(self) -> Moment {
  date = time.Date.of(2020, @month, @day) else panic("that's a date")
  date.start_of_day() + 12h - @early_by
}

test "from any start, a reviewer gets just the model's checklists, in its order" (
  review: Review,
  start: SmallDraft,
) {
  noon = each(Noon.all)
  state = review.state()
  var after = OutingVisit { outing: u64(start.outing), visit: start.visit() }
  left = review.counted()
    .filter(
      draft => model_order(draft.outing, draft.visit) > model_order(after.outing, after.visit)
    )
    .filter(draft => "{draft.visit.date}" <= noon.last_ended)
    .sorted_by(draft => model_order(draft.outing, draft.visit))

  for alike in left.chunks_by(draft => (draft.outing, draft.visit)) {
    at = OutingVisit { outing: alike[0].outing, visit: alike[0].visit }
    birds = alike.flat_map(draft => copy draft.species)
    total = ordinary.count(species => birds.has(species))
    expect answer(state, phone.catalog(), noon.moment(), :next_to_review(after))
      == :to_review(at, review.doubt_list(at, birds), total)
    after = at
  }

  expect answer(state, phone.catalog(), noon.moment(), :next_to_review(after)) == :no_more
}

// ## The rules

test "every answer is the same without the sensitive records, and the checklists of nothing else" (
  world: List<Series>,
) {
  scrubbed = world
    .map(series => Series { ..series, species: series.species.filter(is_ordinary) })
    .filter(series => not series.species.is_empty())
  expect all_answers(world) == all_answers(scrubbed)
}

test "every answer is the same if each checklist has a companion's copy" (world: List<Series>) {
  expect all_answers(world) == all_answers(world + world)
}

test "an incomplete checklist never lowers a chance" (world: List<Series>, extra: Series) {
  before = all_answers(world)
  after = all_answers(world + [Series { ..extra, is_complete: false }])
  for species in ordinary {
    :judgment(old_basis, old_judgment) = before[species] else panic("it's an ordinary species")
    :judgment(new_basis, new_judgment) = after[species] else panic("it's an ordinary species")
    expect new_basis == old_basis and new_judgment.chance >= old_judgment.chance
  }
}
