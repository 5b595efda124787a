// Says how unusual a claimed sighting would be.
import ./evidence { Chance }

// `code` is what a reply has for it.
pub table Verdict | code: u8 | deserves_second_look: Bool {
  expected        | 0        | false
  uncommon        | 1        | false
  rare            | 2        | true
  unrecorded      | 3        | true
  cannot_tell     | 4        | false
}

pub spec fn Verdict.fits(self, chance: Int, has_enough_evidence: Bool) -> Bool {
  match self {
    :expected => has_enough_evidence and chance >= 1_000
    :uncommon => has_enough_evidence and 200 <= chance < 1_000
    :rare => has_enough_evidence and 0 < chance < 200
    :unrecorded => has_enough_evidence and chance == 0
    :cannot_tell => not has_enough_evidence
  }
}

pub fn judge(chance: Chance, has_enough_evidence: Bool) -> Verdict {
  claim result.fits(chance, has_enough_evidence)

  // A sighting is flagged just when there's enough evidence that its chance is under 2%.
  claim result.deserves_second_look == (has_enough_evidence and chance < 200)

  if not has_enough_evidence { return :cannot_tell }
  match chance {
    0 => :unrecorded
    1..=199 => :rare
    200..=999 => :uncommon
    else => :expected
  }
}

expect [0, 1, 199, 200, 999, 1_000].map(chance => judge(chance, true).name)
  == ["unrecorded", "rare", "rare", "uncommon", "uncommon", "expected"]

expect judge(each(0, 10_000), false) == :cannot_tell
