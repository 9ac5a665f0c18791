// The best round in each district.
import json { Json }
import ../planning/district { District }

// Care counts for more than speed, so scores are compared by wrong maps first. Less is better.
pub data Score { wrong_maps: Size, streets: Size }
pub Score is Json
pub Score is Ordered

pub fn Score.summary(self) -> Text {
  driven = @streets.with_noun("street", "streets")
  if @wrong_maps == 0 { return driven }
  "{driven}, {@wrong_maps.with_noun("wrong map", "wrong maps")}"
}

pub type Scores { pub readonly best: Map<District, Score> = Map() }
pub Scores is Json

pub fn Scores.new() -> Scores { Scores {} }

spec fn beats(score: Score, other: Score) -> Bool {
  score.wrong_maps < other.wrong_maps
    or (score.wrong_maps == other.wrong_maps and score.streets < other.streets)
}

pub fn Scores.add(edit self, district: District, score: Score) {
  // What's kept is this score or the old one, whichever is better, and no other district's changes.
  claim @best.get(district) == match old @best.get(district) {
    some(before) if not beats(score, before) => before
    else => score
  }

  claim every other: District {
    other == district or @best.get(other) == old @best.get(other)
  }

  claim @best.get(district) is some(kept) and kept <= score

  // A best score is never lost to a worse one.
  claim every other, before in old @best { @best.get(other) is some(kept) and kept <= before }

  if @best.get(district) is some(before) and before <= score { return }
  @best[district] = score
}
