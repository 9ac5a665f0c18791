// The best round in each district.
import json { Json }
import ../planning/district { District }

// Care counts for more than speed, so scores are compared by wrong maps first. Less is better.
pub data Score { wrong_maps: Size, streets: Size }
pub Score is Json
pub Score is Ordered

pub fn Score.summary(self) -> Text {
  driven = @streets.with_noun("street", "streets")
  if @wrong_maps == 0 { return driven }
  "{driven}, {@wrong_maps.with_noun("wrong map", "wrong maps")}"
}

pub type Scores { pub readonly best: Map<District, Score> = Map() }
pub Scores is Json

pub fn Scores.new() -> Scores { Scores {} }

pub fn Scores.add(edit self, district: District, score: Score) {
  claim @best.get(district) is some(kept) and kept <= score

  // A best score is never lost to a worse one.
  claim every other, before in old @best { @best.get(other) is some(kept) and kept <= before }

  if @best.get(district) is some(before) and before <= score { return }
  @best[district] = score
}
