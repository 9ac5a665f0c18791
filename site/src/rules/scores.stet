// The best round in each district.
import json { Json }
import ../planning/district { District }

// Whether the check would have called a winning map proved.
pub table Standing | title: Str {
  proved           | "Proved"
  not_proved       | "Not proved"
}

pub Standing is Json

// A score that was saved before there was a check has no standing, and so isn't proved.
pub data Score { wrong_maps: Size, standing: Standing = :not_proved, streets: Size }
pub Score is Json

// Care counts for more than speed. Less is better.
fn Score.rank(self) -> (Size, Bool, Size) { (@wrong_maps, @standing != :proved, @streets) }

pub fn Score.summary(self) -> Text {
  driven = @streets.with_noun("street", "streets")
  if @wrong_maps == 0 { return "{driven} · {@standing.title}" }
  "{driven}, {@wrong_maps.with_noun("wrong map", "wrong maps")} · {@standing.title}"
}

pub type Scores { pub readonly best: Map<District, Score> = Map() }
pub Scores is Json

pub fn Scores.new() -> Scores { Scores {} }

spec fn beats(score: Score, other: Score) -> Bool {
  // A guess never takes the place of a proof, unless it took fewer wrong maps.
  claim if result and other.standing == :proved {
    score.standing == :proved or score.wrong_maps < other.wrong_maps
  }

  if score.wrong_maps != other.wrong_maps { return score.wrong_maps < other.wrong_maps }
  if score.standing != other.standing { return score.standing == :proved }
  score.streets < other.streets
}

pub fn Scores.add(edit self, district: District, score: Score) {
  // What's kept is this score or the old one, whichever is better, and no other district's changes.
  claim @best.get(district) == match old @best.get(district) {
    some(before) if not beats(score, before) => before
    else => score
  }

  claim every other: District {
    other == district or @best.get(other) == old @best.get(other)
  }

  if @best.get(district) is some(before) and before.rank() <= score.rank() { return }
  @best[district] = score
}
