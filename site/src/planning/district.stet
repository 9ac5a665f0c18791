import json { Json }
import ../rules/streets { Ways }

// The kinds of round, from the gentlest to the hardest. `loops` is the most streets that may come
// back to their own corner.
pub table District | title: Str        | ways: Ways | fewest: Size | most: Size | loops: Size {
  buttercup        | "Buttercup Close" | 3          | 4            | 4          | 0
  churn            | "Churn Lane"      | 3          | 6            | 6          | 0
  clover           | "Clover Cross"    | 4          | 4            | 4          | 2
  dairy            | "Dairy Hill"      | 3          | 8            | 8          | 1
  curdle           | "Curdle Common"   | 4          | 5            | 7          | 2
  souper           | "The Pea-Souper"  | 3          | 10           | 14         | 2
}

pub District is Json

// All that the driver is told beforehand.
pub fn District.briefing(self) -> Text {
  count = if @fewest == @most { "{@most}" } else { "{@fewest} to {@most}" }
  kind = if @ways == 3 { "three-way corners" } else { "crossroads" }
  if @loops == 0 { "{count} {kind}" } else { "{count} {kind}, maybe with loops" }
}

pub fn District.next(self) -> District? { District.all.get(Int(self) + 1) }
