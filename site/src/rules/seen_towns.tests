import ../planning/district { District }
import ./samples { played, true_map }

// There are few towns to choose from, so that they come round again.
data Played { is_churn: Bool, is_town_2: Bool, gives_up: Bool }

test "a round scores just when it's mapped and no earlier one ended in its town" (
  rounds: List<Played>,
) {
  set_time_limit(2m)
  var seen = SeenTowns()
  for at, round in rounds {
    district = if round.is_churn { District.churn } else { District.buttercup }
    seed = if round.is_town_2 { 2 } else { 3 }
    is_repeat =
      rounds[..at].any(it => (it.is_churn, it.is_town_2) == (round.is_churn, round.is_town_2))
    var game = played(district, seed, true_map(district, seed), "")
    expect seen.is_practice(game) == is_repeat
    if round.gives_up { game.give_up() } else { game.hand_in() }
    expect (seen.add(game) is none) == (is_repeat or round.gives_up)
    seen = json.decode<SeenTowns>(json.encode(seen))
    expect seen.is_practice(game) == is_repeat
  }
}
