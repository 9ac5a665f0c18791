import random
import ../planning/plan { plan_town }
import ../rules/game { Seed }
import ../rules/round { Move, take_notes }
import ../rules/samples { evidence_in, pyramid, ring, streets_of, twisted, two_corners }
import ../rules/shuffled { random_streets, reflected, scrambled }

fn flaw_of(evidence: Evidence, streets: Streets) -> Flaw? {
  _ = evidence.examine(streets) catch flaw { return flaw }
  none
}

test "the first condition that fails is the one that's named" {
  (text, flaw) = each(
    (two_corners, Flaw.too_few_corners),
    ("A1-A2 A3-B1 B2-B3", Flaw.too_few_corners),
    ("{ring} E1-E2 E3-F1 F2-F3", Flaw.too_many_corners),
    ("A1-B1 A2-C1 A3-D1 B2-B3 C2-C3 D2-D3", Flaw.loops),
    ("A1-A2 A3-B1 B2-B3 C1-D1 C2-D2 C3-D3", Flaw.loops),
    ("A1-B1 A2-B3 A3-B2 C1-D1 C2-D2 C3-D3", Flaw.pieces),
    (twisted, Flaw.not_flat),
    (ring, Flaw.notebook),
  )

  evidence = evidence_in(:buttercup, 4, "G 1 1 1", wrong: [streets_of(twisted), streets_of(ring)])
  expect flaw_of(evidence, streets_of(text)) == flaw
    and flaw_of(evidence, streets_of(pyramid)) is none
}

test "a district that may have loops may have any number" {
  four_loops = "A1-B1 A2-D2 A3-A4 B2-C1 B3-B4 C2-D1 C3-C4 D3-D4"
  expect flaw_of(evidence_in(:clover, 4, ""), streets_of(four_loops)) is none
}

test "a map may fit from another start than A's first road" {
  picture = evidence_in(:buttercup, 3, "G 1 1").examine(streets_of(ring)).picture
  expect (picture.start.corner, picture.start.slot) == (0, 1)
  expect picture.stop.arrival.corner == 0 and picture.stop.bottles.gold == :at(0)
}

test "a map that has been refused can't be right" {
  evidence = evidence_in(:buttercup, 5, "", wrong: [streets_of(twisted), streets_of(pyramid)])
  expect flaw_of(evidence, streets_of(pyramid)) == :refusal(2, :wrong_streets)
}

test "a map can't be right if it would have given another reason" {
  town = plan_town(:souper, 1).town
  towns = List.filled_by(20, seed => plan_town(:souper, seed + 2).town)
  [small, middling, large] = [10, 12, 14].filter_map(size => {
    towns.first_where(other => other.size == size)?.streets
  }) else panic("there's a town of each size")

  after_small = evidence_in(:souper, 1, "", wrong: [middling])
  expect flaw_of(after_small, small) == :refusal(1, :too_few_corners)
  expect flaw_of(after_small, large) is none
  after_large = evidence_in(:souper, 1, "", wrong: [large])
  expect flaw_of(after_large, small) == :refusal(1, :wrong_streets)
  expect flaw_of(after_large, reflected(large, 3)) == :refusal(1, :wrong_streets)
  after_mirror = evidence_in(:souper, 1, "", wrong: [reflected(town.streets, 3)])
  expect flaw_of(after_mirror, large) == :refusal(1, :mirrored)
  expect flaw_of(after_mirror, town.streets) is none
}

test "a true map has no flaw, whatever has been driven and handed in" (
  district: District,
  seed: Seed,
  moves: List<Move>,
) {
  set_time_limit(2m)
  var rng = random.new(seed)
  town = plan_town(district, seed).town
  guesses = [-2, 0, 2].map(more => random_streets(town.ways, town.size + more, edit rng))
  wrong = (guesses + [reflected(town.streets, town.ways)]).filter(streets => {
    Shape.of(town.ways, streets) != Shape.of(town.ways, town.streets)
  })

  refusals = evidence_in(district, seed, "", wrong: wrong).refusals
  evidence = Evidence { district, notes: take_notes(town, moves), refusals }
  expect flaw_of(evidence, scrambled(town.streets, town.ways, edit rng)) is none
}
