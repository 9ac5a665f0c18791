import random { Rng }
import ../planning/district { District }
import ../planning/plan { plan_town }
import ../rules/game { Seed }
import ../rules/samples {
  clover_4, evidence_in, pyramid, ring, souper_1, souper_1_moves, streets_of, twisted,
}
import ../rules/round { Move, Note, Sight, both_on_cart, streets_driven, take_notes }
import ../rules/shuffled { reflected, scrambled }
import ../rules/town { Town }

fn answer(district: District, seed: Seed, moves: Str, map: Str) -> Answer {
  check_map(evidence_in(district, seed, moves), streets_of(map))
}

fn has_rival(given: Answer, streets: Str) -> Bool {
  given is :in_doubt(Doubt { rival, .. })
    and Shape.of(rival.ways, rival.streets) == Shape.of(rival.ways, streets_of(streets))
}

test "with no moves, the pyramid's rival is the ring, in either town" {
  expect has_rival(answer(:buttercup, 2, "", pyramid), ring)
  expect answer(:buttercup, 2, "", pyramid) == answer(:buttercup, 3, "", pyramid)
}

test "the order in which the streets were drawn makes no difference" {
  backward = souper_1.words().list().reversed().join(" ")
  expect answer(:souper, 1, "G 1 B 2", backward) == answer(:souper, 1, "G 1 B 2", souper_1)
}

test "going round one block settles Buttercup Close" {
  expect has_rival(answer(:buttercup, 4, "G 1 1", pyramid), ring)
  expect answer(:buttercup, 4, "G 1 1 1", pyramid) == :proved
  expect answer(:buttercup, 4, "G 1 1 1", ring) == :cannot_be_right(:notebook)
  expect answer(:buttercup, 3, "G 1 1", ring) == :proved
}

test "a rival may have more loops than any real town of its district" {
  rival = "A1-C1 A2-D2 A3-B1 A4-B4 B2-B3 C2-D1 C3-C4 D3-D4"
  expect has_rival(answer(:clover, 4, "G 2 3 1 1 2 1 1 1 3", clover_4), rival)
}

test "a wrong map can be what proves the right one" {
  expect check_map(evidence_in(:buttercup, 5, "", wrong: [streets_of(pyramid)]), streets_of(ring))
    == :proved
  expect has_rival(
    check_map(evidence_in(:buttercup, 5, "", wrong: [streets_of(twisted)]), streets_of(ring)),
    pyramid,
  )
}

test "a refused mirror image proves the map, even in The Pea-Souper" {
  evidence = evidence_in(:souper, 1, "", wrong: [reflected(streets_of(souper_1), 3)])
  expect check_map(evidence, streets_of(souper_1)) == :proved
}

test "The Pea-Souper 1 is proved by its 54th street" {
  expect answer(:souper, 1, souper_1_moves[..souper_1_moves.size - 2], souper_1) is :in_doubt(_)
  expect answer(:souper, 1, souper_1_moves, souper_1) == :proved
}

test "the wrong maps narrow the number of corners" {
  [five, six, seven] = [5, 6, 7].filter_map(size => {
    List.filled_by(20, seed => seed).first_where(seed => plan_town(:curdle, seed).town.size == size)
  }) else panic("there's a town of each size")

  (real, guess, fewest, most) =
    each((six, five, 6, 7), (six, seven, 5, 6), (seven, six, 7, 7), (five, six, 5, 5))

  wrong = plan_town(:curdle, guess).town.streets
  briefing = narrowed(evidence_in(:curdle, Seed(real), "", wrong: [wrong]))
  expect (briefing.fewest, briefing.most) == (fewest, most)
}

// Checks a true map and takes its test drive until it's proved, and returns the streets driven.
fn streets_to_prove(district: District, town: Town, map: Streets) -> Int {
  var moves = List<Move>()
  loop {
    notes = take_notes(town, moves)
    given = check_map(Evidence { district, notes }, map)
    if given == :proved { return streets_driven(notes) }
    :in_doubt(doubt) = given else panic("a true map is proved or in doubt")

    // The real town is possible too, so a rival that's drawn as the map mustn't be proved.
    expect check_map(Evidence { district, notes }, doubt.rival.streets) is :in_doubt(_)
    for step in doubt.drive.steps() {
      moves.push(step.move)
      if take_notes(town, moves).last() != step { break }
    }
  }
}

test "test drives prove town 1 of each district within 150 streets, however it's drawn" (
  seed: Int,
) {
  set_time_limit(3m)
  var rng = random.new(seed)
  district = each(District.all)
  town = plan_town(district, 1).town
  map = if seed == 0 { copy town.streets } else { scrambled(town.streets, town.ways, edit rng) }
  expect streets_to_prove(district, town, map) <= 150
}

test "in any town, test drives prove the true map and no other" (district: District, seed: Seed) {
  set_time_limit(3m)
  town = plan_town(district, seed).town
  expect streets_to_prove(district, town, town.streets) <= 150
}

test "all the attempts together get under 60 million steps, however many there are" {
  moves = List.filled_by(40, at => "G 1 0 g " + "1 ".repeat(40 - at)).join("")
  legs = legs_of(evidence_in(:souper, 1, moves).notes)
  var attempt = Attempt { legs }, steps = List<Int>()
  loop {
    steps.push(attempt.steps)
    attempt = attempt.next() else break
  }

  expect steps.size == 41 and steps.sum() < 60_000_000
  expect steps[..4] == [20_000_000, 20_000_000, 10_000_000, 5_000_000]
}

fn wander(streets: Size, edit rng: Rng) -> Text {
  List.filled_by(streets, _ => "{1 + rng.below(2)} ").join("")
}

// What the player knows after these moves in The Pea-Souper, and what the last of them would have
// shown in a round of their own.
fn whole_and_end(seed: Seed, opening: Str, end: Str) -> (Evidence, Evidence) {
  whole = evidence_in(:souper, seed, opening + end)
  skipped = evidence_in(:souper, seed, opening).notes.size
  (whole, Evidence { ..whole, notes: whole.notes[skipped..] })
}

// Each stretch is long enough to tangle the search. They come in every order, and some tie.
fn careless_opening(edit rng: Rng) -> Text {
  stretches = List.filled_by(1 + rng.below(3), _ => wander(30 + 5 * rng.below(3), edit rng))
  wander(rng.below(60), edit rng) + stretches.map(streets => "G 1 0 g {streets}").join("")
}

test "no careless opening costs a proof that the moves after it would have earned" {
  set_time_limit(5m)
  seed = Seed(each(1..=8))
  var rng = random.new(seed)
  map = plan_town(:souper, seed).town.streets
  (whole, end) = whole_and_end(seed, careless_opening(edit rng), "G 1 B " + wander(400, edit rng))
  expect check_map(end, map) == :proved
  expect check_map(whole, map) == :proved
}

test "after a careless opening, neither of two possible towns is proved" {
  set_time_limit(5m)
  seed = Seed(each(1..=3))
  var rng = random.new(seed)
  map = plan_town(:souper, seed).town.streets
  (whole, end) = whole_and_end(seed, careless_opening(edit rng), "G 1 B " + wander(30, edit rng))
  :in_doubt(Doubt { rival, .. }) = check_map(end, map) else panic("30 streets prove nothing")
  expect whole.examine(rival.streets) succeeds
  expect check_map(whole, map) != :proved and check_map(whole, rival.streets) != :proved
}

test "a map that only the opening rules out isn't proved by the moves after it" {
  var rng = random.new(1)
  (whole, end) = whole_and_end(1, careless_opening(edit rng), "G 1 B " + wander(400, edit rng))

  // This map has no loop.
  round_a_loop = [
    Note { move: :set_down(:gold), sight: Sight { gold: :here } },
    Note { move: :drive(1), sight: Sight { gold: :here } },
    Note { move: :collect(:gold), sight: both_on_cart },
  ]

  expect check_map(end, streets_of(souper_1)) == :proved
  expect check_map(Evidence { ..whole, notes: round_a_loop + whole.notes }, streets_of(souper_1))
    == :cannot_be_right(:notebook)
}
