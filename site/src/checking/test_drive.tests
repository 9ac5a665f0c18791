import random
import ../planning/district { District }
import ../planning/plan { plan_town }
import ../rules/game { Seed }
import ../rules/round { both_on_cart, take_notes }
import ../rules/samples { evidence_in, moves_of, pyramid, ring, streets_of }
import ../rules/shuffled { random_moves }
import ./legs { legs_of }
import ./search { Briefing, find_town }
import ./shape { Shape }

fn picture_of(streets: Str, moves: Str) -> Picture {
  evidence_in(:buttercup, 2, moves).examine(streets_of(streets)).picture catch _ {
    panic("the map is possible")
  }
}

fn drive_after(moves: Str) -> TestDrive {
  plan_test_drive(picture_of(pyramid, moves), picture_of(ring, moves)) else panic("they differ")
}

test "two streets join the same corners in the ring, and two drives show it" {
  drive = drive_after("")
  expect drive.steps().map(step => step.move) == moves_of("G 1 2")
  expect drive.map_expects == Sight { gold: :out_of_sight }
  expect drive.rival_expects == Sight { gold: :here }
}

test "a picture can't be told from itself" {
  expect plan_test_drive(picture_of(ring, "G 1"), picture_of(ring, "G 1")) is none
}

test "any two flat towns can be told apart, wherever the bottles have been left" (
  district: District,
  seed: Seed,
) {
  set_time_limit(2m)
  var rng = random.new(seed)
  town = plan_town(district, seed).town
  moves = random_moves(town.ways, rng.below(16), edit rng)
  notes = take_notes(town, moves)
  other = find_town(Briefing.of(district), legs_of(notes), shape => {
    shape != Shape.of(town.ways, town.streets) and rng.chance(0.3)
  }) else return

  map = Picture.fitting(town.ways, town.streets, notes) else panic("the town fits")
  rival = Picture.fitting(town.ways, other, notes) else panic("the other fits")
  drive = plan_test_drive(map, rival) else panic("they can be told apart")
  expect rival.after(drive.agreed + [Note { move: drive.last, sight: drive.rival_expects }])
    is not none

  // The map is the town itself, with its own start, so the real drive goes as it expects.
  real = take_notes(town, moves + drive.steps().map(step => step.move))
  expect real[notes.size..] == drive.steps() and drive.map_expects != drive.rival_expects
  expect drive.progress(real[notes.size..]) == :ended(:rival)
}

test "what's seen decides how a drive ends, and any other move drops it" {
  drive = drive_after("")
  [set_down, first, last] = drive.steps() else panic("it has three steps")
  found = Sight { gold: :here }
  expect drive.progress([]) == :next(0) and drive.progress([set_down, first]) == :next(2)
  expect drive.progress([set_down, first, last]) == :ended(:rival)
  expect drive.progress([set_down, first, Note { ..last, sight: found }]) == :ended(:map)
  expect drive.progress([set_down, first, Note { ..last, sight: both_on_cart }]) == :ended(:both)
  expect drive.progress([set_down, Note { ..first, sight: found }]) == :ended(:both)
  expect drive.progress([set_down, Note { ..first, sight: found }, last]) is none
  expect drive.progress([first]) is none and drive.progress([set_down, last]) is none
  expect drive.progress([set_down, first, last, last]) is none
}
