// The shortest drive that tells two pictures apart.
import ../rules/round { Bottle, Move, Note, Sight, Stop }
import ./picture { Picture }
import ./replay { replayed }

// Both pictures expect the notes in `agreed`. They differ on what the last move shows.
pub data TestDrive { agreed: List<Note>, last: Move, map_expects: Sight, rival_expects: Sight }

// What the player's map expects of each move.
pub fn TestDrive.steps(self) -> List<Note> { @agreed + [Note { move: @last, sight: @map_expects }] }

// Whether the drive can be made in both pictures, which agree until its last move and then differ.
pub spec fn TestDrive.tells_apart(self, map: Picture, rival: Picture) -> Bool {
  map.expects(@agreed + [Note { move: @last, sight: @map_expects }])
    and rival.expects(@agreed + [Note { move: @last, sight: @rival_expects }])
    and @map_expects != @rival_expects
}

// There's always one for two flat towns of different shapes, if they have three corners or more. A
// bottle tells any corner from the rest, and a corner's neighbors then tell its roads apart.
pub fn plan_test_drive(map: Picture, rival: Picture) -> TestDrive? {
  claim if result is some(drive) { drive.tells_apart(map, rival) }

  // Only one bottle has to show the difference, so there's never a need to handle both.
  Bottle.all.filter_map(bottle => shortest(map, rival, bottle)).min_by(drive => drive.agreed.size)
}

// A drive on which the pictures have agreed so far, and how it leaves things in each.
data Trial { notes: List<Note>, on_map: Stop, on_rival: Stop }

spec fn Trial.is_right(self, map: Picture, rival: Picture) -> Bool {
  replayed(map.ways, map.streets, map.stop, @notes) == @on_map
    and replayed(rival.ways, rival.streets, rival.stop, @notes) == @on_rival
}

fn shortest(map: Picture, rival: Picture, bottle: Bottle) -> TestDrive? {
  claim if result is some(drive) { drive.tells_apart(map, rival) }

  drives = List.filled_by(map.ways, index => Move.drive((index + 1) % map.ways))
  moves = drives + [:set_down(bottle), :collect(bottle)]
  var trials: List<Trial> = [Trial { notes: [], on_map: map.stop, on_rival: rival.stop }]
  var reached = Set<(Stop, Stop)>(), tried = 0
  reached.add((map.stop, rival.stop))
  while tried < trials.size {
    invariant every known in trials { known.is_right(map, rival) }

    trial = copy trials[tried]
    tried += 1
    for move in moves {
      on_map = map.moved(trial.on_map, move) else continue
      on_rival = rival.moved(trial.on_rival, move) else continue
      (map_expects, rival_expects) = (on_map.sight(), on_rival.sight())
      if map_expects != rival_expects {
        return TestDrive { agreed: trial.notes, last: move, map_expects, rival_expects }
      }

      if reached.has((on_map, on_rival)) { continue }
      reached.add((on_map, on_rival))
      notes = trial.notes + [Note { move, sight: map_expects }]
      trials.push(Trial { notes, on_map, on_rival })
    }
  }

  none
}

// Which of the pictures a test drive has shown to be wrong.
pub type RuledOut = map | rival | both

// How far a test drive has got.
pub type Progress = next(step: Size) | ended(RuledOut)

// `made` is what has been added to the notebook since the drive was offered. Returns none if that
// has any other move, or one after the drive ended.
pub fn TestDrive.progress(self, made: [Note]) -> Progress? {
  spec by_map = @agreed + [Note { move: @last, sight: @map_expects }]
  spec by_rival = @agreed + [Note { move: @last, sight: @rival_expects }]

  // A picture is ruled out if and only if something was seen that it didn't expect.
  claim if result is some(progress) and @map_expects != @rival_expects {
    (progress is :ended(:map | :both)) == not made.is_prefix_of(by_map)
      and (progress is :ended(:rival | :both)) == not made.is_prefix_of(by_rival)
  }

  // The drive goes on for as long as both pictures hold, and only its own moves count.
  claim if made.is_prefix_of(@agreed) { result == :next(made.size) }
  claim if result is not none {
    made.size <= by_map.size and every at, note in made { note.move == by_map[at].move }
  }

  steps = @steps()
  latest = made.last() else return :next(0)
  at = made.size - 1
  if made.size > steps.size or made[..at] != steps[..at] or latest.move != steps[at].move {
    return none
  }

  if made.size < steps.size {
    return if latest == steps[at] { :next(made.size) } else { :ended(:both) }
  }

  if latest.sight == @map_expects { return :ended(:rival) }
  if latest.sight == @rival_expects { :ended(:map) } else { :ended(:both) }
}
