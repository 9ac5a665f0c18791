// The towns whose fog has lifted in this browser. One that has been seen could be copied, so it's
// only played again for practice.
import json { Json }
import ./game { Address, Game }
import ./scores { Score }

// A round that's over has seen its own town, so it takes `again` to show that it was for practice.
type Times = once | again
Times is Json

pub type SeenTowns { times: Map<Address, Times> = Map() }
  // A town that has been seen stays seen.
  claim every method {
    every town, _ in old @times { @times.has(town) }
  }

pub SeenTowns is Json

pub fn SeenTowns.new() -> SeenTowns {
  claim result.times.is_empty()

  SeenTowns {}
}

pub fn SeenTowns.has(self, town: Address) -> Bool { @times.has(town) }

// Whether the town had been seen before this round, which is the one that's being played or was
// the last to be added.
pub fn SeenTowns.is_practice(self, game: Game) -> Bool {
  claim if not game.is_over() { result == @has(game.address()) }

  if game.is_over() { @times.get(game.address()) == :again } else { @has(game.address()) }
}

// Call this once, as a round's fog lifts. Returns the score that counts toward a best.
pub fn SeenTowns.add(edit self, ended: Game) -> Score? {
  proved require ended.is_over()

  spec was_seen = (old self).has(ended.address())
  claim result == if was_seen { none } else { ended.score() }
  claim @is_practice(ended) == was_seen

  // Nothing but a true map of a town that's new earns a score, and that town is new no longer.
  claim result is none or (ended.outcome == :mapped and not was_seen)
  claim every town: Address {
    @has(town) == ((old self).has(town) or town == ended.address())
  }

  is_first = not @has(ended.address())
  @times[ended.address()] = if is_first { :once } else { :again }
  if is_first { ended.score() } else { none }
}
