// What's kept of past rounds: the best scores, and which towns have been seen.
import ./saves

pub live scores = saves.scores
pub live is_practice = saves.seen_towns.is_practice(saves.game)

// If the fog has just lifted, the town is seen from now on, and may have earned a score.
pub fn record_ending() {
  round = copy saves.game
  if not round.is_over() { return }
  score = saves.change_seen_towns(towns => towns.add(round)) else return
  saves.change_scores(all => all.add(round.district, score))
}
