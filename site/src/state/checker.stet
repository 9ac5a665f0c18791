// The answer to Check my map, for as long as it stands. It isn't saved.
import ../checking/check { Answer }
import ../checking/picture { Picture }
import ../checking/test_drive { Progress }
import ../rules/game { Address, Refusal }
import ../rules/round { Move, Note }
import ../rules/streets { Streets }
import ./desk
import ./play

// What an answer is about, apart from the notebook. It leaves out where the corners are drawn.
data Question { address: Address, streets: Streets, corners: Size, refusals: List<Refusal> }

data Checked { question: Question, notes: List<Note>, answer: Answer }

var checked: Checked? = none

live question = Question {
  address: play.game.address(),
  streets: play.sketch.streets,
  corners: play.sketch.corners.size,
  refusals: play.game.refusals,
}

// What has been added to the notebook since the check, if nothing else has changed.
live notes_since: List<Note>? = match @checked {
  some(last) if last.question == @question => play.notes.strip_prefix(last.notes)
  else => none
}

pub live progress: Progress? = match (@checked?.answer, @notes_since) {
  (some(:in_doubt(doubt)), some(made)) => doubt.drive.progress(made)
  else => none
}

// It outlasts the moves of its own test drive, and no others.
pub live answer: Answer? = if @progress is not none or @notes_since?.size == 0 {
  @checked?.answer
} else {
  none
}

// The player's map and its rival, each with the cart and the bottles where it has them now.
pub live pictures: (Picture, Picture)? = match (@answer, @notes_since) {
  (some(:in_doubt(doubt)), some(made)) =>
    (try doubt.map.having_made(made), try doubt.rival.having_made(made))
  else => none
}

live steps_left: List<Note> = match (@answer, @progress) {
  (some(:in_doubt(doubt)), some(:next(step))) => doubt.drive.steps()[step..]
  else => []
}

pub live next_move: Move? = @steps_left.first()?.move

// Without this, Undo would bring back an answer that had been dropped.
task forget_dropped_answer {
  run while @checked is not none and @answer is none

  @checked = none
}

pub fn check_map() {
  given = play.check_map() else return
  desk.put_down()
  @checked = Checked { question: @question, notes: play.notes, answer: given }
  Window.focus("advice")
}

pub fn drive_it() { play.make_while_expected(copy @steps_left) }
