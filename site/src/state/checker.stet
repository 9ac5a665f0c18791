// The answer to Check my map, for as long as it stands. It isn't saved.
import ../checking/check { Answer }
import ../rules/game { Address, Refusal }
import ../rules/round { Note }
import ../rules/streets { Streets }
import ./desk
import ./play

// What an answer is about, apart from the notebook. It leaves out where the corners are drawn.
data Question { address: Address, streets: Streets, corners: Size, refusals: List<Refusal> }

data Checked { question: Question, notes: List<Note>, answer: Answer }

var checked: Checked? = none

live question = Question {
  address: play.game.address(),
  streets: play.sketch.streets,
  corners: play.sketch.corners.size,
  refusals: play.game.refusals,
}

pub live answer: Answer? = match @checked {
  some(last) if last.question == @question and last.notes == play.notes => last.answer
  else => none
}

// Without this, Undo would bring back an answer that had been dropped.
task forget_dropped_answer {
  run while @checked is not none and @answer is none

  @checked = none
}

pub fn check_map() {
  given = play.check_map() else return
  desk.put_down()
  @checked = Checked { question: @question, notes: play.notes, answer: given }
  Window.focus("advice")
}
