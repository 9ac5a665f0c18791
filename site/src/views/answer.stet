// The check's answer, which takes the place of the advice for as long as it stands.
import ../checking/check { Answer }
import ../checking/evidence { Flaw }
import ../rules/judge { Fault }
import ../state/checker
import ../state/play
import ./test_drive { DriveEnd, DriveOffer }

pub view AnswerNote(answer: Answer) {
  match answer {
    :cannot_be_right(flaw) => <p>
      <b class="wrong">"Can't be right."</b>" {explain(flaw, play.district.briefing())}"
    </p>
    :proved => <p>
      <b class="right">"Proved."</b>
      " Yours is the only town that agrees with all that you've been told. Hand it in!"
    </p>
    :in_doubt(doubt) => match checker.progress {
      some(:next(step)) => <DriveOffer drive={doubt.drive} next={step}/>
      some(:ended(ruled_out)) => <DriveEnd ruled_out={ruled_out}/>
      none => {}
    }
    :too_tangled => <p>
      <b>"Too tangled to tell."</b>
      " The search gave up, so your map counts as not proved. You can still hand it in."
    </p>
  }
}

fn explain(flaw: Flaw, briefing: Str) -> Text {
  match flaw {
    :too_few_corners => "Your map has too few corners. The briefing says {briefing}."
    :too_many_corners => "Your map has too many corners. The briefing says {briefing}."
    :loops => "Your map has a loop, and the briefing allows no loops here."
    :pieces => "Your map isn't in one piece."
    :not_flat => "Your map can't be laid flat: however it's drawn, one street crosses another."
    :notebook => "From no start would your map have given your notebook."
    :refusal(number, given) =>
      "A town like your map wouldn't have refused wrong map {number} {reason(given)}."
  }
}

table reason(fault: Fault) -> Str {
  :too_few_corners  => "for having too few corners"
  :too_many_corners => "for having too many corners"
  :mirrored         => "as a mirror image"
  :wrong_streets    => "for how its streets join up"
}
