// The test drive that's offered when a map is in doubt, and what came of it.
import ../checking/test_drive { RuledOut, TestDrive }
import ../rules/round { Bottle, Move, Sight }
import ../state/checker
import ../state/play
import ../street/corner { exit_name }

fn step_name(move: Move) -> Text {
  match move {
    :drive(turn) => exit_name(turn)
    :set_down(bottle) => "Set down {bottle.name}"
    :collect(bottle) => "Collect {bottle.name}"
  }
}

fn in_words(sight: Sight) -> Text {
  match Bottle.all.filter(bottle => sight.of(bottle) == :here) {
    [] => "no bottle"
    [bottle] => "the {bottle.name} top"
    else => "both bottles"
  }
}

pub view DriveOffer(drive: TestDrive, next: Size) {
  <div class="offer">
    <p><b>"In doubt."</b>" The rival is possible too. This test drive tells them apart:"</p>
    <ol aria-label="Test drive">
      for at, step in drive.steps() key at {
        <li class.done={at < next} aria-current={if at == next { "step" } else { "false" }}>
          {step_name(step.move)}
        </li>
      }
    </ol>
    <p class="expected">
      "At the last stop, your map expects {in_words(drive.map_expects)}, and the rival expects {in_words(drive.rival_expects)}."
    </p>
  </div>
  <button class="primary" on.click={checker.drive_it()}>"Drive it"</button>
}

pub view DriveEnd(ruled_out: RuledOut) {
  live found = "You found {in_words(play.sight)}"

  <p>
    match ruled_out {
      :rival => {
        <b>"The rival's picture is ruled out."</b>
        " {@found}, as your map expected. There may be other rivals."
      }
      :map => {
        <b>"Your map's picture is ruled out."</b>
        " {@found}, as the rival expected. Your map may still fit from another start."
      }
      :both => {
        <b>"Both pictures are ruled out."</b>
        " {@found}, which neither expected. Your map may still fit from another start."
      }
    }
  </p>
  <button class="primary" on.click={checker.check_map()}>"Check again"</button>
}
