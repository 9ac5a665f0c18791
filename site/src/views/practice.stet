// Says that a round is for practice, both while it's played and at its end.

pub view PracticeNote() {
  <p class="practice">
    <b>"Practice round"</b>
    " You've seen this town before, so it can't earn a best score."
  </p>
}
