// Setting out on a new round, by choice or from a friend's link.
import browser
import router
import widgets/dialog
import widgets/toasts
import ../planning/district { District }
import ../rules/game { Seed, seed_count }
import ./play

pub action set_out(district: District) {
  skip if running

  await switch_to(district, Random.below(seed_count))
}

// If the round changes while the question is open, it's asked again.
fn switch_to(district: District, seed: Seed) {
  loop {
    seen = copy play.game
    if seen.is_under_way() {
      question = "Set out for {district.title}?"
      detail = "Your unfinished map of {seen.district.title} will be thrown away."
      if not await dialog.confirm(question, detail: detail, accept: "Set out") { return }
    }

    if play.begin(district, seed, seen) { return }
  }
}

task follow_link {
  await until play.is_loaded
  name = router.query("district") else return
  number = router.query("town")?.to_int() else -1

  // Without this, a reload would ask again.
  router.replace("?")
  (some(district), some(seed)) = (District.from_name(name), Seed.of(number)) else {
    toasts.show("That link doesn't lead to a town.", kind: :warning)
    return
  }

  is_current = (district, seed) == (play.district, play.game.seed) and not play.game.is_over()
  if not is_current { await switch_to(district, seed) }
}

pub action share() {
  skip if running

  page = "{window.location.origin}{window.location.pathname}"
  link = "{page}?district={play.district.name}&town={play.game.seed}"
  if await Clipboard.write(link) {
    toasts.show("Copied a link to this town. It opens in the fog.", kind: :success)
  } else {
    toasts.show("Here's the link to this town: {link}", duration: 0s)
  }
}
