// The choice of where to deliver next.
import widgets/dialog
import ../planning/district { District }
import ../state/records
import ../state/rounds

pub view DistrictDialog(on.close) {
  <dialog.Dialog class="districts" aria-labelledby="districts-title" on.close={on.close()}>
    <h2 id="districts-title">"Where to this morning?"</h2>
    <p>"The streets are laid out afresh for every round."</p>
    <ul>
      for district in District.all {
        <li>
          <button
            class="plain"
            on.click={
              rounds.set_out(district)
              on.close()
            }
          >
            <Emblem ways={district.ways} is_mapped={records.scores.best.has(district)}/>
            <span><b>{district.title}</b><small>{district.briefing()}</small></span>
            if records.scores.best.get(district) is some(best) {
              <span class="best">"Best: {best.summary()}"</span>
            }
          </button>
        </li>
      }
    </ul>
    <footer><button on.click={on.close()}>"Stay here"</button></footer>
  </dialog.Dialog>
}

// One of a district's corners, which is in sunlight once the district has been mapped.
view Emblem(ways: Int, is_mapped: Bool) {
  <svg class.sunlit={is_mapped} viewBox="-20 -20 40 40" aria-hidden="true">
    for turn in 0..ways { <path d="M0 0V22" transform="rotate({turn * 360 / ways})"/> }
    <circle r="6"/>
  </svg>
}
