// How to play.
import widgets/dialog
import widgets/shortcuts
import ../state/keys

pub view HelpDialog(on.close) {
  <dialog.Dialog class="help" aria-labelledby="help-title" on.close={on.close()}>
    <h2 id="help-title" tabindex="-1" autofocus>"How to map a fog"</h2>
    <ol>
      <li>
        <b>"Drive. "</b>
        "Every corner looks the same, and the streets curve too much for north to mean anything. "
        "All you can do is count the exits clockwise from the road you came in by."
      </li>
      <li>
        <b>"Leave bottles. "</b>
        "A bottle stays where you put it until you collect it. Find it again, and you know that you've been here before."
      </li>
      <li>
        <b>"Fetch. "</b>
        "While a bottle is out in the fog, its button fetches it (Shift+G or Shift+B). The cart takes the shortest way that your map and notebook show, and every street counts. "
        "A finished map may fit your notebook from several starts. The cart goes by the first that still fits, so even a true map can send it a longer way. "
        "If your map turns out to be wrong, it retraces your trail instead."
      </li>
      <li>
        <b>"Merge. "</b>
        "Down an unmapped street, the pencil always draws a new corner. When two are really one, drag one onto the other and say which way round it goes. "
        "A bottle won't tell you that, but the other bottle, left next door, can."
      </li>
      <li>
        <b>"Draw. "</b>
        "Drag one loose end to another to join them, or onto blank paper for a new corner. Switch off Auto-pencil to draw it all yourself."
      </li>
      <li>
        <b>"Check. "</b>
        "Once there are no loose ends, Check my map says whether yours is the only town that fits the briefing, your notebook and your wrong maps. If so, it's proved. "
        "If not, it says why your map can't be right, or draws a rival and offers a test drive that tells the two apart. Checking is free, and a test drive counts like any other."
      </li>
      <li>
        <b>"Hand it in. "</b>
        "Any map with the right connections and the right clockwise order at each corner lifts the fog, however it's drawn. "
        "Scores go by wrong maps, then proved before not proved, and then streets driven."
      </li>
    </ol>
    <p class="muted">
      "Two streets may join the same two corners. Where the round warns of loops, a street may come back to the corner that it left. There are no bridges or dead ends."
    </p>
    <details>
      <summary>"Keyboard"</summary>
      <shortcuts.Sheet commands={keys.commands}/>
    </details>
    <footer><button class="primary" on.click={on.close()}>"Back to the cart"</button></footer>
  </dialog.Dialog>
}
