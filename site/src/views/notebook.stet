// The driver's notebook, with a line for each stop.
import ../rules/round { Bottle, Move, Note }
import ../rules/sketch { letter }
import ../rules/trail { is_on_sheet }
import ../state/play
import ./art { BottleIcon }

table Deed  | verb: Str {
  found     | "Found"
  left      | "Left"
  collected | "Took"
}

data Line { how: Text, deeds: List<(Deed, Bottle)> = [] }

fn lines_of(notes: [Note]) -> List<Line> {
  var lines: List<Line> = [Line { how: "Set out" }]
  for note in notes {
    last = lines.size - 1
    match note.move {
      :drive(turn) => lines.push(Line {
        how: if turn == 0 { "Back" } else { "Exit {turn}" },
        deeds: Bottle.all.filter(it => note.sight.of(it) == :here).map(it => (Deed.found, it)),
      })
      :set_down(bottle) => lines[last].deeds.push((:left, bottle))
      :collect(bottle) => lines[last].deeds.push((:collected, bottle))
    }
  }

  lines
}

pub view Notebook() {
  <section class="notebook" aria-label="Notebook">
    <header><span>"Stop"</span><span>"Notebook"</span><span>"On your map"</span></header>
    <div class="pages" tabindex="0">
      <ol>
        for stop, line in lines_of(play.notes) key stop { <Entry stop={stop} line={line}/> }
      </ol>
    </div>
  </section>
}

view Entry(stop: Size, line: Line) {
  <li class.clash={play.trail.clash?.stop == stop}>
    <span class="stop">"{stop}"</span>
    <span class="entry">
      <span class="how">{line.how}</span>
      for i, (deed, bottle) in line.deeds key i {
        <span class="deed {deed.name}">
          <BottleIcon bottle={bottle}/>"{deed.verb} {bottle.name}"
        </span>
      }
    </span>
    <span class="place">
      match play.trail.stops.get(stop) {
        some(exit) if is_on_sheet(exit.corner) => "{letter(exit.corner)}"
        else => "?"
      }
    </span>
  </li>
}
