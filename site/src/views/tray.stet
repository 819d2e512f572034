// The row of things. Each one that's been frozen can be chosen, to redo it.
import ../game
import ../rules/light { Point }
import ../rules/swing { Pose }
import ../rules/thing { Thing }
import ../rules/vector { Vector }
import ./mobile { Painted }

pub view Tray() {
  <div class="tray">
    <p class="caption" class.redoing={game.redone is not none} aria-live="polite">{caption()}</p>
    <ol aria-label="Things to hang">
      for i, hung in game.swings key i { <Choice place={i} thing={hung.thing}/> }
    </ol>
  </div>
}

fn caption() -> Text {
  if game.redone is some(place) { return "Redoing the {game.swings[place].thing.label}" }
  if game.frozen.is_empty() { "Things to hang" } else { "Pick a thing to redo it" }
}

view Choice(place: Int, thing: Thing) {
  live can_redo = place < game.frozen.size

  <li
    class.frozen={@can_redo and place != game.redone}
    aria-current={if place == game.swinging { "step" } else { "false" }}
  >
    <button
      class="plain"
      aria-label={if @can_redo { "Redo the {thing.label}" } else { thing.label }}
      disabled={not @can_redo}
      on.click={game.redo(place)}
    >
      <Portrait thing={thing}/>
    </button>
  </li>
}

view Portrait(thing: Thing) {
  live laid_flat = Pose { hook: Vector {}, knot: Vector {}, solids: thing.solids() }
  live side = thing.length + 50.0

  <svg viewBox="-12 {15.0 - @side / 2.0} {@side} {@side}" role="img" aria-label={thing.label}>
    <Painted pose={@laid_flat} eye={Point { x: 0, y: 0, z: 100_000 }}/>
  </svg>
}
