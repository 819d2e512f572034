// The row of things. Each one that's been frozen can be chosen, to redo it.
import ../game
import ../presses
import ../rules/gain { Gain }
import ../rules/light { Point }
import ../rules/swing { Pose }
import ../rules/thing { Thing }
import ../rules/vector { Vector }
import ./mobile { Painted }

pub view Tray() {
  <div class="tray">
    <p class="caption" class.redoing={game.redone is not none} aria-live="polite">{caption()}</p>
    <ol aria-label="Things to hang">
      for i, hung in game.swings key i { <Choice index={i} thing={hung.thing}/> }
    </ol>
  </div>
}

fn caption() -> Text {
  if game.redone is some(index) { return "Redoing: {game.swings[index].thing.label}" }
  if game.frozen.is_empty() { "Things to hang" } else { "Pick a thing to redo it" }
}

view Choice(index: Int, thing: Thing) {
  live can_redo = index < game.frozen.size
  live gain = if game.gains is some(gains) { gains[index] } else { none }

  <li
    class.frozen={@can_redo and index != game.redone}
    aria-current={if index == game.swinging { "step" } else { "false" }}
  >
    <button
      id="thing-{index}"
      class="plain"
      class.largest={@gain?.stands_out == true}
      aria-label={if @can_redo { offer(thing, @gain) } else { thing.label }}
      disabled={not @can_redo}
      data-allow-double-press=""
      on.click={game.redo(index, presses.of_click(event))}
    >
      <Portrait thing={thing}/>
      if @gain is some(gain) { <span class="gain">{describe(gain)}</span> }
    </button>
  </li>
}

fn describe(gain: Gain) -> Text {
  "+{gain.points} {if gain.is_late { "late" } else { "early" }}"
}

// What a screen reader says for a thing that can be redone.
fn offer(thing: Thing, shown: Gain?) -> Text {
  gain = shown else return "Redo the {thing.label}"
  "Redo the {thing.label}, {describe(gain)}{if gain.stands_out { ", the largest gain" } else { "" }}"
}

view Portrait(thing: Thing) {
  live laid_flat = Pose { hook: Vector {}, knot: Vector {}, solids: thing.solids() }
  live side = thing.length + 50.0

  <svg viewBox="-12 {15.0 - @side / 2.0} {@side} {@side}" role="img" aria-label={thing.label}>
    <Painted pose={@laid_flat} eye={Point { x: 0, y: 0, z: 100_000 }}/>
  </svg>
}
