// The creatures to choose from, each shown as the player's own best shadow of it.
import icons { Icon }
import widgets/dialog
import ../game
import ../rules/creature { Creature }
import ../rules/round { outline_poses, poses }
import ../saved
import ./paths
import ./scoreboard { Stars }

pub view Gallery() {
  <dialog.Dialog class="gallery" aria-label="Creatures" on.close={game.close_panel()}>
    <header>
      <h2>"What's on the wall tonight?"</h2>
      <button class="ghost icon" aria-label="Close" on.click={game.close_panel()}>
        <Icon name={icons.x}/>
      </button>
    </header>
    <div class="tiles">
      for choice in Creature.all { <Tile choice={choice}/> }
    </div>
    <button class="primary invent" on.click={game.invent()}>
      <Icon name={icons.sparkles}/>"Invent your own monster"
    </button>
  </dialog.Dialog>
}

view Tile(choice: Creature) {
  live swings = choice.swings()
  live best = saved.best_at(choice)

  <button
    class="plain tile"
    autofocus={game.goal == :creature(choice)}
    on.click={game.start(:creature(choice))}
  >
    <svg viewBox="-50 -70 2500 1640" aria-hidden="true">
      <path class="wanted" d={paths.of_shadows(outline_poses(@swings))}/>
      // A save from another version of the page may not fit this mobile.
      if @best is some(best) and best.frozen.size == @swings.size {
        <path class="best-shadow" d={paths.of_shadows(poses(@swings, best.frozen))}/>
      }
    </svg>
    <strong>{choice.title}</strong>
    <small>
      if @best is some(best) {
        <Stars points={best.points}/>"Best {best.points}"
      } else {
        "Not made yet"
      }
    </small>
  </button>
}
