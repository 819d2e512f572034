// The creatures to choose from, each shown as the player's own best shadow of it, and the
// monsters that the player has invented.
import icons { Icon }
import widgets/dialog
import ../game
import ../names
import ../panels
import ../presses
import ../rules/creature { Creature }
import ../rules/dare { Dare }
import ../rules/link
import ../rules/pause { Press }
import ../rules/round { outline_poses, poses }
import ../saved
import ./paths
import ./scoreboard { Stars }

// This is all of the wall that a shadow can reach.
const tile_frame: Literal = "-200 -180 2850 1870"

// Each picture takes a while to work out, and there's no limit on how many are kept.
const monsters_at_a_time = 6

pub view Gallery() {
  <presses.Dialog class="gallery" aria-label="Creatures" on.close={panels.close(value)}>
    <header>
      <h2>"What's on the wall tonight?"</h2>
      <button
        class="ghost icon"
        aria-label="Close"
        on.click={panels.close(presses.of_click(event))}
      >
        <Icon name={icons.x}/>
      </button>
    </header>
    <div class="tiles">
      for choice in Creature.all { <Tile choice={choice}/> }
    </div>
    <button class="primary invent" on.click={game.invent(presses.of_click(event))}>
      <Icon name={icons.sparkles}/>"Invent your own monster"
    </button>
    if not saved.scrapbook.monsters.is_empty() { <Monsters/> }
  </presses.Dialog>
}

view Tile(choice: Creature) {
  live swings = choice.swings()
  live best = saved.best_at(choice)

  // A save from another version of the page may not fit this mobile.
  live fits = @best?.frozen.size == @swings.size

  <div class="creature">
    <button
      class="plain tile"
      autofocus={game.goal == :creature(choice)}
      on.click={game.start(:creature(choice), presses.of_click(event))}
    >
      <svg viewBox={tile_frame} aria-hidden="true">
        <path class="wanted" d={paths.of_shadows(outline_poses(@swings))}/>
        if @fits and @best is some(best) {
          <path class="best-shadow" d={paths.of_shadows(poses(@swings, best.frozen))}/>
        }
      </svg>
      <strong>{choice.title}</strong>
      <small>
        if @best is some(best) {
          <Stars points={best.points}/>"Best {best.points}"
        } else {
          "Not made yet"
        }
      </small>
    </button>
    if @fits and @best is some(best) {
      <button
        class="touch-up"
        aria-label="Touch up the {choice.name}"
        on.click={game.touch_up(choice, best, presses.of_click(event))}
      >
        <Icon name={icons.paintbrush}/>"Touch up"
      </button>
    }
  </div>
}

view Monsters() {
  live monsters = saved.scrapbook.monsters
  var shown = monsters_at_a_time

  // The button that asks for more may go, so the first of them takes the focus.
  var first_older: Dare? = none

  fn show_older() {
    @first_older = @monsters.get(@shown)
    @shown += monsters_at_a_time
  }

  <h3>"Your monsters"</h3>

  // This takes the focus from a monster that's removed.
  <div class="tiles" role="group" aria-label="Your monsters" tabindex="-1">
    for monster in @monsters[..min(@shown, @monsters.size)] key link.code_of(monster.named(none)) {
      <Monster monster={monster} autofocus={monster == @first_older}/>
    }
  </div>
  if @shown < @monsters.size {
    <button class="ghost" on.click={show_older()}>"Older monsters"</button>
  }
}

view Monster(monster: Dare, ...button) {
  <div class="monster">
    <button class="plain tile" on.click={panels.open_share(monster, presses.of_click(event))} ...>
      <svg viewBox={tile_frame} aria-hidden="true">
        <path class="invented" d={paths.of_shadows(outline_poses(monster.swings()))}/>
      </svg>
      <strong dir="auto">{monster.monster_name()}</strong>
    </button>
    <button
      class="ghost remove"
      aria-label="Remove the {monster.monster_name()}"
      on.click={ask_to_remove(monster, presses.of_click(event))}
    >
      <Icon name={icons.trash_2}/>"Remove"
    </button>
  </div>
}

action ask_to_remove(monster: Dare, press: Press) {
  skip if running

  presses.pause_for(:asked, press)
  loop {
    is_sure = await dialog.confirm(
      "Remove the {monster.monster_name()}?",
      detail: "It will leave Your monsters for good. A link to it will still open.",
      accept: "Remove it",
      decline: "Keep it",
      is_destructive: true,
    )
    answer = presses.take_press()
    presses.pause_for(:answered, answer)
    if not is_sure { return }

    // Stet drops the rest of a double click only if the browser counts it as one. So after a yes
    // that's this quick, the question stays.
    if presses.allow(:remove, answer) {
      names.remove_monster(monster)
      return
    }

    presses.pause_for(:asked, answer)
  }
}
