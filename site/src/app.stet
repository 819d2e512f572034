import ./game
import ./views/wall { Wall }

view Page() {
  <main>
    <svg viewBox="0 0 2400 1500" role="img" aria-label="The bedroom wall"><Wall/></svg>
    <button on.click={game.freeze()}>"Freeze"</button>
  </main>
}
