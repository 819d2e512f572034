import ./game
import ./views/bedroom { Bedroom }

view Page() {
  <main class="dark">
    <header><h1>"A Monster Made of Spoons"</h1></header>
    <div class="stage" on.pointerdown={if event.button == 0 { game.freeze() }}>
      <Bedroom/>
    </div>
    <button on.click={game.freeze()}>"Freeze"</button>
  </main>
}
