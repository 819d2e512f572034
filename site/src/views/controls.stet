// The row of things, and the buttons that play them.
import icons { Icon }
import ../game
import ../panels
import ../presses
import ../rules/pause { Press }
import ./tray { Tray }

// The buttons that have pauses of their own do without Stet's guard against a double press. That
// goes by when the page hears of a press, so on a slow device it would drop one that should count.
pub view Controls() {
  <div class="controls">
    <Tray/>
    <div class="buttons">
      <UndoButton/>
      if game.is_over { <NextButton/> } else { <FreezeButton/> }
      <button
        class="ghost"
        disabled={game.frozen.is_empty()}
        data-allow-double-press=""
        on.click={game.start(game.goal, presses.of_click(event))}
      >
        <Icon name={icons.rotate_ccw}/><span>"Start over"</span>
      </button>
    </div>
  </div>
}

view UndoButton() {
  if game.redone is none {
    <button
      class="ghost"
      disabled={game.frozen.is_empty()}
      data-allow-double-press=""
      on.click={game.unfreeze(presses.of_click(event))}
    >
      <Icon name={icons.undo_2}/><span>"Unfreeze"</span>
    </button>
  } else {
    <button
      class="ghost"
      data-allow-double-press=""
      on.click={game.put_back(presses.of_click(event))}
    >
      <Icon name={icons.undo_2}/><span>"Put back"</span>
    </button>
  }
}

// A click comes only when the button is let go, which is too late. So the click is just for keys
// and screen readers, which send no pointer.
view FreezeButton() {
  <button
    id="main-button"
    class="primary"
    on.pointerdown={if event.button == 0 { game.freeze(presses.of_down(event)) }}
    on.click={if event.click_count == 0 { game.freeze(presses.of_click(event)) }}
    on.keydown.space.prevent={if not event.repeat { game.freeze(presses.take_press()) }}
  >
    <Icon name={icons.snowflake}/>"Freeze"
  </button>
}

// This takes the place of Freeze, so it ignores presses until the creature has been seen.
view NextButton() {
  var is_ready = false
  var takes_focus = false

  task get_ready {
    await sleep(1200ms)
    @is_ready = true

    // Someone who has gone to another button meanwhile keeps their place.
    @takes_focus = Window.find("button:focus", "id").is_empty()
  }

  live next = game.goal.next()

  fn go_on(press: Press) {
    if not presses.allow(:press_next, press) { return }
    if game.invented is some(dare) {
      panels.open_share(dare, press)
    } else if @next is some(next) {
      game.start(:creature(next), press)
    } else {
      panels.open_gallery(press)
    }
  }

  <button
    id="main-button"
    class="primary"
    disabled={not @is_ready}
    autofocus={@takes_focus}
    data-allow-double-press=""
    on.click={go_on(presses.of_click(event))}
  >
    if game.invented is not none {
      "Dare a friend"
    } else if @next is some(next) {
      "Next: {next.title}"
    } else {
      "More creatures"
    }
  </button>
}
