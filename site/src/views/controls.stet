// The row of things, and the buttons that play them.
import icons { Icon }
import ../game
import ./tray { Tray }

pub view Controls() {
  <div class="controls">
    <Tray/>
    <div class="buttons">
      <UndoButton/>
      if game.is_over { <NextButton/> } else { <FreezeButton/> }
      <button class="ghost" disabled={game.frozen.is_empty()} on.click={game.start_over()}>
        <Icon name={icons.rotate_ccw}/><span>"Start over"</span>
      </button>
    </div>
  </div>
}

view UndoButton() {
  // Nothing is unfrozen while this runs, so that a double click on Put back moves nothing.
  action settle() {
    restart if running

    await sleep(500ms)
  }

  if game.redone is none {
    <button
      class="ghost"
      disabled={game.frozen.is_empty()}
      on.click={if not settle.running { game.thaw() }}
    >
      <Icon name={icons.undo_2}/><span>"Unfreeze"</span>
    </button>
  } else {
    <button
      class="ghost"
      on.click={
        game.put_back()
        settle()
      }
    >
      <Icon name={icons.undo_2}/><span>"Put back"</span>
    </button>
  }
}

// A click comes only when the button is let go, which is too late. So the click is just for keys
// and screen readers, which send no pointer.
view FreezeButton() {
  <button
    id="main-button"
    class="primary"
    on.pointerdown={if event.button == 0 { game.freeze() }}
    on.click={if event.click_count == 0 { game.freeze() }}
    on.keydown.space.prevent={if not event.repeat { game.freeze() }}
  >
    <Icon name={icons.snowflake}/>"Freeze"
  </button>
}

// This takes the place of Freeze, so it ignores presses until the creature has been seen.
view NextButton() {
  var is_ready = false
  var takes_focus = false

  task get_ready {
    await sleep(1200ms)
    @is_ready = true

    // Someone who has gone to another button meanwhile keeps their place.
    @takes_focus = Window.find("button:focus", "id").is_empty()
  }

  live next = game.goal.next()

  fn go_on() {
    if game.invented is some(dare) {
      game.open_panel(:share(dare))
    } else if @next is some(next) {
      game.start(:creature(next))
    } else {
      game.open_panel(:gallery)
    }
  }

  <button
    id="main-button"
    class="primary"
    disabled={not @is_ready}
    autofocus={@takes_focus}
    on.click={go_on()}
  >
    if game.invented is not none {
      "Dare a friend"
    } else if @next is some(next) {
      "Next: {next.title}"
    } else {
      "More creatures"
    }
  </button>
}
