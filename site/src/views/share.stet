import browser
import ../game
import ../names
import ../panels
import ../presses
import ../rules/dare { Dare }
import ../rules/link { code_of }
import ../rules/name

pub view Share(dare: Dare) {
  var typed = dare.monster_name()
  var notice = ""
  var page = "{window.origin}{window.location.pathname}"

  live named = dare.named(name.from_field(@typed))
  live link = "{@page}?dare={code_of(@named)}"

  fn enter_name(text: Str, entry: TextEvent) {
    (before, after) = name.fit(text, entry.selection?.1 else text.size)

    // An input method may need many letters to make one character, so it's left to finish.
    @typed = if entry.is_composing { text } else { before + after }
    if @typed != text { Window.place_caret("name", before) }
    names.rename_monster(@named)
  }

  task forget_copy {
    restart on @link

    copy_link.stop()
    @notice = ""
  }

  action copy_link() {
    skip if running

    @notice = if await Clipboard.write(@link) {
      "Copied."
    } else {
      "This browser wouldn't copy it. Select the link and copy it yourself."
    }
  }

  <presses.Dialog class="share" aria-label="Share your monster" on.close={panels.close(value)}>
    <h2>"Who else can make the "<bdi>{@named.monster_name()}</bdi>"?"</h2>
    <label>
      "Name"
      <input
        id="name"
        dir="auto"
        autocomplete="off"
        spellcheck="false"
        placeholder={dare.made_up_name()}
        value={@typed}
        on.input={enter_name(value, event)}
        on.compositionend={enter_name(value, event)}
      />
    </label>
    <p>
      "Whoever opens this link gets the same things to freeze, with your shadow as the outline."
    </p>
    <input aria-label="Link" readonly value={@link}/>
    <p class="notice" role="status">{@notice}</p>
    <footer>
      <button class="ghost" on.click={panels.close(presses.of_click(event))}>"Close"</button>
      <button class="ghost" on.click={game.start(:dare(@named), presses.of_click(event))}>
        "Try it myself"
      </button>
      <button class="primary" autofocus on.click={copy_link()}>"Copy link"</button>
    </footer>
  </presses.Dialog>
}
