import browser
import widgets/dialog
import ../game
import ../rules/invention { Dare }

pub view Share(dare: Dare) {
  var link = link_to(dare)
  var notice = ""

  action copy_link() {
    skip if running

    @notice = if await Clipboard.write(@link) {
      "Copied."
    } else {
      "This browser wouldn't copy it. Select the link and copy it yourself."
    }
  }

  <dialog.Dialog aria-label="Share your monster" on.close={game.close_panel()}>
    <h2>"Who else can make the {dare.monster_name()}?"</h2>
    <p>
      "Whoever opens this link gets the same things to freeze, with your shadow as the outline."
    </p>
    <input aria-label="Link" readonly value={@link}/>
    <p class="notice" role="status">{@notice}</p>
    <footer>
      <button class="ghost" on.click={game.close_panel()}>"Close"</button>
      <button class="ghost" on.click={game.start(:dare(dare))}>"Try it myself"</button>
      <button class="primary" autofocus on.click={copy_link()}>"Copy link"</button>
    </footer>
  </dialog.Dialog>
}

fn link_to(dare: Dare) -> Text {
  "{window.origin}{window.location.pathname}?dare={dare.code()}"
}
