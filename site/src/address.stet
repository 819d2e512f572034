// The link that the page was opened by.
import router
import ./rules/link

// The dare that the link brought, for as long as it's the player's game.
pub var linked_dare = link.parse(router.query("dare") else "")

pub live has_bad_link = router.query("dare") is some(code) and link.parse(code) is none

// A reload shouldn't bring back a dare that the player has left.
pub fn leave_link() {
  @linked_dare = none
  if router.query("dare") is not none { router.replace("?") }
}
