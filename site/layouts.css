/* Every layout, with the windows that get it. Each view's own sheet is for a large window, where the
   words, the controls and the score stand side by side under the picture. The layouts below change
   that, and a window gets all that match, with the later ones winning.

   Sizes are in rem, so they grow with the browser's text: 20rem is 320 pixels at 16, and 480 at 24.
   src/layouts.tests has both sides of each size, so change its lists with these. The viewpoint isn't
   a layout. It goes by whether the window is upright, in views/camera.stet and views/mobile.css.

   This sheet comes before the others, so each selector starts with main or body to outweigh theirs. */

/* Medium: the controls get a row of their own. */
@media (width <= 62rem) {
  main > footer { grid-template: "words score" minmax(4.5rem, auto) "controls controls" auto / 1fr auto; }
}

/* Narrow: one column, as on an upright phone. */
@media (width <= 32rem) {
  main > header button { padding-inline: 0.5rem; }
  main > footer { grid-template: "words" "score" "controls" / 1fr; justify-items: center; }
  main .tray ol { margin-inline: calc(-1 * var(--edge)); }
  main .tiles { grid-template-columns: 1fr 1fr; }

  /* The height is fixed, so that the picture doesn't jump when the words change. */
  main .words { min-height: 4rem; text-align: center; }
}

/* Small buttons: Unfreeze and Start over have their words under their icons. */
@media (width <= 32rem), (width < 40rem) and (height <= 28rem) {
  main .buttons { gap: 0.2rem; }
  main .buttons .ghost { flex-direction: column; gap: 0.1rem; padding: 0 0.4rem; font-size: 0.72rem; }
  main .buttons .primary { width: min(12.5rem, 52vw); }
}

/* Small type: one more line for a long name would push the buttons out of the window. */
@media (width < 40rem) and (height <= 38rem) {
  main .long { font-size: 0.8rem; }
}

/* Things at the side: they have no room in the footer, so they get a column beside the picture. */
@media (width >= 20rem) and (height <= 30rem), (20rem <= width <= 32rem) and (height <= 38rem) {
  body main { position: relative; grid-template-columns: minmax(0, 1fr) clamp(8.75rem, 28vw, 12.5rem); }
  main > header, main > footer { grid-column: 1 / -1; }
  main .tray { position: absolute; inset: 0 0.25rem; grid-area: 2 / 2 / 3 / 3; grid-template: auto minmax(0, 11.4rem) / minmax(0, 1fr); align-content: center; gap: 0.1rem; }
  main .caption { font-size: 0.72rem; }
  main .tray ol { display: grid; grid-template: repeat(3, minmax(2.75rem, 1fr)) / repeat(3, 1fr); margin: 0; }
  main .tray li { width: auto; height: auto; }
}

/* Short: the advice goes, and the score stands beside the buttons, as on a phone that's held sideways. */
@media (width >= 40rem) and (height <= 30rem), (height <= 28rem) {
  main > header { padding-block: 0.15rem; }
  main > footer { grid-template: "words words" auto "controls score" auto / auto 1fr; row-gap: 0.2rem; padding-block: 0.3rem; }
  main .words { min-height: 0; }
  main .advice { display: none; }
}

/* Short, on a touch screen: that makes the other two buttons wider, so the main one gives way.
   29.6rem = 14.75 for those two + 2 for three gaps + 11.5 for the score + 1.35 for the margins.
   With the main button's full 12.5 and just the left margin, of 0.85, the row takes 41.6rem. So it
   fits from 41.65rem on, which is just under the 667 pixels of a common phone. */
@media (40rem <= width < 41.65rem) and (height <= 30rem) and (pointer: coarse) {
  main .buttons .primary { width: calc(100vw - 29.6rem); padding-inline: 0; }
}

/* Short, with small buttons: the main one gives way here too.
   21.5rem = 7.65 for the other two + 1.4 for three gaps + 11.3 for the score + 1.15 for the margins. */
@media (30rem <= width < 40rem) and (height <= 28rem) {
  main .buttons .primary { width: min(12.5rem, 100vw - 21.5rem); padding-inline: 0; font-size: min(1.1rem, 3.1vw); }
}

/* Short and narrow: the score doesn't fit beside the buttons, so the picture gives way. */
@media (width < 30rem) and (height <= 28rem) {
  body main { grid-template-rows: auto minmax(8.25rem, 1fr) auto; }
  main > footer { grid-template: "words" "score" "controls" / 1fr; row-gap: 0.1rem; }
}

/* No caption: there's room only for the things, but a screen reader still gets it. */
@media (20rem <= width < 30rem) and (height <= 22rem) {
  main .tray { grid-template-rows: 0 minmax(0, 11.4rem); gap: 0; }
  main .caption { opacity: 0; }
}

/* Short share dialog: its heading and its buttons both fit on a phone that's held sideways. */
@media (height <= 24rem) {
  main .share h2 { margin: 0; }
  main .share :is(label, p, [readonly], footer) { margin-block: 0.35rem 0; }
}

/* Only large text brings a window of 320 by 320 or more to the last two. test/large_text.py tries them. */

/* Large text, short, with a mouse: the page has to scroll, and a scroll bar takes the score's room. */
@media (width < 42rem) and (height < 20rem) and (not (pointer: coarse)) {
  main > footer { grid-template: "words" "score" "controls" / 1fr; justify-items: center; padding-inline: 0.25rem; }
}

/* Large text, narrow: the page scrolls, so the buttons come right after the picture, where a longer
   line can't move them. The dialogs have less padding. */
@media (width < 20rem) {
  body main { grid-template-rows: auto minmax(55vw, 1fr) auto; }
  main > header { flex-wrap: wrap; justify-content: center; padding: 0.3rem 0.25rem; }
  main h1 { width: 100%; text-align: center; }
  main > footer { grid-template: "controls" "score" "words" / minmax(0, 1fr); row-gap: 0.4rem; padding-block: 0.3rem 0.7rem; }
  main .scoreboard { flex-wrap: wrap; justify-content: center; row-gap: 0; }

  main .controls { width: 100%; }
  main .buttons { grid-template-columns: 1fr 1fr; width: 100%; }
  main .buttons button { min-height: 2.4rem; }
  main .buttons .primary { grid-area: 1 / 1 / 2 / 3; width: auto; padding-inline: 0; }
  main .tray ol { margin-inline: 0; }
  main .tray li { width: 2.35rem; height: 3rem; }
  main .tray svg { flex-basis: 1.8rem; width: 1.8rem; }

  body dialog { width: calc(100vw - 0.75rem); max-width: none; padding: 0.6rem; }
  body dialog h2 { font-size: 1.2rem; }
  main .gallery { max-width: calc(100vw - 0.75rem); }
  main .gallery header { flex-wrap: nowrap; }
  main .gallery header button { margin-inline-end: 0; }
  main .tiles { grid-template-columns: repeat(auto-fill, minmax(7.25rem, 1fr)); gap: 1rem 0.5rem; }
  main .invent { white-space: normal; }

  /* The field shows the whole of an ordinary name. */
  main .share input { padding-inline: 0.3rem; font-size: min(1rem, 6.2vw); }
}
