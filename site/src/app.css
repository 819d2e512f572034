main { display: grid; grid-template: auto minmax(11rem, 1fr) auto / minmax(0, 1fr); min-height: 100dvh; background: var(--night); }
header { display: flex; align-items: center; gap: 0.25rem; padding: 0.55rem var(--edge); }
h1 { margin: 0 auto 0 0; color: var(--lamplight); font-size: clamp(1rem, 3.4vw, 1.55rem); font-style: italic; line-height: 1.1; }

.stage {
  position: relative;
  overflow: hidden;
  touch-action: manipulation;
  user-select: none;
  -webkit-tap-highlight-color: transparent;
}

footer {
  display: grid;
  grid-template: "words controls score" auto / 1fr auto 1fr;
  align-items: center;
  gap: 0.5rem 1rem;
  padding: 0.7rem var(--edge) 0.9rem;
}

@media (max-width: 62rem) {
  footer { grid-template: "words score" minmax(4.5rem, auto) "controls controls" auto / 1fr auto; }
}

@media (max-width: 32rem) {
  footer { grid-template: "words" "score" "controls" / 1fr; justify-items: center; }
}

/* The second column is for the row of things, which has no room in the footer. */
@media (min-width: 20rem) and (max-height: 30rem), (20rem <= width <= 32rem) and (max-height: 38rem) {
  main { position: relative; grid-template-columns: minmax(0, 1fr) clamp(8.75rem, 28vw, 12.5rem); }
  header, footer { grid-column: 1 / -1; }
}

@media (max-height: 30rem) and (min-width: 40rem), (max-height: 28rem) {
  header { padding-block: 0.15rem; }
  footer { grid-template: "words words" auto "controls score" auto / auto 1fr; row-gap: 0.2rem; padding-block: 0.3rem; }
}

/* The score doesn't fit beside the buttons here, so the picture gives way. */
@media (max-height: 28rem) and (width < 30rem) {
  main { grid-template-rows: auto minmax(8.25rem, 1fr) auto; }
  footer { grid-template: "words" "score" "controls" / 1fr; row-gap: 0.1rem; }
}

/* With large text a window this short has to scroll, and a scroll bar takes the score's room. */
@media (height < 20rem) and (width < 42rem) and (not (pointer: coarse)) {
  footer { grid-template: "words" "score" "controls" / 1fr; justify-items: center; padding-inline: 0.25rem; }
}

/* Large text makes a phone this narrow. The page scrolls, so the buttons come right after the picture,
   where a longer line can't move them. */
@media (width < 20rem) {
  main { grid-template-rows: auto minmax(55vw, 1fr) auto; }
  header { flex-wrap: wrap; justify-content: center; padding: 0.3rem 0.25rem; }
  h1 { width: 100%; text-align: center; }
  footer { grid-template: "controls" "score" "words" / minmax(0, 1fr); row-gap: 0.4rem; padding-block: 0.3rem 0.7rem; }
}
