.words { grid-area: words; }
p { margin: 0; }
.speech { color: #fff3dc; font: italic clamp(1.05rem, 1.6vw, 1.4rem) / 1.2 var(--font-heading); }
.advice { margin-top: 0.3rem; color: var(--moonlight); font-size: 0.9rem; line-height: 1.3; }

/* The height is fixed, so that the picture doesn't jump when the words change. */
@media (max-width: 32rem) {
  .words { min-height: 4rem; text-align: center; }
}

@media (max-height: 30rem) and (min-width: 40rem), (max-height: 28rem) {
  .words { min-height: 0; }
  .advice { display: none; }
}

/* One more line would push the buttons out of a small window. */
@media (max-height: 38rem) and (width < 40rem) {
  .long { font-size: 0.8rem; }
}
