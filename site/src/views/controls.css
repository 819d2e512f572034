.controls { display: grid; gap: 0.5rem; justify-items: center; grid-area: controls; }

.buttons { display: grid; grid-template-columns: 1fr auto 1fr; gap: 0.5rem; }
.buttons button { min-height: 2.9rem; border-radius: 2rem; touch-action: manipulation; user-select: none; }
.buttons .primary { width: 12.5rem; font-size: 1.1rem; font-weight: 700; }

@media (max-width: 32rem), (max-height: 28rem) and (width < 40rem) {
  .buttons { gap: 0.2rem; }
  .buttons .ghost { flex-direction: column; gap: 0.1rem; padding: 0 0.4rem; font-size: 0.72rem; }
  .buttons .primary { width: min(12.5rem, 52vw); }
}

/* This leaves room for the score beside the buttons. */
@media (max-height: 28rem) and (30rem <= width < 40rem) {
  .buttons .primary { width: min(12.5rem, 100vw - 21.5rem); padding-inline: 0; font-size: min(1.1rem, 3.1vw); }
}

/* So does this, where a touch screen has made the other two wider. */
@media (max-height: 30rem) and (40rem <= width < 41.65rem) and (pointer: coarse) {
  .buttons .primary { width: calc(100vw - 29.6rem); padding-inline: 0; }
}

@media (width < 20rem) {
  .controls { width: 100%; }
  .buttons { grid-template-columns: 1fr 1fr; width: 100%; }
  .buttons button { min-height: 2.4rem; }
  .buttons .primary { grid-area: 1 / 1 / 2 / 3; width: auto; padding-inline: 0; }
}
