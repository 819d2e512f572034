.tray { display: grid; gap: 0.2rem; }
.caption { height: 1rem; margin: 0; color: var(--moonlight); font-size: 0.8rem; line-height: 1rem; text-align: center; white-space: nowrap; overflow: hidden; text-overflow: ellipsis; }
.redoing { color: var(--lamplight); }

/* No thing is less than a fingertip across, so a narrow screen may need two rows. */
ol { margin: 0; padding: 0; line-height: 0; list-style: none; text-align: center; text-wrap: balance; }
li { display: inline-block; width: clamp(2.75rem, 5.4vw, 4.3rem); height: 3.6rem; margin: 0; vertical-align: top; }

/* The gap between two buttons is their clear borders, so a finger can't miss them both. */
button {
  display: flex;
  flex-direction: column;
  align-items: center;
  justify-content: center;
  gap: 0;
  width: 100%;
  height: 100%;
  padding: 0.1rem 0;
  border: 2px solid transparent;
  border-radius: var(--radius);
  background-clip: padding-box;
  opacity: 0.4;
  contain: layout; /* A tilted picture's empty corners mustn't widen the page. */
  touch-action: manipulation;
  user-select: none;
}

svg { flex: 0 1 2.2rem; width: 2.2rem; min-height: 0; overflow: visible; rotate: -40deg; }
.frozen button { background-color: var(--raised); box-shadow: inset 0 0 0 1px #8a7cba; opacity: 1; }
[aria-current="step"] button { background-color: var(--dusk); box-shadow: inset 0 0 0 3px var(--lamplight); opacity: 1; }

.gain { flex: none; padding-inline: 2px; color: #fff3dc; font-size: 0.75rem; font-weight: 700; line-height: 0.95; white-space: normal; }
.frozen .largest { background-color: var(--lamplight); box-shadow: none; }
.largest .gain { color: var(--night); }

@media (hover: hover) { .frozen button:not(.largest):hover { background-color: #54458c; } }
