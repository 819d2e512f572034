.words { grid-area: words; }
p { margin: 0; }
.speech { color: #fff3dc; font: italic clamp(1.05rem, 1.6vw, 1.4rem) / 1.2 var(--font-heading); }
.advice { margin-top: 0.3rem; color: var(--moonlight); font-size: 0.9rem; line-height: 1.3; }
