main { display: grid; grid-template: auto minmax(11rem, 1fr) auto / minmax(0, 1fr); min-height: 100dvh; background: var(--night); }
header { display: flex; align-items: center; gap: 0.25rem; padding: 0.55rem var(--edge); }
h1 { margin: 0 auto 0 0; color: var(--lamplight); font-size: clamp(1rem, 3.4vw, 1.55rem); font-style: italic; line-height: 1.1; }

.stage {
  position: relative;
  overflow: hidden;
  touch-action: manipulation;
  user-select: none;
  -webkit-tap-highlight-color: transparent;
}

footer {
  display: grid;
  grid-template: "words controls score" auto / 1fr auto 1fr;
  align-items: center;
  gap: 0.5rem 1rem;
  padding: 0.7rem var(--edge) 0.9rem;
}
