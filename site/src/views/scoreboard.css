.scoreboard { display: flex; align-items: center; justify-content: end; gap: clamp(0.6rem, 2vw, 1.5rem); grid-area: score; font-variant-numeric: tabular-nums; }

dl { display: grid; grid-template-columns: auto minmax(2.2rem, auto); gap: 0.1rem 0.3rem; margin: 0; }
dt, dd { margin: 0; color: var(--moonlight); font-size: 0.9rem; font-weight: 400; }
dd { text-align: end; }
.spill { color: var(--spill); }

.total { display: grid; justify-items: end; gap: 0.15rem; min-width: 5.5rem; }
.total p { margin: 0; color: var(--moonlight); white-space: nowrap; }
.score { color: var(--lamplight); font: 700 clamp(1.8rem, 4vw, 2.8rem) / 1 var(--font-heading); }

.stars { display: inline-flex; gap: 0.1em; color: #6c6094; line-height: 1; }
.won { color: var(--lamplight); }
.won :global(svg) { fill: currentColor; }
