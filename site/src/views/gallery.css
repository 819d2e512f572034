.gallery { width: 50rem; max-width: calc(100vw - 1.5rem); }
header { display: flex; align-items: center; justify-content: space-between; }
h2 { margin: 0; }
.invent { width: 100%; min-height: 2.75rem; }

.tiles { display: grid; grid-template-columns: repeat(3, 1fr); gap: 1rem; }
.tile { display: grid; grid-template-columns: 1fr; justify-items: center; gap: 0.2rem; padding: 0; border-radius: var(--radius); }
.tile > svg { width: 100%; height: auto; margin-bottom: 0.2rem; border-radius: var(--radius); background: radial-gradient(#fff0c4, #eab578); }
.tile:hover > svg { background: #fff0c4; }
.creature { display: grid; align-content: start; gap: 0.4rem; }
.touch-up { justify-self: center; min-height: 2.75rem; background: var(--raised); }
.monster { display: grid; grid-template-rows: 1fr auto; gap: 0.2rem; }
.monster .tile { align-content: start; text-align: center; }
.remove { justify-self: center; color: var(--moonlight); }
.wanted { fill: #7a3f1d; opacity: 0.3; }
.best-shadow, .invented { fill: #1d1430; }
small { display: flex; align-items: center; gap: 0.4rem; color: var(--moonlight); }
