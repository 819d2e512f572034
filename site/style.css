@import "stet/look";
@import "./layouts.css";

@palette { color: #f5b94f }

:root {
  --night: #17112b;
  --dusk: #2a2148;
  --raised: #3d3169;
  --lamplight: #ffd98a;
  --moonlight: #bdb2dc;
  --spill: #ff97a0;
  --edge: clamp(0.75rem, 2vw, 1.75rem);
  --font-heading: "Iowan Old Style", "Palatino Linotype", Georgia, serif;
  --radius: 0.75rem;
}

body { margin: 0; background: var(--night); }

dialog { background: var(--dusk); }
dialog h2 { color: var(--lamplight); font: italic 700 1.4rem / 1.2 var(--font-heading); }

/* A monster's name keeps every space that it was given, and may be one word that's wider than its box. */
bdi, dialog h2, .monster strong { white-space: pre-wrap; overflow-wrap: anywhere; }
