.wall { --shadow: #1d1430; stroke-linejoin: round; }

.tracing .edge { fill: none; }
.outline .area { fill: #7a3f1d; opacity: 0.13; }
.outline .edge { stroke: #6b3a22; stroke-width: 14; opacity: 0.6; }
.hint .area { fill: #7fe9dc; opacity: 0.28; }
.hint .edge { stroke: #129c94; stroke-width: 24; }

.wire-shadow { fill: none; stroke: var(--shadow); stroke-width: 16; opacity: 0.3; }
.thread-shadow { stroke: var(--shadow); stroke-width: 3; opacity: 0.16; }
.swinging-shadow { fill: var(--shadow); opacity: 0.72; }
.frozen-shadow { fill: #a3303f; }
.well-placed { fill: var(--shadow); }

/* At the end the marking fades away, and leaves just the creature. */
.unmarked .tracing { opacity: 0; transition: opacity 0.9s; }
.unmarked .frozen-shadow { fill: var(--shadow); transition: fill 0.9s; }
