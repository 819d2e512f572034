path { stroke-linejoin: round; stroke-linecap: round; }
.wires { fill: none; stroke: #c99a5b; stroke-width: 9; }
.thread { stroke: #fff3dc; stroke-width: 3.5; opacity: 0.65; }
.ink { fill: #241735; stroke: #241735; stroke-width: 9; }
.paint { stroke-width: 1.5; }

/* Seen from above, the wires would hide the creature, so the threads fade out before they reach it. */
@media (orientation: portrait) {
  .wires { display: none; }
  .thread { stroke: url(#thread-fade); stroke-width: 6; }
}
