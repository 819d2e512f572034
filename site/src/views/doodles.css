.crayon { fill: none; stroke-width: 15; stroke-linecap: round; stroke-linejoin: round; }
.eye { transform-box: fill-box; transform-origin: center; }
.flame { transform-box: fill-box; transform-origin: 0 41%; }

@media (prefers-reduced-motion: no-preference) {
  .eye { animation: open 0.4s 0.6s backwards, blink 4s 1s infinite; }
  .crayon { stroke-dasharray: 1 2; animation: scribble 1s 0.8s backwards; }
  .flame { animation: ignite 0.4s 1s backwards, flicker 0.35s 1.4s infinite alternate; }
}

@keyframes open { from { scale: 1 0; } }
@keyframes blink { 94%, 100% { scale: 1; } 97% { scale: 1 0.05; } }
@keyframes scribble { from { stroke-dashoffset: 1.1; } }
@keyframes ignite { from { scale: 0; } }
@keyframes flicker { to { scale: 0.93 1.08; } }
