.bedroom { position: absolute; inset: 0; width: 100%; height: 100%; }

.arm { transform-origin: 590px 725px; transition: rotate 0.4s; }
.cheering .arm { rotate: -24deg; }

@media (prefers-reduced-motion: no-preference) {
  .cheering { animation: bounce 0.22s 8 alternate ease-out; }
}

@keyframes bounce { to { translate: 0 -36px; } }
