button { flex: none; }
button[aria-pressed="true"] { background: var(--dusk); }

@media (max-width: 32rem) { button { padding-inline: 0.5rem; } }
