button { flex: none; }
button[aria-pressed="true"] { background: var(--dusk); }
