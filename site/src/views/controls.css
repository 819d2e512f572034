.controls { display: grid; gap: 0.5rem; justify-items: center; grid-area: controls; }

.buttons { display: grid; grid-template-columns: 1fr auto 1fr; gap: 0.5rem; }
.buttons button { min-height: 2.9rem; border-radius: 2rem; touch-action: manipulation; user-select: none; }
.buttons .primary { width: 12.5rem; font-size: 1.1rem; font-weight: 700; }
