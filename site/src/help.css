h2 { outline: none }

.example { display: grid; grid-template-columns: repeat(3, 1fr); gap: 0.5rem; margin-block: 1rem }
figure { margin: 0 }
figure svg { width: 100% }
figcaption { color: var(--muted-foreground); font-size: 0.85rem; text-align: center }

.controls { display: grid; grid-template-columns: auto 1fr; gap: 0.5rem 1rem }
.controls dt { color: var(--primary-text); font-family: var(--font-heading); font-weight: 700 }
.controls dd { margin: 0 }
