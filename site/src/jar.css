.shelf { display: grid; grid-template-columns: repeat(auto-fill, minmax(6.5rem, 1fr)); gap: 0.5rem }
.shelf a { display: grid; padding: 0.5rem; border-radius: 14px; color: inherit; text-align: center; text-decoration: none; overflow-wrap: anywhere }
.shelf a:hover { background: var(--cloth) }
.shelf :global(.portrait) { width: 100%; height: 5rem }
