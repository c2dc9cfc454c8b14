button { border: 1px solid var(--paper-edge); background: var(--paper) }
