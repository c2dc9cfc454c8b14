/* The sizes of the line and its words are in site/layout.css. */
.status-line {
  display: flex;
  align-items: center;
  border: 1px solid var(--paper-edge);
  border-radius: 14px;
  background: var(--paper);
}

p { flex: 1; max-height: 100%; margin: 0; overflow-y: auto; line-height: 1.3 }
.tally { color: var(--muted-foreground); font-weight: 600; text-align: center }
