/* Its height is fixed so that the slab doesn't move under the pointer when the message changes. */
.status-line {
  display: flex;
  align-items: center;
  gap: 1rem;
  height: 3.75rem;
  padding-inline: 1rem;
  border: 1px solid var(--paper-edge);
  border-radius: 14px;
  background: var(--paper);
}

p { flex: 1; max-height: 100%; margin: 0; overflow-y: auto; font-size: 0.98rem; line-height: 1.3 }
.tally { color: var(--muted-foreground); font-weight: 600; text-align: center }

@media (max-width: 64rem), (max-height: 32rem) {
  .status-line { container-type: inline-size; gap: 0.5rem; height: 4.5rem; padding-inline: 0.75rem }
  p { font-size: clamp(0.75rem, 4.5cqi, 0.85rem) }
  .tally { width: 3.4rem; font-size: 0.8rem }
}

/* Beside the controls of a narrow window, a message takes more lines. */
@media (orientation: landscape) and (480px <= width < 568px) and (height >= 320px) {
  .status-line { height: 7rem }
}
