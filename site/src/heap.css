.heap { grid-area: heap }
h3 { margin: 0 0 4px; font-size: 0.85rem }
.bars { display: grid; grid-template-columns: repeat(auto-fit, minmax(97px, 1fr)); gap: 6px }

button {
  display: grid;
  grid-template-columns: 1fr;
  gap: 1px;
  font-size: 0.82rem;
  padding: 5px 7px;
  border: 1px solid var(--border);
  border-radius: var(--radius);
  background: var(--panel);
  text-align: start;
  white-space: nowrap;
  user-select: none;
}

.used { border: 1px dashed var(--input); background: none; color: var(--muted-foreground) }
.name { color: var(--ink); font-weight: 800; line-height: 12px }
button:hover { border-color: var(--held) }

button[aria-pressed="true"] {
  --paint: var(--held-paint);
  border: 1px solid var(--held);
  background: color-mix(in srgb, var(--held) 12%, var(--panel));
  box-shadow: 0 0 0 1px var(--held);
}

svg { width: 100%; height: 12px; overflow: visible; scale: 1 2 }
small { color: var(--muted-foreground); font-size: 0.7rem }

@media (max-width: 560px) {
  .bars { grid-template-columns: repeat(4, 1fr); gap: 4px }
  button { gap: 0; padding: 3px 5px; font-size: 0.75rem }
}
