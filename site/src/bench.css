.slots { display: grid; grid-template-columns: 1fr auto 1fr; align-items: center; gap: 4px }

.pair-buttons { display: grid }

.slot {
  display: grid;
  align-content: center;
  align-self: stretch;
  min-height: 74px;
  padding: 6px;
  border: 1.5px dashed var(--input);
  border-radius: var(--radius);
  text-align: center;
}

.slot.filled { border: 1.5px solid var(--held); background: color-mix(in srgb, var(--held) 10%, transparent) }
.slot span, small { color: var(--muted-foreground) }
small { font-size: 0.72rem }

.status-lines { display: grid; gap: 6px }
.prompt { margin: 0; font-size: 1rem; font-weight: 600 }
.outcome { margin: 0 }
.refusal { color: var(--push); font-weight: 600 }

.swings, .change-buttons { display: grid; grid-template-columns: 1fr 1fr; gap: 8px }
.swings div { display: grid; align-content: start; gap: 3px; text-align: center }
.swings button:enabled, .make:enabled { background: var(--held); color: var(--panel) }

.take-down { display: grid; gap: 6px; padding-top: 12px; border-top: 1px solid var(--border) }
.take-down p { margin: 0; color: var(--muted-foreground) }

.load-test { min-height: 46px; font-size: 1rem; font-weight: 700 }
.load-test:not(.primary) { border: 1px solid var(--border); background: var(--panel) }
