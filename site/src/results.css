.results { grid-template-columns: minmax(0, 1fr) }

.verdict { outline: none }
h3 { margin: 0; color: var(--goal); font-size: 1.3rem; font-weight: 800 }
.failed h3 { color: var(--push) }
p { margin: 4px 0 0 }

.readings { font-size: 0.82rem }
.readings :global(th), .readings :global(td) { height: auto; padding: 3px 4px; white-space: nowrap }
small { color: var(--muted-foreground) }
.push { color: var(--push) }
.pull { color: var(--pull) }
.over { padding: 1px 5px; border-radius: 4px; background: var(--ink); color: var(--panel) }
