.mark { position: static; text-align: center }

/* The list's own tick for the open job would be taken for the mark of a finished one. */
.offer[aria-selected="true"] { font-weight: 800; box-shadow: inset 0 0 0 1.5px var(--ink) }
.offer::after { display: none }
