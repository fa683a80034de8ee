.steps { display: grid; gap: 6px; margin: 0; padding-inline-start: 1.6em }
.steps li { margin: 0 }
.steps li::marker { color: var(--held); font-weight: 800 }

.help { display: grid; gap: 8px }
h2, h3, p { margin: 0; outline: none }
h3 { margin-top: 6px }
.push { color: var(--push) }
.pull { color: var(--pull) }
