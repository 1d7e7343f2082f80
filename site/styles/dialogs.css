.wide-dialog { width: min(880px, 100vw - 24px); max-width: none; --code-max-height: 52dvh; --code-min-height: 14rem }
.wide-dialog footer { display: flex; flex-wrap: wrap; gap: 8px; justify-content: end }
.wide-dialog footer .ghost { margin-right: auto }

.exported { height: 52dvh; overflow: auto; border-radius: var(--radius); background: var(--muted) }
.mistake { min-height: 3em; color: var(--destructive) }
