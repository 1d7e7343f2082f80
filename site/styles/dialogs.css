.wide-dialog {
  width: min(880px, 100vw - 24px);
  max-width: none;
  --code-max-height: 52dvh;
  --code-min-height: 14rem;
}

.wide-dialog footer { display: flex; flex-wrap: wrap; gap: 8px; justify-content: end }
.wide-dialog footer .ghost { margin-right: auto }

.exported { height: 52dvh; overflow: auto; border-radius: var(--radius); background: var(--muted) }
.mistake { min-height: 3em; color: var(--destructive) }

.log-dialog { --code-max-height: 36dvh; --code-min-height: 10rem }
.tick-length { display: flex; gap: 8px; align-items: center }
.tick-length input { width: 6em }

.help .columns { --gap: 32px }
.help h2 { outline: none }
.help code { white-space: nowrap }
.help h3 { margin: 16px 0 4px; font-size: 1rem }
.help h3:first-child { margin-top: 0 }
.help :is(p, ul, ol) { margin: 4px 0 }
