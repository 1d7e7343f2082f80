/* With no room beside the timeline for what each row holds, that moves to the inspector. */
@media (max-width: 900px) {
  .board { --tail: 0px }
  .tail { display: none }
  .panel .all-holdings { display: grid }
  .inspector { display: block; overflow: auto }
  .panel { overflow: visible }
  .panel + .panel { border-top: 1px solid var(--border); border-left: 0 }
}

/* On a phone the timeline scrolls sideways, under narrow labels. */
@media (max-width: 640px) {
  .wordmark, .sources, .names .badge { display: none }
  .toolbar { gap: 0; justify-content: space-between; padding-inline: 6px }
  .heading { flex-direction: column; align-items: stretch; gap: 6px }
  .heading h1 { font-size: 1.2rem }
  .heading p { font-size: 0.9rem }
  .additions { gap: 4px }
  .additions > button { flex: auto; gap: 4px; padding-inline: 6px }

  .board { --head: 118px }
  .ruler .head { padding: 0 4px }
  .transport { gap: 0 }
  .play { min-width: 40px; gap: 0; font-size: 0 }
  .play svg { width: 16px; height: 16px }
  .label, .setting { padding-inline: 8px }
  .label small, .names b { overflow: hidden; text-overflow: ellipsis; white-space: nowrap }
  .setting small { width: auto }
  .setting span { contain: inline-size }
  .legend { max-width: 100vw }
}
