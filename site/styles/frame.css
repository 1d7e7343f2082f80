/* The page's frame, and its menus. */
.app {
  display: flex;
  flex-direction: column;
  height: 100dvh;
  max-width: none;
  margin: 0;
  padding: 0;
}

.toolbar {
  display: flex;
  gap: 4px;
  align-items: center;
  padding: 6px 12px;
  border-bottom: 1px solid var(--border);
}

.wordmark { display: flex; gap: 8px; align-items: center; margin-right: auto; font-weight: 650 }
.wordmark svg { width: 24px; height: 24px; color: var(--primary-text) }

.heading { display: flex; gap: 8px 20px; align-items: center; padding: 10px 12px 10px 16px }
.heading hgroup { flex: 1; min-width: 0; overflow-wrap: anywhere }
.additions { display: flex; gap: 6px }
.heading h1 { margin: 0; font-size: 1.45rem; letter-spacing: -0.015em }

/* A link can bring a title or a note of any length, which mustn't push the board off the screen. */
.heading :is(h1, p) {
  display: -webkit-box;
  overflow: hidden;
  -webkit-box-orient: vertical;
  -webkit-line-clamp: 3;
}

.heading p { margin: 2px 0 0; color: var(--muted-foreground) }

.workspace { flex: 1; min-height: 0 }
.upper { display: flex; flex-direction: column; height: 100% }

.about { --popover-width: 24rem }
.about label + label { margin-top: 10px }

.families { width: min(580px, 100vw - 32px); columns: 270px; column-gap: 12px }
.families > div { padding-bottom: 6px; break-inside: avoid }
.operations small { display: block; text-transform: capitalize }

:is(.operations small, .benches h2) {
  margin: 0;
  padding: 6px 8px 2px;
  font-size: 0.9rem;
  font-weight: 600;
  color: var(--muted-foreground);
}

:is(.operations, .benches) [role="menuitem"] { width: 100% }

:is(.operations, .benches) code {
  max-width: 30vw;
  margin-left: auto;
  padding: 0 0 0 16px;
  overflow: hidden;
  font: 11px var(--mono);
  text-overflow: ellipsis;
  white-space: nowrap;
  color: var(--muted-foreground);
  background: none;
}

/* Each of a person's own benches has its events beneath its title, and a button that deletes it. */
.benches [role="group"] { display: grid; grid-template-columns: minmax(0, 1fr) auto }
.benches h2 { grid-column: 1 / -1 }
.benches [role="group"] span { flex: 1; overflow: hidden; text-overflow: ellipsis }
.benches .delete { justify-content: center; min-width: 40px; color: var(--muted-foreground) }

.benches [role="group"] [role="menuitem"] {
  flex-wrap: wrap;
  align-content: center;
  row-gap: 0;
  height: auto;
  padding-block: 4px;
}

.benches small {
  flex-basis: 100%;
  contain: inline-size;
  overflow: hidden;
  font: 11px var(--mono);
  text-overflow: ellipsis;
  white-space: nowrap;
  color: var(--muted-foreground);
}
