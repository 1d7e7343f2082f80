.inspector {
  display: grid;
  grid-template: 100% / minmax(0, 1.45fr) minmax(0, 1fr) minmax(0, 1fr);
  height: 100%;
  background: var(--card);
}

.panel { display: flex; flex-direction: column; gap: 8px; padding: 14px 20px; overflow: auto }
.panel + .panel { border-left: 1px solid var(--border) }
.panel p, .panel ol, .panel ul { margin: 0; padding: 0 }
.panel h2 { margin: 0; font-size: 0.93rem; line-height: 22px; font-weight: 600; color: var(--muted-foreground) }
.panel b { font: 600 0.93em var(--mono) }

.chip {
  display: inline-block;
  box-sizing: border-box;
  width: auto;
  min-width: 20px;
  min-height: 0;
  padding: 0 5px;
  border: 1.5px solid var(--strong);
  border-radius: 10px;
  font: 600 11px / 17px var(--mono);
  text-align: center;
  overflow-wrap: anywhere;
  color: var(--ink);
  background: var(--soft);
}

/* An event's fate */
.tone-passed { --tone: var(--success) }
.tone-dropped { --tone: var(--destructive) }
.tone-waiting { --tone: var(--warning) }

.headline { font-size: 1.2rem; line-height: 1.3; font-weight: 650; color: var(--tone) }
.origins span { margin-right: 4px; white-space: nowrap }

.journey { display: grid; gap: 5px; list-style: none }
.journey li { display: grid; grid-template-columns: 16px 58px 1fr; gap: 6px; align-items: start; margin: 0 }
.journey li > svg { width: 15px; height: 21px; stroke-width: 3; color: var(--tone) }
.when { min-height: 0; font: 12px / 21px var(--mono); text-align: left; white-space: nowrap }

/* The tick at the playhead */
.panel .happenings { display: grid; gap: 4px; padding-left: 1.4em }
.happenings li { margin: 0 }
.order { margin-top: auto; color: var(--muted-foreground) }
