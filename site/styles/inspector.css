.inspector {
  display: grid;
  grid-template: 100% / minmax(0, 1.45fr) minmax(0, 1fr) minmax(0, 1fr);
  height: 100%;
  background: var(--card);
}

.panel { display: flex; flex-direction: column; gap: 8px; padding: 14px 20px; overflow: auto }
.panel + .panel { border-left: 1px solid var(--border) }
.panel p, .panel ol, .panel ul { margin: 0; padding: 0 }

.panel h2 {
  margin: 0;
  font-size: 0.93rem;
  line-height: 22px;
  font-weight: 600;
  color: var(--muted-foreground);
}

.panel b { font: 600 0.93em var(--mono) }

.chip {
  display: inline-block;
  box-sizing: border-box;
  width: auto;
  min-width: 20px;
  min-height: 0;
  padding: 0 5px;
  border: 1.5px solid var(--strong);
  border-radius: 10px;
  font: 600 11px / 17px var(--mono);
  text-align: center;
  overflow-wrap: anywhere;
  color: var(--ink);
  background: var(--soft);
}

/* An event's fate */
.tone-passed { --tone: var(--success) }
.tone-dropped { --tone: var(--destructive) }
.tone-waiting { --tone: var(--warning) }

.headline { font-size: 1.2rem; line-height: 1.3; font-weight: 650 }
.headline span { display: inline-block; margin-right: 0.3em; color: var(--tone) }
.origins { display: grid; gap: 4px; list-style: none }
.panel li { margin: 0 }

.journey { display: grid; gap: 5px; list-style: none }
.journey li { display: grid; grid-template-columns: 16px 58px 1fr; gap: 6px; align-items: start }
.journey li > svg { width: 15px; height: 21px; stroke-width: 3; color: var(--tone) }
.when { min-height: 0; font: 12px / 21px var(--mono); text-align: left; white-space: nowrap }

/* The tick at the playhead */
.panel .happenings { display: grid; gap: 4px; padding-left: 1.4em }

.all-holdings {
  display: none;
  grid-template-columns: auto 1fr;
  gap: 0 12px;
  align-items: baseline;
  margin: 0;
}

.all-holdings h2 { grid-column: span 2 }
.footnote { margin-top: auto; color: var(--muted-foreground) }

/* An event's slide. The bands on its track have the same colors. */
.same { --band: var(--success-mark) }
.retimed { --band: var(--warning-mark) }

.ranges { display: grid; gap: 4px; list-style: none }
.ranges li { display: grid; grid-template-columns: 14px 1fr; gap: 8px }
.ranges .link { min-height: 0; font: inherit; vertical-align: baseline }

.ranges i {
  height: 12px;
  margin-top: 4px;
  border: 1px solid var(--band, var(--input));
  border-radius: 3px;
  background: color-mix(in oklab, var(--band, transparent) 25%, transparent);
}

/* Fields */
.controls { display: flex; flex-wrap: wrap; gap: 6px; align-items: center; margin-top: auto }
.controls label { position: relative; display: flex; flex: 1; gap: 8px; align-items: center }
.controls input { flex: 1; width: 5em; min-width: 0; font-family: var(--mono) }

/* It floats, so that a button doesn't move from under the click that makes it go. */
.refusal {
  position: absolute;
  bottom: calc(100% + 4px);
  left: 0;
  z-index: 1;
  width: max-content;
  max-width: 280px;
  padding: 3px 8px;
  border-radius: 6px;
  color: var(--destructive);
  background: var(--destructive-soft);
}

/* With nothing selected */
.welcome { grid-column: span 2 }

/* A row's settings */
.row-panel { grid-column: span 2; gap: 4px }
.settings { display: flex; flex-wrap: wrap; gap: 8px 12px; align-items: end; margin: 4px 0 8px }
.settings label { position: relative; width: 136px; gap: 2px; font-size: 0.9rem }
.settings label.roomy { width: 230px }
.settings label.toggle { display: flex; gap: 8px; align-items: center; height: 32px }
.toggle input { align-self: center; margin: 0 }
.settings input[type="range"] { height: 32px; margin: 0 }
