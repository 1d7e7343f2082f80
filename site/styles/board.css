/* Every row has a head with its label, a field that's the timeline, and a tail. */
.board {
  --head: 224px;
  --tail: 196px;
  --ruler: 44px;
  flex: 1;
  min-height: 0;
  overflow: auto;
  scroll-padding-inline: calc(var(--head) + 12px) calc(var(--tail) + 12px);
  isolation: isolate;
  border-top: 1px solid var(--border);
}

.board.timed { --ruler: 56px }

.sheet { min-width: calc(var(--head) + var(--least-width) + 2 * var(--margin) + var(--tail)) }
.lanes { position: relative }

.ruler, .lane {
  display: grid;
  grid-template: 100% / var(--head) 1fr var(--tail);
  box-sizing: border-box;
}

.lane { box-shadow: inset 0 -1px var(--border) }
.field { position: relative; margin-inline: var(--margin); user-select: none }
.field > * { position: absolute }

.head, .tail {
  z-index: 5;
  display: flex;
  flex-direction: column;
  justify-content: center;
  min-width: 0;
  padding: 0 12px;
  background: var(--sidebar);
  border-bottom: 1px solid var(--border);
}

.head { position: sticky; left: 0; border-right: 1px solid var(--border) }
.tail { position: sticky; right: 0; border-left: 1px solid var(--border) }

.head.selected { background: var(--selected); box-shadow: inset 3px 0 var(--primary) }
.lane .head { padding: 0 }
.lane .head:not(.selected):has(.label:hover) { background: var(--secondary) }
.lane { scroll-margin-top: var(--ruler) }

.label {
  position: static;
  display: flex;
  flex-direction: column;
  gap: 0;
  align-items: stretch;
  justify-content: center;
  padding: 0 12px 0 16px;
  border-radius: 0;
  background: none;
  outline-offset: -2px;
  text-align: left;
  line-height: 1.35;
}

.label::after { content: ""; position: absolute; inset: 0 }
.label small { color: var(--muted-foreground) }
.names { display: flex; gap: 6px; align-items: center; white-space: nowrap }
.names b { font: 700 13px var(--mono) }

.names .badge {
  min-height: 0;
  margin-left: auto;
  padding: 0 5px;
  font-size: 11px;
  line-height: 16px;
}

.sources {
  overflow: hidden;
  font: 11px var(--mono);
  text-overflow: ellipsis;
  color: var(--muted-foreground);
}

.setting {
  position: relative;
  display: flex;
  gap: 8px;
  align-items: start;
  padding: 2px 12px 0 16px;
}

.setting input { flex: 1; min-width: 0; height: 18px; min-height: 0; margin: 0 }
.setting small { width: 70px; line-height: 18px; text-align: right; white-space: nowrap }

/* A long time runs on under the slider, which mustn't change its width in the middle of a drag. */
.setting span { display: flex; justify-content: end; line-height: 12px; color: var(--muted-foreground) }

.record { position: absolute; right: 6px; bottom: 6px; color: var(--muted-foreground) }
.record svg { width: 10px; height: 10px; color: var(--destructive); fill: currentColor }
.record[aria-pressed="true"] { color: var(--destructive); background: var(--destructive-soft) }

/* The ruler */
.ruler {
  position: sticky;
  top: 0;
  z-index: 6;
  height: var(--ruler);
  background: var(--sidebar);
  box-shadow: inset 0 -1px var(--border);
}

.notch {
  bottom: 0;
  width: 32px;
  height: 28px;
  translate: -50%;
  text-align: center;
  font: 11px var(--mono);
  color: var(--muted-foreground);
  background: linear-gradient(var(--input) 0 0) bottom / 1px 4px no-repeat;
}

.notch.covered { color: transparent }
.notch.major { background-size: 1px 10px }

.millis {
  top: 7px;
  translate: -50%;
  font-size: 10px;
  white-space: nowrap;
  color: var(--muted-foreground);
}

.transport { display: flex; gap: 4px }
.play { min-width: 80px }

/* The slider is unseen, and is wider than the field by its thumb, so that it lines up with the ticks. */
.scrubber {
  inset: 0 -14px;
  width: calc(100% + 28px);
  max-width: none;
  height: 100%;
  margin: 0;
  padding: 0;
  opacity: 0;
  appearance: none;
  cursor: ew-resize;
}

.scrubber::-webkit-slider-thumb { width: 28px; height: 44px; appearance: none }
.scrubber::-moz-range-thumb { width: 28px; height: 44px; border: 0 }

.knob {
  bottom: 11px;
  width: 30px;
  translate: -50%;
  border-radius: 6px;
  font: 700 12px / 22px var(--mono);
  text-align: center;
  color: var(--primary-foreground);
  background: var(--primary);
  pointer-events: none;
}

.knob::after {
  content: "";
  position: absolute;
  top: 100%;
  left: 14px;
  width: 2px;
  height: 11px;
  background: inherit;
}

.scrubber:focus-visible + .knob { outline: 2px solid var(--ring); outline-offset: 2px }

.future {
  position: absolute;
  z-index: 2;
  inset: 0 calc(-1 * var(--margin)) 0 auto;
  margin-left: -1px;
  border-left: 2px solid var(--primary);
  background: color-mix(in oklab, var(--foreground) 3%, transparent);
}

/* What a row holds at the playhead */
.holdings {
  display: grid;
  grid-template-columns: minmax(0, 1fr);
  gap: 3px;
  margin: 0;
  padding: 4px 0;
  overflow: auto;
  list-style: none;
  font-size: 0.9rem;
}

.holdings li { display: flex; gap: 6px; align-items: center; margin: 0; white-space: nowrap }
.holdings .chip { flex: 0 1 auto; overflow: hidden; text-overflow: ellipsis; white-space: nowrap }

.clock {
  flex: none;
  width: 15px;
  height: 15px;
  margin-left: auto;
  border: 1.5px solid var(--primary-text);
  border-radius: 50%;
  background: conic-gradient(var(--primary-text) var(--elapsed), transparent 0);
}

/* Wires */
.overlay {
  position: absolute;
  inset: 0 calc(var(--tail) + var(--margin)) 0 calc(var(--head) + var(--margin));
  pointer-events: none;
}

.overlay svg {
  position: relative;
  z-index: 1;
  display: block;
  width: 100%;
  height: 100%;
  overflow: visible;
}

.overlay path { fill: none; vector-effect: non-scaling-stroke; stroke-linejoin: round }
.gridline { stroke: var(--border); stroke-dasharray: 2 4 }
.wire { stroke: var(--strong); stroke-width: 1.5; opacity: 0.5 }
.bypass { stroke-dasharray: 3 5 }

/* What's in a lane */
.line {
  top: var(--axis);
  left: 0;
  z-index: 1;
  height: 2px;
  pointer-events: none;
  translate: 0 -50%;
  background: var(--input);
}

/* The bar is narrow, inside a box that's wide enough to take hold of. */
.finish {
  z-index: 2;
  top: var(--axis);
  width: 18px;
  height: 42px;
  min-height: 0;
  padding: 0;
  translate: -50% -50%;
  background: linear-gradient(var(--foreground) 0 0) center / 3px 100% no-repeat;
}

button.finish { cursor: ew-resize; touch-action: none }
button.finish:hover { background-size: 5px 100% }

.band {
  top: var(--axis);
  height: 40px;
  translate: 0 -50%;
  border: 1px solid var(--band);
  border-radius: 6px;
  background: color-mix(in oklab, var(--band) 20%, var(--background));
}

.pad { inset: 0; cursor: copy }

.hint {
  z-index: 2;
  top: var(--axis);
  width: 24px;
  translate: -50% -50%;
  border: 1px solid var(--primary-text);
  border-radius: 50%;
  font: 600 16px / 22px var(--mono);
  text-align: center;
  color: var(--primary-text);
  background: var(--background);
  pointer-events: none;
}

.bar {
  z-index: 1;
  height: 9px;
  translate: 0 -50%;
  border: 1px solid var(--strong);
  border-radius: 5px;
  background: var(--soft);
}

.bar.unfired { height: 15px; border-style: dashed; border-radius: 8px; background: none }

/* `cross_size` in layout.stet has to match this size, to keep the crosses from covering each other. */
.cross {
  z-index: 2;
  display: flex;
  align-items: center;
  justify-content: center;
  width: 17px;
  height: 17px;
  translate: -50% -50%;
  border-radius: 50%;
  color: var(--background);
  padding: 0;
  min-height: 0;
  background: var(--strong);
}

/* A cross's tooltip may lie over the next cross, which mustn't lose its click. */
.app:has(.lanes:hover) .tip { pointer-events: none }

.cross svg { flex: none; margin: 0; width: 11px; height: 11px; stroke-width: 4 }

/* marble_labels.stet works out a marble's width from its least width, padding, border and font. */
.marble {
  z-index: 3;
  box-sizing: border-box;
  min-width: 26px;
  min-height: 0;
  height: 26px;
  padding: 0 5px;
  translate: -50% -50%;
  border: 2px solid var(--strong);
  border-radius: 13px;
  font: 600 12px / 22px var(--mono);
  text-align: center;
  white-space: nowrap;
  color: var(--ink);
  background: var(--soft);
}

.marble.movable { cursor: grab; touch-action: none }
.marble.movable:active { cursor: grabbing }
.marble.vanished { border-style: dashed; background: var(--background) }

.marble[aria-pressed="true"] {
  z-index: 4;
  box-shadow: 0 0 0 2px var(--background), 0 0 0 4px var(--foreground);
}

/* While an event is selected, whatever isn't part of its story fades. Marbles stay opaque, to hide
   the lines behind them. */
.tracing .wire { opacity: 0.28 }
.tracing .wire.lit { opacity: 1; stroke-width: 3 }
.bar.dimmed { opacity: 0.55 }

.dimmed:not(:hover) {
  --strong: light-dark(oklch(0.74 0.09 var(--hue)), oklch(0.55 0.08 var(--hue)));
  --soft: light-dark(oklch(0.95 0.04 var(--hue)), oklch(0.3 0.05 var(--hue)));
  --ink: light-dark(oklch(0.46 0.06 var(--hue)), oklch(0.8 0.04 var(--hue)));
}

/* The legend stays put while the timeline scrolls sideways. */
.legend, .legend ul { display: flex; flex-wrap: wrap; gap: 6px 18px; align-items: center }

.legend {
  position: sticky;
  left: 0;
  justify-content: space-between;
  padding: 12px 16px;
  font-size: 0.9rem;
  color: var(--muted-foreground);
}

.legend :is(p, ul, li) { margin: 0; padding: 0 }
.legend li { display: flex; gap: 6px; align-items: center }
.legend li > * { translate: none }
.legend .marble { scale: 0.85 }
.legend .bar { width: 28px }
.legend .finish { width: 8px; height: 20px }

/* The warning about rounding. A long one scrolls, so that the board keeps most of its room. */
.rounding {
  flex: none;
  box-sizing: border-box;
  max-height: min(30%, 9rem);
  padding: 8px 16px;
  overflow: auto;
  overflow-wrap: anywhere;
  outline-offset: -2px;
  border-top: 1px solid var(--warning-mark);
  background: color-mix(in oklab, var(--warning-mark) 12%, var(--background));
}

.rounding h2 { margin: 0; font-size: 1rem }
.rounding ul { margin: 2px 0 0; padding-left: 38px }
.rounding li { margin: 0 }

.rounding h2, .exact-fate { display: grid; grid-template-columns: 16px 1fr; gap: 6px }
:is(.rounding h2, .exact-fate) svg { width: 16px; height: 1lh; color: var(--warning) }
