/* The timeline and the close-up. */

.scroller { overflow-x: auto; overflow-y: hidden }

.lanes {
  --name-width: 136px;
  position: relative;
  display: grid;
  gap: 3px;
  user-select: none;
}

.timeline .lanes { min-width: 860px; padding-bottom: 2px }
.guide { flex: 1 1 200px; overflow: hidden; text-overflow: ellipsis; white-space: nowrap }
.guide.refused { color: var(--refused); font-weight: 600 }

.lane { display: grid; grid-template-columns: var(--name-width) minmax(0, 1fr) }

.lane-name {
  position: sticky;
  left: 0;
  z-index: 3;
  display: flex;
  align-items: center;
  justify-content: space-between;
  gap: 6px;
  padding-right: 10px;
  background: var(--panel);
  font-size: 12px;
  white-space: nowrap;
}

.lane-name span { overflow: hidden; text-overflow: ellipsis }
.lane-name small { color: var(--muted-foreground); font-size: 11px }

.track { position: relative; height: 20px; border-radius: 4px; background: var(--well) }
.track > svg, .dissolves > svg { position: absolute; inset: 3px 0; width: 100%; height: calc(100% - 6px) }
.track > svg path, .dissolves path { vector-effect: non-scaling-stroke }

.ruler { height: 16px; background: none; color: var(--muted-foreground); font-size: 11px }
.ruler span { position: absolute; padding-left: 4px; border-left: 1px solid var(--input); line-height: 16px }

.track.protected { --tint: var(--protected); height: 24px; cursor: crosshair; touch-action: pan-y }
.track.dialogue { --tint: var(--dialogue) }
.track.music { --tint: var(--music) }
.track.shots { --tint: var(--shots) }
.track.pauses { height: 38px }
.shots > svg path { stroke: var(--shots); stroke-opacity: 0.6 }
.dissolves { --tint: var(--dissolves) }
.dissolves path { fill: var(--tint); stroke: var(--tint) }  /* The stroke keeps a short one in sight. */
.dialogue > svg path { fill: var(--dialogue); fill-opacity: 0.85 }
.pauses > svg { mask-image: linear-gradient(#000 15%, #0005 60%) }
.pauses > svg path { stroke: var(--pauses); stroke-width: 1.5 }

.clip {
  position: absolute;
  inset-block: 2px;
  display: flex;
  align-items: center;
  container-type: inline-size;
  min-width: 1px;
  overflow: hidden;
  border-radius: 3px;
  background: color-mix(in srgb, var(--tint) 26%, var(--well));
  box-shadow: inset 0 0 0 1px color-mix(in srgb, var(--tint) 60%, transparent);
  color: color-mix(in srgb, var(--tint) 35%, white);
  font-size: 11px;
  line-height: 1.2;
}

/* A label is left off a clip that's too narrow for a word of it. */
@container (width < 44px) {
  .clip span { display: none }
}

.clip span { padding-inline: 5px; overflow: hidden; text-overflow: ellipsis; white-space: nowrap }

.protected .clip {
  background-image: repeating-linear-gradient(135deg, #0000 0 5px, #f2778f22 5px 10px);
}

.dissolves .clip { background-image: linear-gradient(to right, #0000, #5ed0dd55) }

.track.plan { z-index: 1; display: flex; height: 28px; background: #222834 }
.lane:has(.plan) .lane-name span { font-weight: 600 }
.lane:has(.pauses) { margin-bottom: 4px }

.act {
  display: grid;
  flex: none;
  place-content: center;
  overflow: hidden;
  color: var(--muted-foreground);
  font-size: 11px;
}

.handle {
  position: absolute;
  inset-block: 2px;
  z-index: 2;
  display: flex;
  align-items: center;
  justify-content: center;
  width: 22px;
  min-height: 0;
  padding: 0;
  translate: -50%;
  border-radius: 5px;
  background: var(--break);
  color: var(--on-break);
  font-size: 12px;
  font-weight: 700;
  cursor: grab;
  touch-action: none;
}

.handle svg { fill: currentColor }
.handle.unplaced { background: var(--refused) }
.handle:hover { background: #ffc85f }
.handle[aria-pressed="true"] { box-shadow: 0 0 0 2px var(--panel), 0 0 0 3.5px #fff }

.overlay { position: absolute; inset: 0 0 0 var(--name-width); pointer-events: none }
.marker, .cursor { position: absolute; inset-block: 19px 0; width: 1px; translate: -50%; background: #f5b53f70 }
.cursor { top: 2px; z-index: 1; width: 2px; background: var(--cursor); --cursor: #fff }
.cursor.on-break { --cursor: var(--break) }
.cursor.refused { --cursor: var(--refused) }
.timeline .cursor.on-break { z-index: 0 }
.dragging :is(.handle, .plan) { cursor: grabbing }

@media (prefers-reduced-motion: no-preference) {
  .app:not(.dragging) :is(.handle, .marker, .timeline .cursor) { transition: left 180ms }
  .app:not(.dragging) .act { transition: width 180ms }
}

.cursor::before {
  content: "";
  position: absolute;
  left: 50%;
  width: 12px;
  height: 10px;
  translate: -50%;
  background: var(--cursor);
  clip-path: polygon(0 0, 100% 0, 50% 100%);
}

.close-up { --name-width: 68px }
.close-up .track { cursor: ew-resize; touch-action: pan-y }
.close-up .track:not(.ruler) { height: 24px }
.close-up .cursor.on-break::before { width: 18px; height: 14px }

.at-fault { --tint: var(--refused) }

.report {
  display: flex;
  flex-wrap: wrap;
  align-items: center;
  gap: 8px 10px;
  padding: 9px 12px;
  border: 1px solid color-mix(in srgb, var(--refused) 55%, transparent);
  border-radius: var(--radius);
  background: color-mix(in srgb, var(--refused) 12%, var(--panel));
}

.report > svg { flex: none; color: var(--refused) }
.report p { flex: 1 1 240px; margin: 0 }

@media (width < 700px) {
  .timeline .lanes { --name-width: 72px }
  .lane-name small { display: none }

  /* Its height is fixed, so that a warning doesn't move the lanes during a drag. */
  .guide { flex-basis: 100%; order: 1; height: 2lh; white-space: normal }

  .close-up .ruler span:nth-child(odd) { display: none }
}
