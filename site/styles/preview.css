/* The monitors and the score. */

.timecode { font-family: var(--mono) }

.clocks { display: flex; flex-wrap: wrap; gap: 0 12px; margin: 0; font-size: 12px }
.clocks div { display: flex; align-items: baseline; gap: 5px }
.clocks dt { color: var(--muted-foreground); font-weight: 400 }
.clocks dd { margin: 0 }

.monitors { display: grid; grid-template: auto auto / minmax(0, 1fr) 12% minmax(0, 1fr); gap: 4px 6px }
.monitors figure { display: grid; grid-row: 1 / 3; grid-template: subgrid / minmax(0, 1fr); margin: 0 }
.monitors .before { grid-column: 1 }
.monitors .after { grid-column: 3 }

.monitors figcaption {
  margin: 0;
  overflow: hidden;
  color: var(--foreground);
  font-size: 12px;
  text-overflow: ellipsis;
  white-space: nowrap;
}

.screen { position: relative; aspect-ratio: 16 / 9; overflow: hidden; border-radius: 6px; background: #000 }

.screen :is(video, canvas) { position: absolute; inset: 0; width: 100%; height: 100% }
.screen canvas { background: #000; object-fit: contain }

.stand-in {
  position: absolute;
  inset: 0;
  width: 100%;
  height: 100%;
  background: linear-gradient(hsl(var(--hue) 42% 17%), hsl(calc(var(--hue) + 45) 38% 52%) 68%);
}

.stand-in .sun { fill: #fff4dc; opacity: 0.85 }
.stand-in .glint { fill: #fff4dc; opacity: 0.3 }
.stand-in .hills { fill: hsl(var(--hue) 28% 25%) }
.stand-in .ground { fill: hsl(var(--hue) 36% 18%) }
.stand-in .person { fill: hsl(var(--hue) 35% 6%) }

.burn-in, .subtitle { position: absolute; inset-inline: 0; margin: 0; color: #fff }

.burn-in {
  top: 0;
  display: flex;
  gap: 10px;
  padding: 5px 8px 12px;
  background: linear-gradient(#000a, #0000);
  font-size: 11px;
  white-space: nowrap;
}

.burn-in .end { margin-inline-start: auto }
.burn-in .cue { overflow: hidden; text-overflow: ellipsis }
.burn-in svg { display: inline; margin-inline-end: 4px }
.subtitle { bottom: 8px; padding-inline: 12px; text-align: center }
.subtitle span { padding: 1px 6px; background: #000b; box-decoration-break: clone }

.slate {
  display: grid;
  grid-area: 1 / 2;
  place-content: center;
  border: 1px dashed var(--input);
  border-radius: 6px;
  color: var(--muted-foreground);
  font-size: 12px;
  text-align: center;
}

.slate.has-ads { border: 1px solid #f5b53f66; background: #f5b53f1c; color: var(--break) }
.slate strong { font-size: 20px }

.score {
  display: grid;
  grid-template-columns: auto repeat(4, minmax(0, 1fr));
  align-items: center;
  gap: 8px 16px;
  min-height: 34px;
  margin: 0;
  font-size: 12px;
}

.score.blocked { display: flex; color: var(--protected); font-size: 13px }
.score p { margin: 0 }
.total { min-width: 104px; color: var(--muted-foreground) }
.total strong { color: var(--pauses); font-size: 22px }
.points { display: grid; grid-template-columns: 1fr auto; gap: 3px 6px }
.gauge { grid-column: 1 / -1; height: 4px; border-radius: 2px; background: #ffffff14 }
.gauge span { display: block; height: 100%; border-radius: inherit; background: var(--pauses) }

.tools .pin { min-width: 92px }
.tools .play { min-width: 70px }

/* While it's playing, only the part that a viewer would be seeing is lit. */
.screen, .slate { transition: opacity 120ms }
.monitors[data-playing] :is(.screen, .slate) { opacity: 0.25 }

.monitors[data-playing="before"] .before .screen,
.monitors[data-playing="after"] .after .screen,
.monitors[data-playing="ads"] .slate { opacity: 1 }

.monitors[data-playing="ads"] .slate { background: var(--break); color: var(--on-break) }
.playhead { position: absolute; inset-block: 19px 0; width: 2px; translate: -50%; background: #fff }

.footage-chooser { display: flex; flex-wrap: wrap; align-items: center; justify-content: space-between; margin-block: -2px -6px }

@media (width < 700px) {
  .monitors { column-gap: 3px }
  .monitors figcaption { height: 3lh; white-space: normal }
  .monitors figcaption span { display: block }
  .slate { font-size: 10px }
  .slate strong { font-size: 13px }
  .burn-in { gap: 4px; padding-inline: 4px; font-size: 9px }
  .burn-in .cue { display: none }
  .subtitle { bottom: 3px; padding-inline: 4px; font-size: 10px }
  .score { grid-template-columns: 1fr 1fr }
  .total { grid-column: 1 / -1 }
}
