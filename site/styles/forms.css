/* The plans, the protected scenes and the dialogs. */

.entry {
  display: grid;
  grid-template-columns: repeat(4, minmax(0, 1fr));
  gap: 4px 6px;
  padding-top: 8px;
  border-top: 1px solid var(--border);
}

.entry label { gap: 2px; color: var(--muted-foreground); font-size: 11px; font-weight: 400; white-space: nowrap }
.entry input { width: 100%; min-width: 0; color: var(--foreground); font-size: 13px }
.entry > header { display: flex; grid-column: 1 / -1; align-items: center; gap: 6px }
.entry > header .hint { flex: none }

.entry .name {
  margin-inline-start: -6px;
  padding-inline: 6px;
  background: none;
  box-shadow: none;
  font-size: 14px;
  font-weight: 600;
}

.entry .name:not(:hover, :focus) { border-color: transparent }

.entry.scene { grid-template-columns: 1fr 1fr }
.entry.scene label { display: flex; align-items: center; gap: 6px }
.entry.new-scene { grid-template-columns: 1.6fr 1fr 1fr; gap: 6px }
.new-scene p { grid-column: 1 / 3; align-self: center; margin: 0; font-size: 12px }
.new-scene button { grid-column: 3; width: 100% }

dialog.sources { width: min(820px, 100vw - 24px); max-width: none }
.sources > * + * { margin-top: 12px }
.basics { display: grid; grid-template-columns: repeat(auto-fit, minmax(160px, 1fr)); gap: 10px }

.list-field {
  --code-min-height: min(260px, 32vh);
  --code-max-height: min(260px, 32vh);
  display: grid;
  grid-template-columns: minmax(0, 1fr);
  gap: 8px;
}

.list-heading { display: flex; flex-wrap: wrap; align-items: center; gap: 6px 16px }
.list-heading .hint { flex: 1 1 260px }
.list-heading label { display: flex; align-items: center; gap: 8px; font-size: 12px; white-space: nowrap }
.list-heading select { width: auto; font-size: 13px }

.mistakes { margin: 0; padding: 0; list-style: none; font-size: 13px }
.doubts { display: grid; grid-template-columns: minmax(0, 1fr); gap: 6px; justify-items: start }
.doubts ul { width: 100%; max-height: min(160px, 20vh); overflow-y: auto; overflow-wrap: anywhere }
.doubts li span { color: var(--foreground) }
.sources > footer { display: flex; flex-wrap: wrap; align-items: center; justify-content: end; gap: 8px }
.sources > footer .hint { flex: 1 1 200px }

dialog.keep-question { width: min(560px, 100vw - 24px); max-width: none }
.keep-question > footer { flex-wrap: wrap }

.go-to input { width: 110px; font-size: 12px }

.project-menu { --popover-width: 220px }
.project-menu button { width: 100%; margin-top: 6px }

dialog.help { width: min(560px, 100vw - 24px); max-width: none }
.help ol { display: grid; gap: 6px; margin-block: 12px; padding-inline-start: 20px }
