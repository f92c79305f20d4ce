/* The plans, the protected scenes and the dialogs. */

.entry {
  display: grid;
  grid-template-columns: repeat(4, minmax(0, 1fr));
  gap: 4px 6px;
  padding-top: 8px;
  border-top: 1px solid var(--border);
}

.entry label { gap: 2px; color: var(--muted-foreground); font-size: 11px; font-weight: 400; white-space: nowrap }
.entry input { width: 100%; min-width: 0; color: var(--foreground); font-size: 13px }
.entry > header { display: flex; grid-column: 1 / -1; align-items: center; gap: 6px }
.entry > header .hint { flex: none }

.entry .name {
  margin-inline-start: -6px;
  padding-inline: 6px;
  background: none;
  box-shadow: none;
  font-size: 14px;
  font-weight: 600;
}

.entry .name:not(:hover, :focus) { border-color: transparent }
