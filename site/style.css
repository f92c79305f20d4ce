@import "stet/look";
@import "./styles/lanes.css";
@import "./styles/forms.css";
@import "./styles/preview.css";

@palette { color: #f5b53f; gray: cool }

/* Each kind of thing has one color, wherever it's drawn. */
:root {
  --font-size: 14px;
  --spacing: 3.5px;
  --radius: 7px;
  --break: #f5b53f;
  --on-break: #241800;
  --protected: #f2778f;
  --shots: #8593a8;
  --dissolves: #5ed0dd;
  --dialogue: #62b0f5;
  --music: #b196f7;
  --pauses: #5fd3a2;
  --refused: #ff6b5e;
  --well: #0b0e13;
  --panel: var(--card);
  --mono: ui-monospace, "SF Mono", Menlo, Consolas, "DejaVu Sans Mono", monospace;
  --background: light-dark(#fff, #0e1117);
  --card: light-dark(#fff, #161a22);
  --popover: light-dark(#fff, #1b202a);
  background: var(--background);
}

body { background: none }

.app {
  max-width: 1720px;
  margin-inline: auto;
  padding: 0 16px 32px;
  background: none;
  font-variant-numeric: tabular-nums;
}

.app > main { display: grid; gap: 12px; grid-template-columns: minmax(0, 1fr); padding: 0 }

.top-bar { display: flex; flex-wrap: wrap; align-items: center; gap: 8px 20px; padding-block: 10px }
.top-bar h1 { display: flex; align-items: center; gap: 8px; margin: 0; font-size: 16px }
.top-bar h1 svg { color: var(--break) }
.episode { display: flex; flex-wrap: wrap; gap: 0 10px; min-width: 0; margin: 0; overflow-wrap: anywhere }
.episode span { color: var(--muted-foreground) }

.panel {
  display: grid;
  grid-template-columns: minmax(0, 1fr);
  align-content: start;
  gap: 10px;
  padding: 10px 14px 14px;
  border: 1px solid var(--border);
  border-radius: 10px;
  background: var(--panel);
}

.panel > header { display: flex; flex-wrap: wrap; align-items: center; gap: 6px 12px; min-height: 30px }
.panel h2 { margin: 0; font-size: 15px }

.tools { display: flex; flex-wrap: wrap; align-items: center; gap: 4px; margin-inline-start: auto }
.hint { margin: 0; color: var(--muted-foreground); font-size: 12px }

.workbench { display: grid; grid-template-columns: minmax(0, 1fr) 372px; gap: 12px; align-items: start }
.column { display: grid; grid-template-columns: minmax(0, 1fr); gap: 12px }

@media (width < 1060px) {
  .workbench { grid-template-columns: minmax(0, 1fr) }
}

.viewing-bar { position: relative; height: 12px; overflow: hidden; border-radius: 4px; background: var(--break) }
.viewing-bar div { position: absolute; inset-block: 0; background: #39424f }
.cue-sheet [role="tabpanel"] { display: grid; grid-template-columns: minmax(0, 1fr); gap: 8px; padding: 0 }
.cue-sheet tbody tr { --row-background: var(--panel) }
.cue-sheet tbody tr:has([aria-current]) { --row-background: #2e2a22 }
.cue-sheet thead th { background: var(--panel) }

@media (width < 700px) {
  .app { padding-inline: 8px }
  .panel { padding-inline: 10px }
  .top-bar .tools { margin-inline-start: 0 }
}
