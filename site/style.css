@import "stet/look";

@palette { color: #2f6b4a; gray: warm }

:root {
  --font-heading: "Iowan Old Style", "Palatino Linotype", Palatino, Georgia, serif;
  --radius: 10px;
  --paper: light-dark(#f7f3ea, #161512);
  --green: light-dark(#2f6b4a, #7cc79c);
  --amber: light-dark(#9a5800, #f0b55a);
  --red: light-dark(#b3352b, #f59288);
}

html, body { background: var(--paper) }

/* Whatever shows a member's status takes its color from one of these. */
.starts, .regular { --tone: var(--green) }
.rescued { --tone: var(--amber) }
.unreachable { --tone: var(--muted-foreground) }
.cut-off { --tone: var(--red) }

.page { max-width: 96rem; margin-inline: auto; padding: 1rem clamp(0.5rem, 2vw, 1.5rem) 3rem }
.page > main { display: grid; grid-template-columns: minmax(0, 1fr); gap: 0.75rem }
.sheet { min-width: 0; padding: 1rem; border: 1px solid var(--border); border-radius: 14px; background: var(--card) }
.controls { display: grid; grid-template-columns: minmax(0, 1fr); gap: 0.25rem }
[role=tabpanel] { margin: 0; padding: 0 }

.workspace { display: grid; grid-template-columns: minmax(0, 1.15fr) minmax(0, 1fr) 19rem; align-items: start; gap: 0.75rem }
.workspace > :is(.spread, .sidebar) { position: sticky; top: 0.75rem }

@media screen {
  .workspace > .sidebar { max-height: calc(100dvh - 1.5rem); overflow: auto }
}

@media (max-width: 75rem) {
  .workspace { grid-template-columns: minmax(0, 1fr) 19rem }
  .workspace > .spread { position: static }
  .workspace > .sidebar { grid-area: 1 / 2 / 3 }
}

/* On a phone, a member's details rise from the bottom of the screen. */
@media (max-width: 48rem) {
  .workspace { grid-template-columns: minmax(0, 1fr) }
  .workspace:has(.has-member) { padding-bottom: 45dvh }
  .workspace > .sidebar { position: static; grid-area: 2 / 1; max-height: none }

  .workspace > .has-member {
    position: fixed;
    inset: auto 0 0;
    z-index: 5;
    max-height: 45dvh;
    border-radius: 16px 16px 0 0;
    box-shadow: 0 -6px 24px #0003;
  }
}

@media print {
  :root { color-scheme: light }
  html, body { background: none }
  .page { padding: 0 }
  .page:has(.cards) :is(.masthead, .controls) { display: none }
}
