@import "stet/look";

@palette { color: #2f6b4a; gray: warm }

:root {
  --font-heading: "Iowan Old Style", "Palatino Linotype", Palatino, Georgia, serif;
  --radius: 10px;
  --paper: light-dark(#f7f3ea, #161512);
  --green: light-dark(#2f6b4a, #7cc79c);
  --amber: light-dark(#9a5800, #f0b55a);
  --red: light-dark(#b3352b, #f59288);
}

body { background: var(--paper) }

/* Whatever shows a member's status takes its color from one of these. */
.starts, .regular { --tone: var(--green) }
.rescued { --tone: var(--amber) }
.unreachable { --tone: var(--muted-foreground) }
.cut-off { --tone: var(--red) }

.page { max-width: 96rem; margin-inline: auto; padding: 1rem clamp(0.5rem, 2vw, 1.5rem) 3rem }
.page > main { display: grid; grid-template-columns: minmax(0, 1fr); gap: 0.75rem }
.sheet { min-width: 0; padding: 1rem; border: 1px solid var(--border); border-radius: 14px; background: var(--card) }

.workspace { display: grid; grid-template-columns: minmax(0, 1fr) 19rem; align-items: start; gap: 0.75rem }
