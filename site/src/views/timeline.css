.scroller { overflow-x: auto }
.timeline { --names: 10rem; position: relative; padding-top: 1.75rem }

.ruler { position: absolute; inset: 0 0 0 var(--names); color: var(--muted-foreground); font-size: 0.75rem }
.ruler span { position: absolute; inset-block: 0; padding-left: 0.4rem; border-left: 1px solid var(--border); white-space: nowrap }

.wait {
  background: repeating-linear-gradient(135deg, transparent 0 7px, var(--border) 7px 8px) 0 1.75rem no-repeat;
  font-style: italic;
}

.lane { display: grid; grid-template-columns: var(--names) 1fr; min-height: 3.25rem; border-top: 1px solid var(--border) }

h2 {
  position: sticky;
  left: 0;
  z-index: 1;
  display: grid;
  align-content: center;
  margin: 0;
  background: var(--card);
  font: 600 0.875rem/1.3 var(--font-sans);
  overflow-wrap: anywhere;
}

small { color: var(--muted-foreground); font-size: 0.66rem; font-weight: 400 }
ol { position: relative; margin: 0; padding: 0 }

li {
  position: absolute;
  inset-block: 0.3rem;
  display: grid;
  align-content: center;
  margin: 0;
  padding-inline: 0.4rem 0;
  border: 1px solid var(--card);
  border-radius: 8px;
  background: var(--tone);
  color: var(--card);
  font-size: 0.75rem;
  line-height: 1.25;
}
li > * { overflow: hidden; color: inherit; text-overflow: ellipsis; white-space: nowrap }
li.unreachable { border: 1.5px dashed var(--tone); background: var(--card); color: var(--tone) }
