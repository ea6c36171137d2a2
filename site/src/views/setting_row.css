.setting {
  display: grid;
  grid-template-columns: minmax(0, 1fr);
  gap: 6px;
  padding: 9px 16px 13px;
  border-top: 1px solid var(--border);
  outline: none;
}

.title { display: flex; align-items: center; gap: 4px; min-height: 24px }
.title b { margin-inline-end: auto; font-size: 13px; font-weight: 600; white-space: nowrap }
.clear, .use-on-all { flex: none; width: 24px; min-width: 0; height: 24px; min-height: 0; padding: 0 }
.use-on-all { margin-inline: -4px -6px }

.origin {
  overflow: hidden;
  padding: 1px 8px;
  border-radius: 1em;
  background: var(--hue-soft);
  color: var(--hue);
  font-size: 11.5px;
  font-weight: 600;
  text-overflow: ellipsis;
  white-space: nowrap;
}

.origin.own { background: var(--hue); color: var(--background) }
.origin.default { background: var(--muted); color: var(--muted-foreground) }

.cramped { display: flex; align-items: center; gap: 6px; font-size: 12px; line-height: 1.3 }
.cramped :global(svg) { flex: none; color: var(--warning) }
.cramped p { flex: 1; margin: 0 }
.cramped button { flex: none; font-size: 12px }

.slider {
  display: grid;
  grid-template-columns: 1fr 52px;
  align-items: center;
  gap: 10px;
  --primary: var(--hue);
  --primary-text: var(--hue);
  --ring: var(--hue);
}

.slider :global(input) { min-width: 0; min-height: 28px; accent-color: var(--hue) }
.amount { height: 28px; padding: 0 8px; text-align: end; font-variant-numeric: tabular-nums }

/* Breakpoints that share a value's source join into one bar, and an override starts a new one. */
.stream { display: flex }

.reach {
  display: flex;
  flex: 1;
  align-items: center;
  gap: 4px;
  min-width: 0;
  min-height: 0;
  padding: 2px 5px;
  border-radius: 0;
  background: var(--hue-soft);
  color: var(--hue);
  font-size: 11px;
}

.reach:not(.inherited) { border-inline-start: 3px solid var(--hue) }
.reach:not(.inherited, :first-child) { margin-inline-start: 4px }
.reach:not(:has(+ .inherited)) { border-radius: 0 1em 1em 0 }

.reach[aria-current="true"] {
  font-weight: 700;
  text-decoration: underline;
  text-underline-offset: 2px;
}

.reach span { overflow: hidden; text-overflow: ellipsis; white-space: nowrap }
.reach :global(svg) { flex: none; width: 12px; height: 12px }
.stream:has(.reach:nth-child(5)) :global(svg) { display: none }
