.panel {
  position: absolute;
  top: calc(100% + 30px);
  left: 12px;
  z-index: 2;
  width: min(360px, 100% - 24px);
  padding: 14px;
  border: 1px solid var(--border);
  border-radius: 12px;
  background: var(--card);
  box-shadow: 0 12px 32px #0004;
}

.done { width: 100%; margin-top: 10px }

.rows {
  display: grid;
  grid-template-columns: minmax(0, 1fr) 80px 52px;
  align-items: center;
  gap: 6px 8px;
}

form.rows { margin-block: 10px 8px; padding-top: 10px; border-top: 1px solid var(--border) }
.rows :global(input) { width: 100%; min-width: 0 }
.named { border-inline-start: 4px solid var(--hue) }
[role="alert"] { color: var(--destructive) }
