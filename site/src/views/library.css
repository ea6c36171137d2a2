.library { display: grid; grid-template-columns: repeat(auto-fill, minmax(88px, 1fr)); gap: 6px }

.kind {
  display: grid;
  justify-items: center;
  gap: 2px;
  padding: 7px 4px 5px;
  border: 1px solid var(--border);
  border-radius: var(--radius);
  background: var(--card);
  font-size: 12px;
  cursor: grab;
}

.kind:hover { border-color: var(--primary-text) }
svg { width: 60px; height: 30px; stroke-width: 2; stroke-linecap: round; stroke-linejoin: round }
.shapes { fill: var(--primary-text); stroke: var(--primary-text); opacity: 0.22 }
.lines { fill: none; stroke: var(--primary-text) }

.carried {
  inset: auto;
  width: 104px;
  margin: 8px;
  box-shadow: 0 8px 24px #0004;
  rotate: -3deg;
  pointer-events: none;
}
