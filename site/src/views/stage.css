.stage { display: grid; grid-template: auto minmax(0, 1fr) / minmax(0, 1fr); height: 100% }

.tools {
  position: relative;
  display: flex;
  flex-wrap: wrap;
  align-items: center;
  gap: 6px;
  padding: 7px 12px;
  border-bottom: 1px solid var(--border);
}

.canvas {
  overflow: clip;
  background: radial-gradient(var(--border) 1px, transparent 1.5px) center / 16px 16px var(--muted);
}

.viewing { display: flex; align-items: center; gap: 6px; margin-inline-start: auto }

@media (max-width: 560px) {
  .tools, .viewing { gap: 2px }
}
