.outline { gap: 1px; margin-inline: -6px }

.outline :global(li) {
  gap: 0;
  padding: 0 6px 0 0;
  border: 0;
  border-radius: 6px;
  background: var(--background);
}

.outline :global(li:has([aria-current="true"])) { background: var(--accent); font-weight: 600 }

.entry {
  display: flex;
  flex: 1;
  flex-wrap: wrap;
  align-items: center;
  gap: 0 3px;
  width: 100%;
  min-width: 0;
  min-height: 30px;
  padding-block: 4px;
  background: none;
  font-size: 13px;
}

.block-name {
  overflow: hidden;
  flex: 1;
  text-overflow: ellipsis;
  white-space: nowrap;
}

.cramped-on {
  display: flex;
  gap: 4px;
  width: 100%;
  font-size: 11px;
  font-weight: 400;
  line-height: 14px;
  overflow-wrap: anywhere;
}

.cramped-on :global(svg) { flex: none; width: 12px; height: 14px; color: var(--warning) }

.mark {
  display: grid;
  flex: none;
  place-items: center;
  width: 18px;
  height: 18px;
  border-radius: 50%;
  background: var(--hue-soft);
  color: var(--hue);
  font-size: 10.5px;
  font-weight: 700;
  line-height: 1;
}
