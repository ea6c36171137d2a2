.outline { gap: 1px; margin-inline: -6px }

.outline :global(li) {
  gap: 0;
  padding: 0 6px 0 0;
  border: 0;
  border-radius: 6px;
  background: var(--background);
}

.outline :global(li:has([aria-current="true"])) { background: var(--accent); font-weight: 600 }

.entry {
  display: flex;
  flex: 1;
  align-items: center;
  gap: 3px;
  width: 100%;
  min-width: 0;
  height: 30px;
  background: none;
  font-size: 13px;
}

.block-name {
  overflow: hidden;
  margin-inline-end: auto;
  text-overflow: ellipsis;
  white-space: nowrap;
}

.mark {
  display: grid;
  flex: none;
  place-items: center;
  width: 18px;
  height: 18px;
  border-radius: 50%;
  background: var(--hue-soft);
  color: var(--hue);
  font-size: 10.5px;
  font-weight: 700;
  line-height: 1;
}
