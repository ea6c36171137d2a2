.lineup { display: flex; justify-content: center; height: 100%; padding-block: 12px 20px }

.member {
  display: grid;
  grid-template: auto minmax(0, 1fr) / calc(var(--frame-width) * var(--frame-zoom));
  gap: 8px;
}

.legend {
  overflow: hidden;
  margin: 0;
  padding: 2px 4px;
  border-radius: 1em;
  color: var(--hue);
  font-size: 12px;
  text-align: center;
  text-overflow: ellipsis;
  white-space: nowrap;
}

.current .legend { background: var(--hue); color: var(--background) }
.member :global(.tag) { display: none }
