.content, .item { display: grid; grid-template-columns: minmax(0, 1fr); gap: 12px }
.content { padding: 12px 16px 20px }
.item { gap: 8px; padding-top: 8px; border-top: 1px solid var(--border) }
header { display: flex; align-items: center }
h3 { flex: 1 }
label, .link-field { display: grid; gap: 3px; font-size: 12.5px }
textarea { min-height: 0; resize: none }
.problem { color: var(--destructive) }

.glyph {
  width: 16px;
  height: 16px;
  fill: none;
  stroke: currentColor;
  stroke-width: 1.8;
  stroke-linecap: round;
  stroke-linejoin: round;
}

.drop {
  display: flex;
  align-items: center;
  gap: 10px;
  padding: 10px;
  border: 1px dashed var(--input);
  border-radius: var(--radius);
}
