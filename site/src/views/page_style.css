.swatches { display: flex; justify-content: space-between; padding: 2px 4px }

.swatch {
  width: 26px;
  height: 26px;
  min-height: 0;
  border-radius: 50%;
  background: linear-gradient(135deg, var(--first) 58%, var(--second) 60%);
}

.swatch[aria-pressed="true"] {
  box-shadow: 0 0 0 2px var(--background), 0 0 0 4px var(--foreground);
}

label { gap: 3px }
