.rig {
  display: grid;
  grid-template: auto minmax(0, 1fr) auto / minmax(0, 1fr);
  justify-items: center;
  height: 100%;
}

@media (prefers-reduced-motion: no-preference) {
  .rig:not(.held) { transition: --frame-width 0.25s, --frame-zoom 0.25s }
}

.ruler { position: relative; width: 100%; height: 22px; margin-bottom: 14px }
.band, .extent { position: absolute; left: 50%; bottom: 0; translate: -50% }

.band {
  width: 100%;
  height: 100%;
  padding-inline: 5px;
  background: color-mix(in srgb, var(--hue) 17%, var(--background));
  color: var(--hue);
  font-size: 11px;
  font-weight: 600;
  line-height: 22px;
  text-align: right;
  cursor: pointer;
}

.bounded { width: calc(var(--edge) * var(--frame-zoom)); border-inline: 1px solid var(--hue) }

/* Each edge goes on down the canvas, so that the preview can be seen to cross it. */
.bounded::after {
  content: "";
  position: absolute;
  inset: 100% -1px auto;
  height: 100vh;
  border-inline: 1px dashed var(--hue);
  opacity: 0.45;
  pointer-events: none;
}

.extent {
  width: calc(var(--frame-width) * var(--frame-zoom));
  height: 3px;
  bottom: -3px;
  background: var(--hue);
}

.device { position: relative }
.scale { position: relative; margin: 7px 0 5px; padding-inline: 6px; background: var(--muted) }

.edge { position: absolute; inset: 0 -26px 0 auto; width: 26px; cursor: ew-resize; outline: none }

.edge::after {
  content: "";
  position: absolute;
  inset: calc(50% - 36px) 8px;
  border-radius: 5px;
  background: var(--hue);
  transition: box-shadow 0.15s;
}

.edge:is(:hover, .dragging)::after {
  box-shadow: 0 0 0 4px color-mix(in srgb, var(--hue) 25%, transparent);
}

.edge:focus-visible::after { outline: 2px solid var(--ring); outline-offset: 2px }

.width-field { width: 80px; padding-inline-end: 8px }
.width-field input { min-width: 0; font-variant-numeric: tabular-nums }
