.frame {
  position: relative;
  flex: none;
  width: calc(var(--frame-width) * var(--frame-zoom));
  height: 100%;
  overflow: clip;
  border-radius: 8px;
  background: white;
  box-shadow: 0 0 0 2px var(--hue), 0 12px 32px #0003;
}

/* A transform leaves the layout's width exact, where `zoom` would round it. */
.viewport {
  container-type: inline-size;
  position: absolute;
  width: var(--frame-width);
  height: calc(100% / var(--frame-zoom));
  transform: scale(var(--frame-zoom));
  transform-origin: 0 0;
}

/* The scroll bar is inside the container, since a media query counts it in the width too. */
.scroller {
  height: 100%;
  overflow-anchor: none;
  overflow: hidden auto;
  scrollbar-width: thin;
  color-scheme: light;
}

/* The editor's marks are measured in `--dot`, so that they keep their size at any zoom. */
.slot { position: relative; cursor: pointer; --dot: calc(1px / var(--frame-zoom)) }
.slot::after { content: ""; position: absolute; inset: 0; pointer-events: none }
.slot:hover::after { border: calc(2 * var(--dot)) dashed var(--hue) }
.slot.selected::after { border: calc(2 * var(--dot)) solid var(--hue) }
.tag, .absent { font: 600 calc(11px / var(--frame-zoom)) / 1.7 var(--font-sans) }

.tag {
  position: absolute;
  top: 0;
  left: 50%;
  translate: -50%;
  padding-inline: 0.7em;
  border-radius: 0 0 0.5em 0.5em;
  background: var(--hue);
  color: white;
}

.absent {
  padding: 0.6em;
  background: repeating-linear-gradient(-45deg, #f4f4f7 0 0.6em, #e7e7ee 0 1.2em);
  color: #50505e;
  text-align: center;
}

.blank {
  margin: 0;
  padding: 8em 2em;
  color: #50505e;
  font: calc(15px / var(--frame-zoom)) / 1.5 var(--font-sans);
  text-align: center;
}

/* It takes no room, so that the blocks don't move while one is being aimed between them. */
.drop-line {
  position: relative;
  z-index: 1;
  height: 12px;
  margin-block: -6px;
  background: var(--hue);
  box-shadow: 0 0 0 3px white, 0 0 32px var(--hue);
}
