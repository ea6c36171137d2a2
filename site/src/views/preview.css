.frame {
  position: relative;
  flex: none;
  width: calc(var(--frame-width) * var(--frame-zoom));
  height: 100%;
  overflow: clip;
  border-radius: 8px;
  background: white;
  box-shadow: 0 0 0 2px var(--hue), 0 12px 32px #0003;
}

/* A transform leaves the layout's width exact, where `zoom` would round it. */
.viewport {
  container-type: inline-size;
  position: absolute;
  width: var(--frame-width);
  height: calc(100% / var(--frame-zoom));
  transform: scale(var(--frame-zoom));
  transform-origin: 0 0;
}

/* The scroll bar is inside the container, since a media query counts it in the width too. */
.scroller { height: 100%; overflow: hidden auto; scrollbar-width: thin; color-scheme: light }
