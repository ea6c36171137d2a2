@import "stet/look";

@palette { color: #4f4fd0; gray: cool; buttons: ink }

:root { --font-size: 14px; --spacing: 3.5px; --radius: 8px }

/* A breakpoint has one color wherever it appears, and so does each value that comes from it. */
.at-0 { --hue: light-dark(#4646c4, #a9adff) }
.at-1 { --hue: light-dark(#006b5f, #4fd8c4) }
.at-2 { --hue: light-dark(#b01e78, #ff94cf) }
.at-3 { --hue: light-dark(#934b00, #ffbd66) }
.at-4 { --hue: light-dark(#0a5fa3, #7cc4ff) }
.at-5 { --hue: light-dark(#4c6600, #b9dc5c) }
.at-0, .at-1, .at-2, .at-3, .at-4, .at-5 {
  --hue-soft: color-mix(in srgb, var(--hue) 13%, var(--background));
}

.caption {
  margin: 0;
  color: var(--muted-foreground);
  font-size: 11px;
  font-weight: 600;
  letter-spacing: 0.06em;
  text-transform: uppercase;
}

.hint { margin: 0; color: var(--muted-foreground); font-size: 12px; line-height: 1.45 }

/* These have types so that a change of the preview's size can be animated. */
@property --frame-width { syntax: "<length>"; inherits: true; initial-value: 0px }
@property --frame-zoom { syntax: "<number>"; inherits: true; initial-value: 1 }

.choices { display: flex; width: 100% }
.choices button { flex: 1; min-height: 26px; padding: 0 4px; font-size: 12.5px }

/* These go over the preview, which is above the inspector in a narrow window. */
.toasts.aside { --toasts-inset: auto auto 1rem 248px }

@media (max-width: 980px) {
  .toasts.aside { --toasts-inset: 120px auto auto 1rem }
}

/* Fit page can raise toasts from inside Export, and in their usual corner they'd cover Download. */
.toasts.at-top { --toasts-inset: 1rem 1rem auto auto }

/* A tooltip lies over the next control, so it lets the pointer through. */
.tooltip { pointer-events: none }
