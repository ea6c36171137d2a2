.overrides, .dead-links, .cramped-blocks { max-height: var(--part-height) }
.wrapped { white-space: normal; overflow-wrap: anywhere }
.row-link { text-align: start; text-decoration: underline; white-space: normal }
.source { color: var(--hue) }
