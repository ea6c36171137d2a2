.breakpoints { display: flex; flex-wrap: wrap; align-items: center; gap: 2px }
.flows { width: 14px; color: var(--muted-foreground) }

.breakpoint {
  display: flex;
  align-items: center;
  gap: 8px;
  width: auto;
  padding: 5px 10px;
  border-radius: var(--radius);
  color: var(--hue);
  line-height: 1.2;
  text-align: start;
  white-space: nowrap;
}

.breakpoint:hover { background: var(--hue-soft) }
.breakpoint[aria-pressed="true"] { background: var(--hue); color: var(--background) }

.breakpoint b {
  display: block;
  max-width: 9em;
  overflow: hidden;
  text-overflow: ellipsis;
  font-size: 13px;
}

.breakpoint small { display: block; color: inherit; font-size: 11px }

@media (max-width: 560px) {
  .breakpoint { padding: 10px 7px }
  .flows, .breakpoint small, .breakpoint :global(svg) { display: none }
}
