.inspector { height: 100%; overflow-y: auto }
.inspector:has(.scope) { scroll-padding-top: 110px }
header { display: flex; align-items: center; padding: 10px 10px 4px 16px }
h2 { margin: 0 auto 0 0; font-size: 16px }
.fit { flex: none; margin-inline: 6px }
.empty { margin: 16px }

.scope { position: sticky; top: 0; z-index: 1; padding: 10px 16px; background: var(--hue-soft) }

.place {
  display: flex;
  align-items: center;
  gap: 6px;
  height: 22px;
  color: var(--hue);
  white-space: nowrap;
}

.place b { overflow: hidden; text-overflow: ellipsis }

.place button {
  margin-inline-start: auto;
  color: inherit;
  font-size: 12px;
  text-decoration: underline;
}

.scope .hint { color: var(--foreground) }

.sections { margin: 0; padding-inline: 16px }
.panel { margin: 0; padding: 0 }

@media (max-width: 980px) {
  .scope { padding-block: 4px }
  .scope .hint { display: none }
}
