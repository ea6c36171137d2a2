.export {
  width: min(860px, 100vw - 24px);
  max-width: none;
  --part-height: clamp(200px, 100dvh - 455px, 520px);
}

.part { height: var(--part-height); padding: 0; --code-max-height: calc(var(--part-height) - 44px) }
.verdict { display: flex; flex-wrap: wrap; align-items: center; gap: 2px 10px }
.verdict + .verdict { margin-top: -8px }

@media (max-width: 560px) {
  .export { --part-height: 36dvh }
  .stats { grid-template-columns: repeat(3, 1fr); gap: 10px }
  .stats dt { font-size: 11px }
  .stats dd { font-size: 20px }
  .parts { gap: 10px }
  .parts :global([role="tab"]) { font-size: 12px }
}
