.sidebar { position: relative; height: 100%; overflow-y: auto }
section { display: grid; grid-template-columns: minmax(0, 1fr); gap: 8px; padding: 12px 14px }
section + section { border-top: 1px solid var(--border) }
header { display: flex; align-items: center; justify-content: space-between }
