.top-bar {
  display: flex;
  align-items: center;
  gap: 10px;
  padding: 7px 12px 7px 16px;
  border-bottom: 1px solid var(--border);
}

b { margin-inline-end: 6px; font-size: 16px; letter-spacing: -0.02em }
.buttons { display: flex; flex: none; align-items: center; gap: 4px; margin-inline-start: auto }
[role="alert"] { color: var(--destructive); font-weight: 600 }
