.page { margin: 0; background: var(--paper); font: 17px/1.55 -apple-system, "Segoe UI", Roboto, Arial, sans-serif; }
.block { background: var(--paper); color: var(--ink); overflow-wrap: break-word; }
.block { --card: var(--tint); --highlight: var(--accent); --on-highlight: var(--paper); }
.tone-tinted { background: var(--tint); --card: var(--paper); }
.tone-bold { background: var(--accent); --card: #0002; --highlight: var(--paper); }
.tone-night { background: var(--ink); --card: #fff1; --highlight: var(--glow); }
.tone-bold, .tone-night { color: var(--paper); --on-highlight: var(--ink); }
.inner { max-width: 1160px; margin-inline: auto; }
.inner :where(h1, h2, h3, p, ul, blockquote) { margin: 0; white-space: pre-line; }
.inner :where(h1, h2), .name, .amount { font: 700 var(--heading-size)/1.08 var(--heading-font); }
.inner :where(h1, h2), .name, .amount { letter-spacing: -0.02em; text-wrap: balance; }
.inner h3 { font: 700 1.35em/1.2 var(--heading-font); }
.intro + .grid { margin-top: 2.4em; }
.intro > * + * { margin-top: 0.9em; }
.action { display: inline-block; padding: 0.75em 1.5em; border-radius: 2em; }
.action { background: var(--highlight); color: var(--on-highlight); }
.action { font-size: 0.92em; font-weight: 600; text-decoration: none; }
.intro > .action { margin-top: 1.6em; }
.action, .navigation .inner > *, .links a { box-sizing: border-box; max-width: 100%; }
.inner :where(h1, h2, h3, p, li, blockquote), .links { contain: layout; }
.action { overflow-x: clip; }
.grid { display: grid; grid-template-columns: repeat(var(--columns), minmax(0, 1fr)); gap: var(--gap); }
.tile { padding: 1.6em min(1.6em, 9%); border-radius: 20px; background: var(--card); }
.tile > * + * { margin-top: 0.6em; }
.symbol { width: 2.4em; height: 2.4em; display: inline-block; fill: none; stroke: var(--highlight); }
.symbol { stroke-width: 1.5; stroke-linecap: round; stroke-linejoin: round; }
.links { display: var(--links-display); }
.links a { display: inline-block; color: inherit; text-decoration: none; }
.links a:not(:last-child) { margin-right: var(--gap); }
.navigation .inner { display: flex; flex-wrap: wrap; align-items: center; gap: 8px var(--gap); }
.navigation .name { margin-right: auto; }
.navigation .action { padding-block: 0.5em; }
.banner .inner { display: flex; flex-wrap: wrap; align-items: center; gap: var(--gap); }
.banner .inner > * { flex: 1 1 calc((100% + var(--gap)) / var(--columns) - var(--gap) - 1px); min-width: 0; }
.picture { display: var(--picture-display); order: var(--picture-order); }
.picture > * { display: block; width: 100%; height: auto; border-radius: 28px; }
.sky { fill: var(--accent); }
.ring { fill: var(--glow); opacity: 0.3; }
.sun { fill: var(--paper); }
.ridge { fill: color-mix(in srgb, var(--accent) 70%, var(--ink)); }
.hill { fill: var(--ink); opacity: 0.55; }
.quotes blockquote { font: italic 1.5em/1.3 var(--heading-font); }
.quotes blockquote::before { content: "“"; color: var(--highlight); }
.quotes blockquote::after { content: "”"; color: var(--highlight); }
.quotes .author { margin-top: 1.2em; font-weight: 600; color: var(--highlight); }
.quotes .author + p { margin-top: 0; font-size: 0.9em; }
.numbers .amount { color: var(--highlight); }
.pricing .amount { margin-top: 0.25em; }
.pricing ul { padding: 0.4em 0; list-style: none; line-height: 1.8; }
.footer .inner > * + * { margin-top: 0.8em; }
