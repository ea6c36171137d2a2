# Downstream

A landing page builder where settings flow from wide screens to narrow ones, and the inspector shows which width each value came from. It runs in the browser with no server, and saves your work there.

It's written in Stet, whose pages are experimental. It has only been tried in Chromium.

    stet run --watch                 # serves it at http://127.0.0.1:8080, with Node 22.15 or later
    stet prove --thorough
    stet test --thorough --scripts   # needs Chromium and Python too
    stet release                     # writes the site to site/dist

## Using it

1. **Drop in blocks.** Drag one from the left into the preview, or click it to add it after the selected block. Double-click a block to change its words or its picture.
2. **Drag the preview's edge,** or pick Desktop, Tablet or Phone. You're always editing the breakpoint that the preview's width belongs to. The button beside those changes the breakpoints, and Compare shows them all at once.
3. **Adjust the layout.** Each setting says "Set here" or, say, "From Tablet". The bar under it has its value at every breakpoint, in the color of the one that it came from. The round arrow clears an override.
4. **Export** gives you one HTML file, which has no scripts and loads nothing.

Ctrl+K or ⌘K lists the commands and their keys. The ⋯ menu saves the design to a file, or starts a blank page.

## The rules that it keeps

These are **proved** of the code in site/src/rules, for every design:

- Every whole-pixel width belongs to exactly one breakpoint.
- A breakpoint has the next wider one's value, unless it overrides it.
- Setting or clearing an override, or removing a breakpoint, changes no value on any wider screen. Setting or clearing one leaves all the other overrides as they were.
- Clearing an override restores the inherited value. At the widest breakpoint, that's the block's default.
- Adding a breakpoint changes no value at any width.
- The source that's worked out for an inherited value is the nearest wider breakpoint that sets it, or else the widest.
- The values chosen for export at a narrower breakpoint are exactly those that differ from the next wider one's. So an override that repeats what it inherits is left out.
- If those values are read as a browser reads them, where the last match wins, each width gets the values that were designed for it.

These are **only tested**:

- That the controls edit the breakpoint that's on show, and that the inspector and the export dialog show what the rules worked out.
- Listing every block's settings for the export, and writing the chosen values as CSS. A test reads that text back after random edits.
- That the export is laid out as the preview is. A script compares the sample's two layouts in Chromium, on both sides of each edge.
- That typed text and links can't put markup or a script in the export.
- Dragging, Undo, saving, files, pictures and working in two tabs.

## Where the brief is silent

- Words, pictures, colors and the list of blocks belong to the whole page, and not to a breakpoint. To drop a block from phones alone, hide it there.
- A new block has no overrides. The sample has some, to show how they flow.
- An override that repeats its inherited value stays in the design, and is exported once the wider value changes.
- A hidden block's other differences are still exported, since a narrower width may show it again and inherit them.
- Moving a breakpoint's edge hands widths to its wider neighbor or takes them from it, and changes neither's values. Removing a breakpoint discards its overrides, so narrower ones stop inheriting them.
- A page has up to six breakpoints, and can be previewed from 240 to 2560 pixels.
- A reload, or a change in another tab, clears the history that Undo uses.

## The code

| Where | What |
|-|-|
| site/src/rules | The design and its claims, with no vars or views. Start at cascade.stet, and then differences.stet |
| site/src/export | Turns a design into elements, CSS and HTML. The preview uses the same elements and CSS, with container queries in place of media queries |
| site/exported.css | The styles that every exported page shares |
| site/src/state | What the editor holds, and the changes that can be made to it |
| site/src/views | What it draws |

It uses Stet's look, panes and their divider, sortable and its dragging, data_table, code_view, undo, uploads, icons, dialog, toasts, tabs, menus, tooltips, shortcuts and combobox. It leaves these parts that might have fitted:

- zoomable pans a picture of a fixed size, but the preview has to reflow and scroll as a window does.
- themed colors what's on screen by the editor's own variables, but the preview has to use the very CSS that's exported.
- The menus' Popover closes at a press elsewhere, which lost what was being typed in the breakpoint editor.
