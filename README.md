# Downstream

A landing page builder where settings flow from wide screens to narrow ones, and the inspector shows which width each value came from. It runs in the browser with no server, and saves your work there.

It's written in Stet, whose pages are experimental. It has only been tried in Chromium.

    stet run --watch                 # serves it at http://127.0.0.1:8080, with Node 22.15 or later
    stet prove --thorough
    stet test --thorough --scripts   # needs Chromium and Python too
    stet release                     # writes the site to site/dist

## Using it

1. **Drop in blocks.** Drag one from the left into the preview, or click it to add it after the selected block. Double-click a block to change its words or its picture.
2. **Drag the preview's edge,** or pick Desktop, Tablet or Phone. You're always editing the breakpoint that the preview's width belongs to. The button beside those changes the breakpoints, and Compare shows them all at once.
3. **Adjust the layout.** Each setting says "Set here" or, say, "From Tablet". The bar under it has its value at every breakpoint, in the color of the one that it came from. The round arrow clears an override, and the button at the end of that line uses the value on all blocks.
4. **Export** gives you one HTML file, which has no scripts and loads nothing. It also lists any dead links and cramped blocks.

Ctrl+K or ⌘K lists the commands and their keys. The ⋯ menu saves the design to a file, or starts a blank page.

## Clicks, typing and touch

- **One click reaches the control that it was aimed at.** A tooltip never takes it. A number or a name that's been typed takes effect first, as its own step to undo, once the press is let go. A slider or a drag sends it as it begins.
- **Pixels are a whole number, with or without `px`,** in every field that takes them. One that's out of range goes to the nearest allowed. Anything else, or nothing, is refused with a message, and changes nothing. After Enter it stays in the field, to be put right. A refused number stops only Use on all blocks, and a click on any other control still counts. A new breakpoint's width that's out of range is refused, and doesn't go to the nearest.
- **Ctrl+Z in a field only ever gives it words that it has had.** In a block's content or the page's title, it undoes the design's last step, which straight after typing is all that was typed in that visit. In any other field it takes back what was typed in that visit, an Enter at a time, and does nothing else. Ctrl+Shift+Z and Ctrl+Y redo.
- **Scrolling never changes the design.** A finger sets a slider by going along it or tapping it, but not by stopping a panel that's still moving.

## Use on all blocks

Each setting in the inspector has this button. It takes the selected block's value at the breakpoint on show, inherited or not, and a number that's just been typed counts. If that's refused, the press changes no block. Each other block that has the setting, hidden or not, gets that value as an ordinary override there, in place of any that it had. These are left as they are:

- The selected block, and any other that already has the value there, inherited or not.
- A banner, if the value is more Columns than it can have.

It says how many blocks it changed, and names the setting and the breakpoint. It's one step to undo, or none if it changed nothing, and a typed number is a step of its own before that. The selection and the preview's width stay. It happens once, and ties nothing together. Until its message or a refusal has gone, toasts go over the preview, clear of the inspector.

## Dead links

Export checks each button and menu link in the file. One with blank words isn't in it. Pricing's plans share one link, which counts once, or not at all if there are no plans.

A link *shows* at a breakpoint if its block is shown there, and for a menu link, if Links is too. One that shows nowhere is never listed. Any other is dead for the first of these reasons that applies:

1. Its address is blank or `#`.
2. Its address is refused.
3. It names a block that isn't on the page. `#top` is good, in capitals too, since browsers take it to the top.
4. It names a block that's hidden at a breakpoint where the link shows. The reason names that block and each such breakpoint, widest first.

Export says how many are dead. If any are, it opens on their list, which is in the page's order, with a menu's links before its button. Choosing one takes you to its address field, and changes nothing. Dead links never stop a download, or alter the file.

A link's own field gives the same reasons, even while the link has no words or no plans. It gives the first three even if the link shows nowhere.

## Cramped blocks

Each block is judged at each breakpoint where it's shown, by its values there. The *test width* is the breakpoint's narrowest width from 320 up, or its edge if that's under 320. A block's *room* is the test width less twice Sides, and at most 1160. A *column* is the room, less the Gaps between columns, divided by Columns. Columns and limits are rounded down.

Three settings, in this order, are *cramped* when they're over their limit:

1. **Sides:** a tenth of the test width, less 8.
2. **Columns,** if the block has it: the most that leave a column at least ten times Text size. One is always allowed.
3. **Heading size:** the space divided by 0.6 times the letters, but never under 16. The space is a column for a banner, and the room otherwise. The letters are those of the longest word in the heading or brand name, as a reader sees them, but at least 10 for a banner, at least 14 otherwise, and at most 20.

Where a banner's picture is hidden, its Columns is never cramped, and its space is the room.

- In the inspector, a cramped setting gives the test width and its limit. The first in that order has a button that sets the limit.
- The outline names the breakpoints where each block is cramped.
- Export says how many blocks are cramped, and lists each block and breakpoint, in the page's order and then widest first. It opens on that list if there are entries and no dead links. Choosing one selects the block, previews the test width and focuses its first cramped setting. Warnings never stop a download, and while Export is open, toasts go at the top, clear of Download.

**Fit block** is in the inspector, and **Fit page** is beside the outline and in Export. Both are commands too. Fit goes from the second widest breakpoint to the narrowest, and judges the three settings in order, each after the changes so far. A cramped one gets an ordinary override at its limit, unless it already has one there. Fit says how many it added, and how many are still cramped, counting a setting once for each breakpoint. It's one step to undo, or none if it added nothing. Nothing is fitted unasked.

## Limits

- What's cramped is an estimate, which measures no real text. Wide letters, a word of over 20, or a long word outside the heading can still be split with no warning, and a block that's warned of may look fine.
- A word that can't fit is split across lines, in a button or a link too, so no words make the export scroll sideways from 320px up, unless a block is cramped. A single letter that's wider than its line can't be split, and is cut off at the edge of its button or the window.
- Touch has only been tried in Chromium's emulation.
- Other sites and pages aren't visited, so a link to one that's gone isn't listed.
- A browser that's killed can lose up to a minute of saves. They stay in its local storage all the same, where a rollback can find them.

You can also run into these, which haven't been mended:

- In a narrow window, double-clicking a block doesn't open its words while "Whole page" is chosen.
- On a touch screen, a preview width of four digits is cut short, as in "12…".
- A phone on its side has almost no room for the inspector or the preview.
- Typing the number that a setting inherits makes no override, though clicking an inherited choice does.
- If you enter a number, press Ctrl+Z and leave the field, the old number stays as an override.
- A preview width applies as it's typed, so typing 3000 and pressing Tab leaves it at 300.
- A typed edge stops at its neighbor, with no message.
- Shortcuts such as Delete run behind the ⋯ menu, but not in Export, where Ctrl+Z doesn't take back Fit page.
- The list of addresses has `#features-9` where the outline has "Feature row 2", and nothing warns of a link to the wrong block.
- Some links that can't work aren't listed as dead, such as a bare `mailto:` or `tel:`, `@halo.lamp` and `https://https://example.com`.
- After a rollback, a large design that can't be read can fill the storage and stop all saving. The editor has no way to discard it.

## The rules that it keeps

These are **proved** for every design. The proofs stop at the values that are worked out. They don't cover which change a click or a key asks for, what the editor shows, the text of the exported file, or how a browser draws it.

Values and where they come from:

- Every whole-pixel width belongs to exactly one breakpoint.
- A breakpoint has the next wider one's value, unless it overrides it.
- Setting or clearing an override changes no value on any wider screen, and leaves all the other overrides as they were.
- Clearing an override restores the inherited value. At the widest breakpoint, that's the block's default.
- An inherited value is traced to the nearest wider breakpoint that sets it, or else the widest.
- Every value is within its setting's range, and a banner has one column or two.

Breakpoints and blocks:

- No two breakpoints have exactly the same name, and no two blocks have the same id or the same name in the export.
- Adding, removing, renaming or moving a breakpoint leaves every other one's name, edge and overrides alone. Renaming or moving one keeps its own overrides too.
- An edge goes where it's asked to if there's room, and never the wrong way or too far.
- A breakpoint that's named after its edge, such as "800px", is renamed as that edge moves, unless the new name is taken. Any other name stays.
- Adding a breakpoint changes no value at any width. Removing one changes only the values that came from it, and so none on a wider screen.
- Adding, copying, moving, rewording or deleting a block leaves the other blocks' order, content and overrides alone.
- A new block has no overrides, a copy has its original's, and a deleted block leaves none behind. A deleted block's id is never given to a new one.
- None of those changes can crash, if it's given a position that exists and a value that's in range.
- Mending the breakpoints of a design from the first version keeps every edge and override, except that a banner's columns are cut to two.

The export:

- The widest breakpoint gets a value for every setting of every block.
- A narrower one gets just the values that differ from the next wider one's. So an override that repeats what it inherits is left out.
- Applied from widest to narrowest, as a browser applies them, those values give each width what was designed for it.
- A link that's accepted is a web, mail or phone address, or else starts with `#` or `/`. That it leads where she meant is only tested.
- A banner's picture is accepted only if its address holds the picture itself, and doesn't point elsewhere.

Dead links, given which addresses count as blank or refused:

- If a visitor at any width can see a link that's dead there for one of the four reasons, it's in the list, once. No other link is.
- The list is in the page's order, with a menu's links before its button.
- Each link is given the first reason that applies. If it leads to a hidden block, the reason names that block, and just the breakpoints where the link shows and the block doesn't, widest first.

Cramped blocks, given the length of each heading's longest word:

- The test width and the three limits are as they're given above, and a limit that's offered is within its setting's range.
- The list has each block and breakpoint where something is cramped, once, and no other. It's in the page's order and then widest first, and each has just its cramped settings, in order.
- Fit only adds overrides, to the blocks asked for. It never changes an existing one or the widest breakpoint, and never makes a value larger.
- At each narrower breakpoint, it adds an override just where a setting that has none would inherit more than its limit, and sets it to that limit.
- After Fit, those blocks' settings are cramped only at the widest breakpoint or where they were already overridden, and fitting again changes nothing.

Use on all blocks:

- It adds or replaces overrides only for that setting, and only at one breakpoint. It removes none, and changes no value on a wider screen.
- Just the blocks that have the setting, and a different value there, get the selected block's value as an override. A banner is skipped if that's over 2 Columns. The selected block is left as it is.
- Afterward, every block that has the setting has that value there, apart from skipped banners, and doing it again changes nothing.
- Its two counts are those of the blocks that it changed and the banners that it skipped.

These are **checked at run time**:

- A design that's read from a file or from the browser has to have ordered edges, good names, values in range and distinct ids, or it's refused.
- A typed name is checked for its length and its spacing.
- A control has to pass a position that exists and a value that's in range. If one didn't, that click or key would fail and change nothing.

These are **only tested**:

- That the controls edit the breakpoint that's on show, and that the inspector and the export dialog show what the rules worked out. One test compares the inspector's Gap with a plain model, through four fixed sessions of random edits.
- Writing the chosen values as CSS. A test reads that text back after random edits.
- That each setting has its effect, and that the export is laid out as the preview is. A script changes every setting of each of the sample's eight blocks, and measures both pages in Chromium, on both sides of each edge.
- That the export has no script and loads nothing. Tests put hostile text in every field of every kind of block, including a picture's address and description, and allow only the tags, attributes and addresses on a list.
- That a link leads to the site or the mailbox that was typed, how its address is trimmed, and that a good link or picture reaches the file at all.
- That the links which are checked are those in the file. A test compares the list with what visitors would find in the HTML and CSS of random pages.
- The wording of a dead link's entry, that choosing it reaches its field and changes nothing, and that Download stays in sight.
- Finding a heading's longest word, and the two counts that Fit gives. A test compares the warnings and Fit with a plain model, on random pages.
- That the inspector, the outline and Export show what's cramped, that choosing an entry reaches its setting, and that Fit is one step to undo.
- That Use on all blocks is given the selected block, the breakpoint on show and a number that's just been typed, and is one step to undo. So are its message, its place in the row, and reaching it by keyboard.
- That the estimate is good enough for the words that new blocks start with. A script fits one block of each kind, and finds no word of the export split in Chromium at 320, 390 or 640px.
- That long words stay on the page. A script fills every field with them, and measures the export at nine widths. Nothing may stick out of its card or its column, or be split if it has room.
- That no tooltip keeps the pointer from a control, and that a click or a tap straight after typing does what it would after Enter.
- How pixels are read and refused, what Ctrl+Z does in a field, and that a swipe over the inspector changes nothing. Stopping a moving panel with a finger was only tried by hand.
- That a saved design reads back the same, that names are tidied, which ones look alike, and which names an old design is given.
- Dragging, Undo, files, pictures, full storage, working in two tabs, and keeping what's half typed.

## Where the brief is silent

The owner has decided all of these.

- A real difference is a value that differs from the next wider breakpoint's, whether or not it can be seen. So a hidden block's layout is exported.
- Moving an edge isn't an edit at one breakpoint, and doesn't ask first, though it hands widths to the wider neighbor or takes them from it.
- Look-alike letters from two alphabets count as different, so "Desktop" with a Cyrillic o is accepted beside "Desktop".
- The export names no language, since a wrong one is worse than none.
- A banner's Gap is drawn exactly.
- A banner is left as it is when 3 or 4 Columns is used on all blocks.
- Words, pictures, colors and the list of blocks belong to the whole page, and not to a breakpoint. To drop a block from phones alone, hide it there.
- A new picture starts with no description, even if the last one had one.
- A new block has no overrides. The sample has some, to show how they flow.
- An override that repeats its inherited value stays in the design, and is exported once the wider value changes.
- An edge that's moved past the preview's width pushes that along, so you go on editing the same breakpoint.
- Removing a breakpoint discards its overrides, so narrower ones stop inheriting them.
- A no-break space ends a heading's word, though a browser won't break a line there. A character that can't be seen, such as a soft hyphen, isn't a letter and doesn't end a word.
- A page has up to six breakpoints, and can be previewed from 240 to 2560 pixels.
- A breakpoint's name has 1 to 20 characters. A run of spaces in one becomes a single space, as a browser would draw it. A typed name is refused if it differs from another only in unseen characters, or in how an accent is encoded, though a saved design that has such a pair still opens.
- A link with no scheme has to start with `#`, `/`, or a site or a mailbox that has a dot in it. So `pricing.html` is taken for a site, and another page of yours is `/pricing.html`.
- A design that the first version saved is mended as it's opened. A blank or repeated name becomes "Unnamed", a long one is cut short, and a banner gets at most two columns. The first version can't open what this one saves.
- If a file's ids have run out, the design still opens, but takes no more blocks.
- Words are saved as they're typed. A name or a number is saved at Enter, or as you go on to something else. Escape closes the breakpoint editor without it.
- If a save fails, as it does once pictures fill the browser's 5 MB, the tab says "Not saved" and the browser asks before you leave. If another tab saves meanwhile, its work is kept, and this tab's can only go to a file.
- If the saved design can't be read, as after a rollback, the editor starts from the sample. The ⋯ menu saves the last such design to a file, even after you've edited the sample.
- Undo goes back 200 steps. One drag of a slider is a step, and so are all the keys in one visit to a slider or a field of words. A reload, or a change in another tab, clears them.

## The code

| Where | What |
|-|-|
| site/src/rules | The design and its claims, with no vars or views. Start at cascade.stet, and then differences.stet, dead_links.stet, cramped.stet, fit.stet and use_on_all.stet |
| site/src/export | Turns a design into elements, CSS and HTML. The preview uses the same elements and CSS, with container queries in place of media queries |
| site/exported.css | The styles that every exported page shares |
| site/src/state | What the editor holds, and the changes that can be made to it |
| site/src/views | What it draws |

It uses Stet's look, panes and their divider, sortable and its dragging, data_table, code_view, undo, uploads, icons, dialog, toasts, tabs, menus, tooltips, shortcuts and combobox. It leaves these parts that might have fitted:

- zoomable pans a picture of a fixed size, but the preview has to reflow and scroll as a window does.
- themed colors what's on screen by the editor's own variables, but the preview has to use the very CSS that's exported.
- The menus' Popover closes at a press elsewhere, which lost what was being typed in the breakpoint editor.
