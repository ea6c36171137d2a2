# Downstream

Downstream builds one landing page that works on monitors, tablets and phones. You design it wide, and then adjust it at *breakpoints*, the widths where its layout changes. A narrower breakpoint inherits each setting from the next wider one, until you *override* it there, and the inspector shows where each value came from. The export is one HTML file, whose style rules hold only the real differences between widths.

It runs in the browser with no server, and saves your work there.

## Start it, and export a page

With Stet and Node 22.15 or later, run this in the project's folder, and open http://127.0.0.1:8080.

    stet run --watch

A first visit shows a sample page, with its Banner selected. To bring the Banner's picture closer to its words on phones alone:

1. Click **Phone**, above the preview. In the inspector, on the right, Gap is 32 and says "From Tablet".
2. Type `10` in Gap's field, and press Enter. It now says "Set here", and the bar under it has 64px for Desktop, 32px for Tablet and 10px for Phone.
3. Click **Export**, and then **Download index.html**.

Under `@media (max-width: 639px)`, that file has this rule. The `--gap` line is yours, and the others are the sample's overrides.

```css
  .banner-2 {
    --columns: 1;
    --gap: 10px;
    padding-inline: 20px;
    text-align: center;
  }
```

Click the round arrow beside Gap to clear your override, and the next export won't have that line.

To build your own page, start a blank one from the ⋯ menu, which also saves the design to a file. Drag a block from the left into the preview, or click it to add it after the selected block. Double-click a block to change its words or its picture. Drag the preview's edge to try any width, or click Compare to see every breakpoint at once. Ctrl+K or ⌘K lists the commands and their keys.

## What is proved, and what is only tested

These are **proved** for every design:

- **Values.** Every whole-pixel width belongs to exactly one breakpoint. Values are inherited, traced to their source and kept in range as the rules below say. Setting or clearing an override changes no wider screen and no other override, and clearing one restores the inherited value.
- **Breakpoints.** A change to one leaves the others' names, edges and overrides alone. Adding a breakpoint changes no value, and removing one changes only the values that came from it. An edge goes where it's asked to if there's room, and never the wrong way or too far. A name follows its edge as the rules say, and no two names are exactly the same.
- **Blocks.** A change to one leaves the others' order, content and overrides alone. New, copied and deleted blocks follow their rules, and no two have the same id or the same name in the export. No change to a value, a breakpoint or a block can crash, given a position that exists and a value that's in range.
- **Old designs.** Mending one from the first version keeps every edge and override, apart from a banner's extra columns.
- **The export's values.** The widest breakpoint gets every value, and a narrower one gets just its real differences. Applied as a browser applies them, they give each width what was designed for it.
- **Addresses.** A link that's accepted is a web, mail or phone address, or starts with `#` or `/`. A picture is accepted only if its address holds the picture itself.
- **Dead links.** Given which addresses count as blank or refused, the list has just the links that a visitor at some width would find dead for one of the four reasons. Each is there once, in order, with its first reason.
- **Cramped blocks.** Given the length of each heading's longest word, the test width, the limits and the list follow their rules, and a limit that's offered is in range. Fit adds just the overrides that its rule gives, and never makes a value larger. The blocks that it fits are then cramped only at the widest breakpoint or in settings that were already overridden, and fitting again changes nothing.
- **Use on all blocks.** It changes just the overrides that its rule gives, and no wider screen. Its two counts are right, and doing it again changes nothing.

Some things are **checked as the editor runs**. A saved design is refused unless it has ordered edges, good names, values in range and distinct ids. A typed name is checked for its length and its spacing. A click or a key that asked for a missing position or a value out of range would fail, and change nothing.

The proofs stop at the values that are worked out, so the rest is **only tested**:

- **The editor.** Tests work it in a browser to see which change a click, a key or a touch asks for, and what it then shows. That covers typing, dragging, Undo, files, pictures, full storage and two tabs. One compares the inspector's Gap with a plain model, through four fixed sessions of random edits. Stopping a moving panel with a finger was only tried by hand.
- **The exported text.** Tests read its CSS back after random edits, and compare the dead links with what visitors would find in it. Others see that a good link or picture reaches the file at all. To check that it has no scripts and loads nothing, they put hostile text in every field, and allow only the tags, attributes and addresses on a list.
- **How the export is drawn.** A script measures it in Chromium. It changes every setting of the sample's eight blocks, and compares the export with the preview on both sides of each edge. It also checks that Fit leaves no word of a new block split at 320, 390 or 640px, and that long words stay in their place at nine widths.
- **Reading text.** Tests cover how pixels are read, how names are tidied and compared, which names an old design is given, and that a saved design reads back the same. They also cover finding a heading's longest word, and that a link leads where it was meant to.
- **Fit's two counts.** A test compares these, and the warnings, with a plain model on random pages.

## The rules

### Settings

- You always edit the breakpoint that the preview's width belongs to. That width can be from 240 to 2560 pixels.
- A breakpoint has the next wider one's value unless it overrides it, and the widest has the block's default. An inherited value is traced to the nearest wider breakpoint that sets it, or else the widest. The bar under a setting gives each value the color of its source.
- Every value is within its setting's range. A banner has one column or two, so it's left as it is when 3 or 4 Columns is used on all blocks. Its Gap is drawn exactly.

### Breakpoints

- The button beside the breakpoints changes them, and a page can have up to six.
- A name has 1 to 20 characters, and a run of spaces in it becomes one space. A typed name is refused if it's the same as another, or differs only in unseen characters or in how an accent is encoded, though a saved design whose names differ only in those ways still opens. Look-alike letters from two alphabets count as different.
- A breakpoint that's named after its edge, such as "800px", is renamed as that edge moves, unless the new name is taken. Any other name stays.
- Renaming a breakpoint or moving its edge keeps its overrides. Moving an edge isn't an edit at one breakpoint, and doesn't ask first, though it hands widths to the wider neighbor or takes them from it. An edge that passes the preview's width pushes that along, so you go on editing the same breakpoint.
- Removing a breakpoint discards its overrides, so narrower ones stop inheriting them.

### Blocks

- Words, pictures, colors and the list of blocks belong to the whole page. To drop a block from phones alone, hide it there.
- A new block has no overrides, though the sample's blocks have some. A copy has its original's, and a deleted block leaves none behind.
- A deleted block's id is never given to a new one. If a file's ids have run out, the design still opens, but takes no more blocks.
- A new picture starts with no description, even if the last one had one.

### Typing, clicks and touch

- Words are saved as they're typed. A name or a number takes effect at Enter, or as you go on to something else: once a press is let go and before its click, or as a slide or a drag begins. Escape closes the breakpoint editor without it.
- One click reaches the control that it was aimed at, and a tooltip never takes it.
- Pixels are a whole number, with or without `px`. One that's out of range goes to the nearest allowed, except that a new breakpoint's width is refused.
- Anything else, or nothing, is refused with a message, and changes nothing. After Enter it stays in the field, to be put right. A refused number stops only Use on all blocks, so a click on any other control still counts.
- Scrolling never changes the design. A finger sets a slider by going along it or tapping it, but not by stopping a panel that's still moving.

### Undo

- Undo goes back 200 steps. A reload, or a change in another tab, clears them.
- One drag of a slider is a step, and so are all the keys in one visit to a slider or a field of words. Fit and Use on all blocks are one step each, or none if they change nothing. A typed name or number is its own step, before that of the click which sent it.
- Ctrl+Z only ever gives a field words that it has had. In a block's content or the page's title, it undoes the design's last step. In any other field it takes back what was typed in that visit, an Enter at a time, and does nothing else. Ctrl+Shift+Z and Ctrl+Y redo.

### Use on all blocks

Each setting has this button at the end of its line. It takes the selected block's value at the breakpoint on show, inherited or not, and a number that's just been typed counts. Each other block that has the setting, hidden or not, gets that value as an ordinary override there, in place of any that it had. A block that already has the value there, inherited or not, is left as it is.

It happens once, and ties nothing together. The selection and the preview's width stay. Its message names the setting and the breakpoint, and counts the blocks that it changed and the banners that it skipped. Until that message or a refusal has gone, toasts go over the preview, clear of the inspector.

### Export

- The file has no scripts and loads nothing. It names no language, since a wrong one is worse than none.
- A real difference is a value that differs from the next wider breakpoint's, whether or not it can be seen, so a hidden block's layout is exported. An override that repeats its inherited value is left out, but stays in the design, and is exported once the wider value changes.
- Export counts and lists the dead links and the cramped blocks. It opens on the dead links if there are any, and otherwise on any cramped blocks. Neither stops a download or alters the file. While Export is open, toasts go at the top, clear of Download.

### Links

A link with no scheme has to start with `#`, `/`, or a site or a mailbox that has a dot in it. So `pricing.html` is taken for a site, and another page of yours is `/pricing.html`.

Export checks each button and menu link in the file. One with blank words isn't in it. Pricing's plans share one link, which counts once, or not at all if there are no plans.

A link *shows* at a breakpoint if its block is shown there, and for a menu link, if Links is too. One that shows nowhere is never listed. Any other is *dead* for the first of these reasons that applies:

1. Its address is blank or `#`.
2. Its address is refused.
3. It names a block that isn't on the page. `#top` is good, in capitals too.
4. It names a block that's hidden at a breakpoint where the link shows. The reason names that block and each such breakpoint, widest first.

The list is in the page's order, with a menu's links before its button. Choosing an entry takes you to its address field, and changes nothing. That field gives the same reasons, even while the link has no words or no plans, and gives the first three even if the link shows nowhere.

### Cramped blocks

Each block is judged at each breakpoint where it's shown, by its values there. The *test width* is the breakpoint's narrowest width from 320 up, or its edge if that's under 320. A block's *room* is the test width less twice Sides, and at most 1160. A *column* is the room, less the Gaps between columns, divided by Columns. Columns and limits are rounded down.

Three settings, in this order, are *cramped* when they're over their limit:

1. The limit for **Sides** is a tenth of the test width, less 8.
2. The limit for **Columns**, if the block has it, is the most that leave a column at least ten times Text size. One is always allowed.
3. The limit for **Heading size** is the space divided by 0.6 times the letters, but never under 16. The space is a column for a banner, and the room otherwise. The letters are those of the longest word in the heading or brand name, as a reader sees them, but at least 10 for a banner, at least 14 otherwise, and at most 20.

Where a banner's picture is hidden, its Columns is never cramped, and its space is the room. A no-break space ends a word, though a browser won't break a line there. A character that can't be seen, such as a soft hyphen, isn't a letter and doesn't end a word.

In the inspector, a cramped setting gives the test width and its limit, and the first has a button that sets the limit. The outline names the breakpoints where each block is cramped. Export lists each such block and breakpoint with its cramped settings, in the page's order and then widest first. Choosing an entry selects the block, previews the test width and focuses its first cramped setting.

**Fit block** is in the inspector, and **Fit page** is beside the outline and in Export. Both are commands too, and nothing is fitted unasked. Fit goes from the second widest breakpoint to the narrowest, and judges the three settings in order, each after the changes so far. A cramped one gets an ordinary override at its limit, unless it already has one there. Fit says how many it added, and how many are still cramped, counting a setting once for each breakpoint.

### Saving

- If a save fails, as it does once pictures fill the browser's 5 MB, the tab says "Not saved", and the browser asks before you leave. If another tab saves meanwhile, its work is kept, and this tab's can only go to a file.
- If the saved design can't be read, as after a rollback to an older Downstream, the editor starts from the sample. The ⋯ menu saves the last such design to a file, even after you've edited the sample.
- A design that the first version saved is mended as it's opened. A blank or repeated name becomes "Unnamed", a long one is cut short, and a banner's extra columns go. The first version can't open what this one saves.

## Limits

- It's written in Stet, whose pages are experimental. It has only been tried in Chromium, and touch only in Chromium's emulation.
- What's cramped is an estimate, which measures no real text. Wide letters, a word of over 20, or a long word outside the heading can still be split with no warning, and a block that's warned of may look fine.
- A word that can't fit is split across lines, in a button or a link too, so no words make the export scroll sideways from 320px up, unless a block is cramped. A single letter that's wider than its line can't be split, and is cut off at the edge of its button or the window.
- Other sites and pages aren't visited, so a link to one that's gone isn't listed.
- A browser that's killed can lose up to a minute of saves. They stay in its local storage all the same, where a rollback can find them.

You can also run into these, which haven't been mended:

- In a narrow window, double-clicking a block doesn't open its words while "Whole page" is chosen.
- On a touch screen, a preview width of four digits is cut short, as in "12…".
- A phone on its side has almost no room for the inspector or the preview.
- Typing the number that a setting inherits makes no override, though clicking an inherited choice does.
- If you enter a number, press Ctrl+Z and leave the field, the old number stays as an override.
- A preview width applies as it's typed, so typing 3000 and pressing Tab leaves it at 300.
- A typed edge stops at its neighbor, with no message.
- Shortcuts such as Delete run behind the ⋯ menu, but not in Export, where Ctrl+Z doesn't take back Fit page.
- The list of addresses has `#features-9` where the outline has "Feature row 2", and nothing warns of a link to the wrong block.
- Some links that can't work aren't listed as dead, such as a bare `mailto:` or `tel:`, `@halo.lamp` and `https://https://example.com`.
- After a rollback, a large design that can't be read can fill the storage and stop all saving. The editor has no way to discard it.

## The code

These commands check it and ship it.

    stet prove --thorough
    stet test --thorough --scripts   # needs Chromium and Python too
    stet release                     # writes the site to site/dist

| Where | What |
|-|-|
| site/src/rules | The design and its claims, with no vars or views. Start at cascade.stet, and then read differences.stet, dead_links.stet, cramped.stet, fit.stet and use_on_all.stet |
| site/src/export | Turns a design into elements, CSS and HTML. The preview uses the same elements and CSS, with container queries in place of media queries |
| site/exported.css | The styles that every exported page shares |
| site/src/state | What the editor holds, and the changes that can be made to it |
| site/src/views | What it draws |
| site/src/helpers | What the tests share. The tests themselves are beside their subjects, and those of the whole editor are in site/src |
| test | The script that measures exported pages in Chromium |

It uses Stet's look, panes and their divider, sortable and its dragging, data_table, code_view, undo, uploads, icons, dialog, toasts, tabs, menus, tooltips, shortcuts and combobox. It leaves these parts that might have fitted:

- zoomable pans a picture of a fixed size, but the preview has to reflow and scroll as a window does.
- themed colors what's on screen by the editor's own variables, but the preview has to use the very CSS that's exported.
- The menus' Popover closes at a press elsewhere, which lost what was being typed in the breakpoint editor.
