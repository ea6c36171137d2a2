# Reviews

## 2027-01-08, at d8b81a2

Tried in Chromium, on the built page, with real mouse and key events:

- 25 random designs of up to six breakpoints, with odd text, against a separate model of values, repeats, dead links, cramped blocks, Fit and Use on all blocks. Each downloaded export was measured against its preview on both sides of every edge. All agreed.
- 40 odd addresses, control characters in a heading, and design files that were cut short, broke a rule or had run out of ids.
- Pictures until storage was full, a rollback, two tabs, closing a tab while typing, dragging, double clicks and 200 blocks.

No proved rule failed, and no saved work was lost. The three bugs are all in the inspector.

### Bugs, worst first

Each starts from the sample, with its Banner selected, in a window of 1440 by 900. Undo takes back each wrong change.

1. **The "Use on all blocks" tooltip covers the number field and takes its click, so what's typed next runs as shortcuts.**
   - Input: on Phone, type 48 in Top and bottom, and click its "Use on all blocks". To correct the number, move the pointer down to the field, click, type 16 and press Enter.
   - Right: the Banner has 16 on Phone. A click on a field should reach it, and a number that's meant for Phone shouldn't lead to editing Desktop.
   - Seen: the tooltip lay over the field, and stayed for as long as the pointer was there. The click only closed it. The 1 switched the editor to Desktop, and Phone kept 48. Clicking the field and typing 16 again then changed **Desktop** from 88 to 16. Pressing Delete in place of typing **deleted the Banner**.
   - The click is also lost after just resting the pointer on the button on the way to the field.
2. **A number that's refused doesn't stop "Use on all blocks", which spreads the old value.**
   - Input: on Desktop, type `36px` in Heading size, as the bar under the field writes sizes. Click its "Use on all blocks".
   - Right: every block gets 36, or else none changes. The ticket says that what she has just typed counts, and 68 is the value that she was replacing.
   - Seen: the other seven blocks all got **68**. The page said both "This isn't valid" and "changed 7 blocks". With `48.5` or an empty field, the press goes ahead on the old value too.
3. **A click is lost if it follows a typed number that brings or ends a warning.** The last ticket's closing note mentions this, but README.md doesn't.
   - Input: on Phone, type 30 in Sides. Without pressing Enter, click Right under Alignment.
   - Right: Sides is 30 and Alignment is Right, as they are if Enter is pressed first. README.md says that a number is saved "as you go on to something else".
   - Seen: Sides was 30, but Alignment stayed Center, with no message. Typing 60 in Heading size and clicking Hidden under Picture loses that click too.

### For the owner to decide

- **Typing the inherited number doesn't hold it.** On Phone, type 56 over the Banner's inherited Top and bottom of 56, and press Enter. It still says "From Tablet", so setting Tablet to 100 changes Phone too. Clicking an inherited choice, such as Left, does make an override.
- **Ctrl+Z in a number field leaves an override behind.** On Phone, type 10 in the Banner's Gap, and press Enter, Ctrl+Z and Tab. It's 32 again, but says "Repeats Tablet", so it no longer follows Tablet.
- **After a rollback, a large unreadable design stops all saving.** With one of 2.7 MB, even a blank page is "Not saved", and saving the unreadable page to a file doesn't free the room. The editor has no way to discard it.
- **Some links that can't work aren't listed as dead:** `mailto:` or `tel:` with nothing after it, `@halo.lamp`, which is exported as a mailbox, and `https://https://example.com`. None meets the four reasons.
- **A preview width that's too large can end on Phone.** Typing 3000 and pressing Tab leaves the preview at 300.

## 2027-01-08, a second review, at 67a6512

The code is as it was for the review above, so its three bugs are still open. This one looked elsewhere, in Chromium, on the built page. Touch was emulated, and no real tablet was tried.

- Touch, narrow and short windows, Compare with six breakpoints, the command palette, shortcuts while a dialog or menu is open, and reordering by keyboard.
- The Content panel: moving and removing items, the list of addresses, Japanese input, and a heading of 100,000 letters.
- Pictures that were rotated, cut short, empty or one pixel high, design files in other encodings, a first-version design, and storage that was blocked or cleared.
- 162 random edits to breakpoints, blocks and overrides, against a separate model. All agreed.
- 1,360 random clicks, keys and resizes, in eight sessions. Nothing crashed, and undoing and then redoing each session gave back its first and last designs.

No proved rule failed.

### Bugs, worst first

Each starts from the sample, with its Banner selected. The Undo button takes back the wrong changes in 1 and 2, but only if she notices them before a reload.

1. **Scrolling the inspector with a finger changes the design, with no message.**
   - Input: on a touch screen of 1180 by 820, pick Phone. Put a finger on the track of the Top and bottom slider, about three quarters of the way along, and swipe straight up to reach the lower settings.
   - Right: the inspector scrolls and nothing changes, as when the swipe starts just above the slider. She only scrolled.
   - Seen: it scrolled, and the Banner's Top and bottom on Phone went from an inherited 56 to an override of **155**, which was saved. The same swipe carried that row out of sight. It happens at 820 by 1100 and 390 by 800 too, and the Banner has five such sliders.
2. **Ctrl+Z in a field joins deleted words onto other words, even another plan's.**
   - Input: select Pricing, and open Content. Select the first plan's Price, `$79`, and press Backspace. Click Remove on that plan. Then click in Price or Heading, and press Ctrl+Z.
   - Right: the removed plan comes back, or nothing happens. The Halo plan was never edited, so it keeps `$139`.
   - Seen: Halo's price became **`$139$79`**, which was saved and exported. Moving the second plan up, in place of removing the first, does the same.
   - A shorter way: in Navigation, empty the first link's address, pick `#invitation-7` from its list, and press Ctrl+Z. It became `#invitation-7#features-3`, which is dead.
3. **A long word in a button or a menu link makes the exported page wider than a phone.**
   - Input: make the Banner's Button `reservations@grandhotelbudapest.com`. Export, and open the file at 390px.
   - Right: the page stays 390 wide. README.md says that a long word outside the heading can be split, and in the Banner's Text it is.
   - Seen: the button ran off the screen, and the page was **422** wide, so it scrolls sideways. The preview shows the button cut off, and Export says "No blocks are cramped".
   - A Footer link of `customerservice@halosunriselamps.co.uk` makes the page 367 wide at 360px. At 640px, a Pricing button of `Vertragsabschluss` sticks 24px out of each card.
4. **In a narrow window, double-clicking a block may not open its words.**
   - Input: in a window of 900 by 900, choose "Whole page", and double-click the Banner in the preview.
   - Right: its Content fields show. README.md says "Double-click a block to change its words or its picture".
   - Seen: "Whole page" stayed, and no fields showed.
5. **On a touch screen, the preview's width can't be read.**
   - Input: open the editor on a touch screen of 1180 by 820, or 390 by 664.
   - Right: the width field says 1280, as it does with a mouse.
   - Seen: it says "12…". Three digits fit.

### For the owner to decide

- **A typed edge stops at its neighbor, with no message.** Type 600 for Tablet and then 400 for Phone, from the top down, and Tablet ends at 640. Only the field's changed number shows it.
- **Shortcuts run behind the ⋯ menu, but not in Export.** With the menu open, Delete deletes the selected block. In Export, Ctrl+Z doesn't take back Fit page.
- **The list of addresses doesn't use the outline's names.** Add a Feature row, and it's "Feature row 2" in the outline but `#features-9` in the list. A link to the wrong row isn't dead, so nothing warns of it.
- **A phone on its side has almost no inspector.** At 844 by 340 it starts 70px high, with the preview's page about as small.
