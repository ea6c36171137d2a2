# Reviews

## 2027-01-08, at d8b81a2

Tried in Chromium, on the built page, with real mouse and key events:

- 25 random designs of up to six breakpoints, with odd text, against a separate model of values, repeats, dead links, cramped blocks, Fit and Use on all blocks. Each downloaded export was measured against its preview on both sides of every edge. All agreed.
- 40 odd addresses, control characters in a heading, and design files that were cut short, broke a rule or had run out of ids.
- Pictures until storage was full, a rollback, two tabs, closing a tab while typing, dragging, double clicks and 200 blocks.

No proved rule failed, and no saved work was lost. The three bugs are all in the inspector.

### Bugs, worst first

Each starts from the sample, with its Banner selected, in a window of 1440 by 900. Undo takes back each wrong change.

1. **The "Use on all blocks" tooltip covers the number field and takes its click, so what's typed next runs as shortcuts.**
   - Input: on Phone, type 48 in Top and bottom, and click its "Use on all blocks". To correct the number, move the pointer down to the field, click, type 16 and press Enter.
   - Right: the Banner has 16 on Phone. A click on a field should reach it, and a number that's meant for Phone shouldn't lead to editing Desktop.
   - Seen: the tooltip lay over the field, and stayed for as long as the pointer was there. The click only closed it. The 1 switched the editor to Desktop, and Phone kept 48. Clicking the field and typing 16 again then changed **Desktop** from 88 to 16. Pressing Delete in place of typing **deleted the Banner**.
   - The click is also lost after just resting the pointer on the button on the way to the field.
2. **A number that's refused doesn't stop "Use on all blocks", which spreads the old value.**
   - Input: on Desktop, type `36px` in Heading size, as the bar under the field writes sizes. Click its "Use on all blocks".
   - Right: every block gets 36, or else none changes. The ticket says that what she has just typed counts, and 68 is the value that she was replacing.
   - Seen: the other seven blocks all got **68**. The page said both "This isn't valid" and "changed 7 blocks". With `48.5` or an empty field, the press goes ahead on the old value too.
3. **A click is lost if it follows a typed number that brings or ends a warning.** The last ticket's closing note mentions this, but README.md doesn't.
   - Input: on Phone, type 30 in Sides. Without pressing Enter, click Right under Alignment.
   - Right: Sides is 30 and Alignment is Right, as they are if Enter is pressed first. README.md says that a number is saved "as you go on to something else".
   - Seen: Sides was 30, but Alignment stayed Center, with no message. Typing 60 in Heading size and clicking Hidden under Picture loses that click too.

### For the owner to decide

- **Typing the inherited number doesn't hold it.** On Phone, type 56 over the Banner's inherited Top and bottom of 56, and press Enter. It still says "From Tablet", so setting Tablet to 100 changes Phone too. Clicking an inherited choice, such as Left, does make an override.
- **Ctrl+Z in a number field leaves an override behind.** On Phone, type 10 in the Banner's Gap, and press Enter, Ctrl+Z and Tab. It's 32 again, but says "Repeats Tablet", so it no longer follows Tablet.
- **After a rollback, a large unreadable design stops all saving.** With one of 2.7 MB, even a blank page is "Not saved", and saving the unreadable page to a file doesn't free the room. The editor has no way to discard it.
- **Some links that can't work aren't listed as dead:** `mailto:` or `tel:` with nothing after it, `@halo.lamp`, which is exported as a mailbox, and `https://https://example.com`. None meets the four reasons.
- **A preview width that's too large can end on Phone.** Typing 3000 and pressing Tab leaves the preview at 300.
