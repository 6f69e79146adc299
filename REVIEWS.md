# Reviews

## 2027-01-08, at eb40ccb

### What was tried

- **The built server:** a visitor's and a potter's calls, widths outside the limits, eight potters filling their limits with 16 calls at a time, and a kill and restart. 1,200 random holds on both scales agreed with a separately written model. With 4,000 plans and 8,000 tiles, each list came in under 0.2 s.
- **The page, in scenes:** odd numbers and names, double clicks, lost and repeated saves, reordering a half-typed hold, another device's change during a move, a second potter on one device, and random steps. Half-typed work was taken through reloads, Back, a change of scale, and changes to what it started from.
- **The page, in Chromium:** widths from 360 to 1280 pixels, printing, and crowded plans. With 500 plans and 1,000 tiles, each screen opened in about a second or less.

No wrong figure turned up, and no way to change what's someone else's.

### Bugs

The cases use a recipe with hour-long tiles of 4, 6 and 8 mm at 1040 °C, 10, 12 and 17 mm at 1080 °C, and 5 mm at 1130 °C. Ann's plan holds for 120 minutes at 1050 °C, 30 at 1080 °C and 60 at 1105 °C.

**1. A half-typed copy is lost if its original is deleted and the editor is opened again.**

- Input: Bo makes a copy of Ann's plan, names it "Mine" and changes hold 2 to 77 minutes. Before he saves, Ann deletes hers. Bo then reloads, or opens Recipes and goes Back. It's the same if she deletes it while he's on another screen.
- Right answer: Bo gets his three holds back, 41.2 mm across, and can save them. NOTES.md says that a half-typed plan is kept on the device until it's saved or canceled, and that a new plan stays in its editor even if its original is deleted.
- What it did: the screen says "That plan has been deleted." and has no editor. It quotes only "Plan name: Mine" and "Minutes of hold 2: 77", and offers only Discard. His recipe, all three temperatures and the other two times can't be got back. If Ann only edits her plan, "Continue here" does bring it all back.

**2. On screens from 640 to 768 pixels wide, a saved plan's figures have no labels.**

- Input: open Ann's saved plan 768 pixels wide, as on an upright tablet, or 667, as on a phone that's on its side.
- Right answer: each figure is labeled, as it is at 639 and 769 pixels. The ticket says that the width so far "must be labeled so that nobody takes it for the width added".
- What it did: there are no column headings, and no labels beside the figures. Hold 2 is a bare list of "1080 °C", "30 min", "13.0 mm/h", "+6.5 mm", its range and tiles, and "22.0 mm". "Width added" and "Width so far" can't be seen anywhere. The labels are in the markup, so it takes a picture to show this.

### For the owner to decide

These follow the written rules, or are in a gap that they name.

- **Should a recipe be said to grow fastest where nothing has grown?** With a bare tile at 1090 °C and one of 12 mm in an hour at 1100 °C, the two points share a pool and tie. The recipe says "Grows fastest at 1090 °C", and a new plan starts there and predicts 12.0 mm. The hold does say "From 2 tiles, 1 bare", but a potter who follows the headline fires at the one temperature that has failed.
- **Should names that look the same count as one?** Beside "ann", invitations were accepted for "ann" with a zero-width space or a soft hyphen in it, which can come with a pasted name. So were both "IŞIK" and "Işık", which in Turkish differ only in capitals. Readers then can't tell whose tile is whose.
- **Should a wide chart split a shared label?** Take 19 holds, 5 °C apart from 1130 down to 1040 °C. At 1280 pixels their dots are well apart, but they have one label, "1, 2, … 19", so nothing says which is which. It reads from left to right, and the holds run from right to left.
- **Should the rings' numbers be allowed to hide the rings?** Hold for 5 minutes at 1080 °C and 10 at 1040 °C, twice, and then for 240 at 1080 °C. The numbers 1 to 4 pile up, so that only 4 can be read, and they cover nearly all of those four rings.

## 2027-01-08, second review, at 4cc31f2

The code is the same as in the review above, so its two bugs are still open.

### What was tried

This looked where that review didn't, mostly with the built server, and Chromium's mouse, touch and keys.

- **Accounts:** odd addresses, inviting someone who is waiting or disabled, an invitation after 8 and 45 days, old links after a change of password, and restarts with a member's address as ADMIN_EMAIL. Also double clicks on People, and being demoted, disabled or signed out with a screen open.
- **One potter on two devices:** conflicting changes to a tile or a hold, with each answer that's offered. A half-typed edit was left while the other device changed, added, moved or removed holds.
- **Tiles:** sorting and searching the table, English and German numbers, drafts in two tabs, and saving while offline.
- **Other screens and devices:** People and a recipe from 390 to 1280 pixels wide, long names, 42 recipes, dark mode, forced colors, and dragging a hold by mouse and by finger.

No way turned up to change what's someone else's. Backups weren't tried, and a scene with a month-old draft ran out of time.

### Bugs

These use the recipe and Ann's plan from the review above. Each needs her to edit the same thing on two devices.

**1. Settling a conflict can save one device's degrees on the other's scale.**

- Input: Ann opens her plan's editor on a phone and a laptop. On the phone she changes hold 2 to 1985 °F. On the laptop she changes it to 1075 °C, and saves. On the phone she taps Save plan, and is told "This changed to “1075” while you were editing." She taps Use theirs, and saves.
- Right answer: the hold is at 1075 °C, which is theirs. With Keep mine it would be at 1985 °F.
- What it did: it saved **1075 °F**, which is 579 °C and was typed on neither device. The question gives no scale.
- It happens with Keep mine too, and to a tile, which changes everyone's predictions. Ann corrects her tile at 1130 °C to 1135 °C on the phone, and saves it as 2075 °F on the laptop, which is the same temperature. The phone's field turns to 1135 °F by itself. She taps Save tile, Keep mine and Save tile, and that's saved. The tested range is now "612.8–1080 °C". Her plan loses its final width, and Bo's hour at 900 °C, where nothing was fired, is predicted at 5.7 mm.

**2. With a mouse, Keep mine and Use theirs do nothing if the other device also changed the scale.**

- Input: in the plan's editor, Ann types 1075 for hold 2's degrees. On another device she saves that hold as 1985 °F. Back on the first, she clicks Save plan, and then Keep mine or Use theirs.
- Right answer: the click settles the question, as it does if only the degrees or the minutes were changed.
- What it did: five clicks on Keep mine changed nothing, and Save was refused again. Tab and Enter didn't work either, though a finger's tap did. Keep mine only began to work after that second refused Save, and then led to bug 1. A tile's dialog ignores the click too.

**3. A half-typed edit isn't put back if another device has removed a hold that it changed, and what's quoted is wrong.**

- Input: in her plan's editor, Ann changes hold 2 to 77 minutes, adds a fourth hold of 44 minutes, and removes hold 1. She opens Recipes without saving. On another device she removes hold 2 and saves. On the first she goes Back.
- Right answer: her three holds come back, and Save asks about the removed one, as it does if the editor stayed open. NOTES.md says that a half-typed plan is kept until it's saved or canceled. At the least, what's quoted should be what she had.
- What it did: it says "These couldn't be put back", and offers only Discard. Her one new hold is quoted twice, as holds 3 and 4, each 44 minutes at 1080 °C. It also quotes "Minutes of hold 1: 77" with no temperature, though the editor's hold 1 is now the one at 1050 °C, which she had removed. Typing that in again gives a different firing.

### For the owner to decide

- **Should a point's figures be readable on a phone?** Its average, count of tiles and middle range are given in its tooltip. With a touch screen, neither a tap, a second tap nor a long press shows that. The mouse and the keyboard do.
- **Should disabling a host end the invitations that they sent?** Hal invites Eve, and an admin then disables Hal. Eve's link still works. People doesn't say who invited whom, so a host who is about to be removed could keep a way in under a second address.
