# Reviews

## 2027-01-09, at a7853af

Two bugs, and both lose the saved own line. No verdict, clearance or quote was found to be wrong.

**What was tried,** on the built site in Chromium:

- 200 generated wagons on own lines, 3,240 sections in all, against a separate calculation. Verdicts,
  clearances to the side and under flat roofs, payloads and containers' ranges agreed. So did the US
  radii, side clearances and payloads.
- The US ticket's six cases, the switch by keyboard, and the sheet in a phone's width.
- Printing. The six tallest of 300 heavily loaded sheets on fixed lines are each one page of A4 or US
  Letter, in either units. A 30-section line with the longest names keeps its columns on the paper.
- Odd and shared names through a paste, a copied table, a link and a reload. Dragging containers and
  sections, and Undo in the middle of moving a section.
- Two tabs, two links in one tab, Undo, Redo and Back, looking each time at what a new tab then has.

Below, "the spur" is these rows, pasted under Edit line with tabs between the cells:

| Name | Turn | Radius | Axle limit | Left | Left height | Right | Right height | Roof | Arch | Shoulder |
|-|-|-|-|-|-|-|-|-|-|-|
| Gate | straight | | 22.5 | 1700 | 4500 | 1650 | 4500 | 4200 | | |
| Mill Curve | left | 100 | 21.0 | 1750 | 3000 | 1600 | 915 | | | |
| Bore | right | 150 | 19.5 | | | | | | 2100 | 2700 |

### Bug 1: typing that's refused and given up still replaces the saved line

- **Input.** In a fresh browser, open tab 1. Open tab 2, paste the spur, and close it. In tab 1, under
  Edit line, type 21.55 over section 1's axle limit, a key at a time. It's refused. Press Escape, and
  open a new tab.
- **Right answer.** The new tab has the spur. README.md says that a new tab has the line last edited,
  that a refused field leaves the line as it was, and that Escape gives up what was typed.
- **What it did.** The new tab has tab 1's untouched copy of Alder Valley. Tab 1's Undo is disabled, and
  the spur is nowhere in the browser's storage. There's no warning.
- **Also with a link.** With the spur saved, open a link to another own line, type 21.55 in the same
  field, and press Escape. A new tab has the sender's line, unchanged. Here Undo brings the spur back,
  until the tab is reloaded. Typing "x" in place of 21.55 leaves the spur saved, as it should.

### Bug 2: undoing a link replaces a line that another tab saved

- **Input.** In a fresh browser, open tab 1, and under Edit line copy Saltmarsh Docks. Open tab 2,
  paste the spur, and close it. In tab 1's address bar, open a link to an offer on another own line,
  and press Undo without editing anything. Open a new tab.
- **Right answer.** The new tab has the spur, as it did just before the Undo. It's the line last
  edited, and README.md has Undo save an earlier line again only after the link's line was edited.
- **What it did.** The new tab has the copy of Saltmarsh Docks. The spur is nowhere in the browser's
  storage, Redo doesn't bring it back, and there's no warning. If tab 1 never edited its line, the same
  steps leave the spur saved.

### For the owner to decide

Each was seen, and may be as intended.

1. **One edit to a sender's line can lose your own for good.** It replaces the saved line without a
   warning, and Undo only helps until the page loads again. Opening a second link in that tab loads it
   again. With the spur saved, open link X and then link Y in one tab, edit Y, and undo all the way:
   the saved line is X, which nobody edited.
2. **Undoing or redoing a link saves a sender's wagon.** With the Heavy 80 saved, open a link to the
   Pony 40, and then another link in that tab, and undo. New tabs have the Pony 40, and there's nothing
   more to undo. One link, undone and redone, saves the Pony 40 too.
3. **A refused figure is forgotten on leaving Edit line.** On the spur with the Standard 60, type 1390
   for Gate's left wall, and go to the sheet. It says "Cleared for the whole line", judged on the old
   1700, though the wagon needs 1400. Back in the editor, the 1390 and its message are gone.
4. **A US sheet can show a cleared wagon over its own limits.** The Bulk 60 from stock has containers of
   37.5 tons, beside "A may weigh 3.2 tons to 37.4 tons". The Long 80 on Alder Valley, at 17.8 m
   spacing with 28.6 t in each container, has 63.1 tons on board against 63.0 allowed, and an axle of
   22.1 tons against 22.0. A note at the foot explains it, but a customer may read an overload.
5. **A wall's height never changes a verdict,** since the deck is taken to reach down to the rails. A
   left wall at 1500 that's 100 high, on a 150 m left curve, excludes the Long 80 by 250 mm. The end
   view shows the deck passing well above it. This errs on the safe side.
6. **A structure that's near a change of curve can't be entered.** A straight gate with both walls at
   1400, between two 60 m curves, clears the Long 80 with 0 mm left. That only holds with 28 m of
   straight track at each end. The sheet's small print says so, but Edit line doesn't.
