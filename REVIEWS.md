# Reviews

## 2027-01-09, at a7853af

Two bugs, and both lose the saved own line. No verdict, clearance or quote was found to be wrong.

**What was tried,** on the built site in Chromium:

- 200 generated wagons on own lines, 3,240 sections in all, against a separate calculation. Verdicts,
  clearances to the side and under flat roofs, payloads and containers' ranges agreed. So did the US
  radii, side clearances and payloads.
- The US ticket's six cases, the switch by keyboard, and the sheet in a phone's width.
- Printing. The six tallest of 300 heavily loaded sheets on fixed lines are each one page of A4 or US
  Letter, in either units. A 30-section line with the longest names keeps its columns on the paper.
- Odd and shared names through a paste, a copied table, a link and a reload. Dragging containers and
  sections, and Undo in the middle of moving a section.
- Two tabs, two links in one tab, Undo, Redo and Back, looking each time at what a new tab then has.

Below, "the spur" is these rows, pasted under Edit line with tabs between the cells:

| Name | Turn | Radius | Axle limit | Left | Left height | Right | Right height | Roof | Arch | Shoulder |
|-|-|-|-|-|-|-|-|-|-|-|
| Gate | straight | | 22.5 | 1700 | 4500 | 1650 | 4500 | 4200 | | |
| Mill Curve | left | 100 | 21.0 | 1750 | 3000 | 1600 | 915 | | | |
| Bore | right | 150 | 19.5 | | | | | | 2100 | 2700 |

### Bug 1: typing that's refused and given up still replaces the saved line

- **Input.** In a fresh browser, open tab 1. Open tab 2, paste the spur, and close it. In tab 1, under
  Edit line, type 21.55 over section 1's axle limit, a key at a time. It's refused. Press Escape, and
  open a new tab.
- **Right answer.** The new tab has the spur. README.md says that a new tab has the line last edited,
  that a refused field leaves the line as it was, and that Escape gives up what was typed.
- **What it did.** The new tab has tab 1's untouched copy of Alder Valley. Tab 1's Undo is disabled, and
  the spur is nowhere in the browser's storage. There's no warning.
- **Also with a link.** With the spur saved, open a link to another own line, type 21.55 in the same
  field, and press Escape. A new tab has the sender's line, unchanged. Here Undo brings the spur back,
  until the tab is reloaded. Typing "x" in place of 21.55 leaves the spur saved, as it should.

### Bug 2: undoing a link replaces a line that another tab saved

- **Input.** In a fresh browser, open tab 1, and under Edit line copy Saltmarsh Docks. Open tab 2,
  paste the spur, and close it. In tab 1's address bar, open a link to an offer on another own line,
  and press Undo without editing anything. Open a new tab.
- **Right answer.** The new tab has the spur, as it did just before the Undo. It's the line last
  edited, and README.md has Undo save an earlier line again only after the link's line was edited.
- **What it did.** The new tab has the copy of Saltmarsh Docks. The spur is nowhere in the browser's
  storage, Redo doesn't bring it back, and there's no warning. If tab 1 never edited its line, the same
  steps leave the spur saved.

### For the owner to decide

Each was seen, and may be as intended.

1. **One edit to a sender's line can lose your own for good.** It replaces the saved line without a
   warning, and Undo only helps until the page loads again. Opening a second link in that tab loads it
   again. With the spur saved, open link X and then link Y in one tab, edit Y, and undo all the way:
   the saved line is X, which nobody edited.
2. **Undoing or redoing a link saves a sender's wagon.** With the Heavy 80 saved, open a link to the
   Pony 40, and then another link in that tab, and undo. New tabs have the Pony 40, and there's nothing
   more to undo. One link, undone and redone, saves the Pony 40 too.
3. **A refused figure is forgotten on leaving Edit line.** On the spur with the Standard 60, type 1390
   for Gate's left wall, and go to the sheet. It says "Cleared for the whole line", judged on the old
   1700, though the wagon needs 1400. Back in the editor, the 1390 and its message are gone.
4. **A US sheet can show a cleared wagon over its own limits.** The Bulk 60 from stock has containers of
   37.5 tons, beside "A may weigh 3.2 tons to 37.4 tons". The Long 80 on Alder Valley, at 17.8 m
   spacing with 28.6 t in each container, has 63.1 tons on board against 63.0 allowed, and an axle of
   22.1 tons against 22.0. A note at the foot explains it, but a customer may read an overload.
5. **A wall's height never changes a verdict,** since the deck is taken to reach down to the rails. A
   left wall at 1500 that's 100 high, on a 150 m left curve, excludes the Long 80 by 250 mm. The end
   view shows the deck passing well above it. This errs on the safe side.
6. **A structure that's near a change of curve can't be entered.** A straight gate with both walls at
   1400, between two 60 m curves, clears the Long 80 with 0 mm left. That only holds with 28 m of
   straight track at each end. The sheet's small print says so, but Edit line doesn't.

## 2027-01-09, at c3246ef

A second look at the same code, so the two bugs above still stand. There are three more. Bug 3 can
change a verdict and lose the saved line, and the other two are small.

**What was tried,** on the built site in Chromium, where the first review didn't look:

- Back, Forward and reload after links, with the browser's back/forward cache on (as it is by default)
  and off.
- Tunnel headroom, for 60 generated wagons in 1,800 tunnels, against a separate calculation. Where the
  wagon is narrow enough to have any, it was never overstated (item 8 has the rest). In a cleared
  tunnel it was at most 25 mm short.
- 2,655 random clicks, drags and keys, in 59 runs. After each one, the sliders and fields were compared
  with what the tab had saved. After each run, the sheet was compared with its link in another browser,
  and everything was undone and redone. That found only bug 5.
- Ctrl+Z after the focused control has gone, the 1,000th Undo, double clicks, and scrolling a phone
  from a slider or a container.
- Pastes with control characters in names, 13 odd ways to write a figure, and 5,000 faulty rows (2 s).
  A slider on a 30-section line (20 ms a move). The print style in dark mode, with messages showing.

"The spur" is as above.

### Bug 3: after Back, a reload swaps in the line or the wagon of the link that was left

- **Input.** Make two links: P, to the Pony 40 on Saltmarsh Docks, and W, to the Long 80 on an own line
  of one straight tunnel, "Wide", with an axle limit of 25.0, and an arch and a shoulder of 5000. In a
  fresh browser, open P, press Undo to get the Long 80, and paste the spur. Open W in that tab's address
  bar, and press Back. The tab shows the spur again: 2 of 3 sections excluded, and 55.2 t. Reload.
- **Right answer.** The same as before the reload. README.md says that each tab keeps its own wagon and
  line through a reload.
- **What it did.** It says "Cleared for the whole line" and quotes 67.2 t, judged on the sender's line.
  Both lines are still named "Own line", there's no message, and Undo is disabled. One edit then
  replaces the saved spur with the sender's line, and Undo doesn't bring the spur back.
- **Also with a wagon.** In a fresh browser, try the Heavy 80 on Alder Valley, open P in that tab, and
  press Back. It shows the Heavy 80. After a reload it's the Pony 40 on Saltmarsh Docks.
- **Also with two own lines.** Open a link to line X, and then one to line Y, and press Back. Move the
  bogies and reload. X's wagon, which was excluded, is now cleared on Y: a pair that nobody chose.

It needs the back/forward cache. With that off, Back itself shows the later link's offer.

### Bug 4: a double click on "Replace the sections" says that the line hasn't changed, when it has

- **Input.** Choose the own line. Under Edit line, paste the spur, and double-click the button.
- **Right answer.** The sections are replaced, and nothing on the page denies it.
- **What it did.** They're replaced and saved, and a passing message says so. But a red alert says "The
  line hasn't changed. Mend these, and try again. A line has 1 to 30 sections, and this has 0." The
  pasted text is gone. The alert stays through a visit to another screen, and after a fixed line is
  copied in. Someone who believes it won't know to undo, and their earlier line goes at the next reload.

### Bug 5: a slider can show a wagon that isn't saved

This takes keys in the middle of a drag, so few will meet it.

- **Input.** Try the Pony 40, and choose three axles. Drag Deck height to 800 mm. Without letting go,
  press Tab, drag to the middle, press Ctrl+Z, and drag to 800 mm again. Let go.
- **Right answer.** The wagon that's shown is the one that the tab keeps.
- **What it did.** The page shows 800 mm, and the tab has saved 1,150 mm. In the random run that found
  this, a reload took the deck from 800 to 970 mm, and the quote from 42.9 to 58.9 t, with no message.

### For the owner to decide

Each was seen, and may be as intended. They're numbered on from the first review's.

7. **Changing a section's structure and changing it back replaces its survey with roomy stock figures.**
   Give Gate a roof of 3900, and it excludes the Long 80 as 196 mm too tall. Press Down and then Up on
   its Structure. Gate now has walls at 2000 and open sky, and is cleared, and the sheet lists those as
   the figures entered. The same keys on Bore's Turn change its radius from 150 to 300 m. Undo reverses
   both, but nothing marks a stock figure that nobody typed over.
8. **Where a wagon is too wide for a tunnel at any height, its headroom is measured to the shoulder.**
   Take the Long 80 on a 100 m left curve, in an arch of 1700. With a shoulder of 3000, the sheet says
   "it's 1,046 mm too tall", though no lowering would make it fit. With one of 5000, it gives 954 mm of
   headroom. Both are rightly excluded, and neither README.md nor the sheet explains the figure.
