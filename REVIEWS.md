# Reviews

## 2027-01-09, at 3d44b89
One bug was found, and no proved rule was broken. Places are in cells. "The disc" is Tissue of size 32 at (70, 112) on a blank sheet, and it's fed from (30, 112). Presses are at its center.

### What was tried
- **Through `World`:** 60 random sessions of 80 steps at the sheet's corner, checking flows, territories, bare paper and keeping. 400 thin, bent strips. Each specimen, and a whole sheet, made hungrier once it was finished. Necks erased to between two and six cells wide.
- **On the page, in Chromium with a software GPU:** offers that are repeated or taken late, odd names in the SVG, twelve long names in three windows, shortcuts, a lost GPU, two tabs, reloads, and a kept file that's cut short.
- **Not tried:** a real GPU, another browser, Illustrator or Inkscape.

### Bug: an old offer overwrites later painting, and "Tone down" can raise demand
An offer stays for about ten seconds. Taking it doesn't say that later work goes, though Undo brings that back.

| Input | The right answer, and why | What it did |
|-|-|-|
| Make the disc Double, and feed it. Press with Plain of size 32, and then with Fourfold of size 14. Take "Tone down and regrow". | A plain disc with a fourfold middle, of 50.6 mL/min or a little more for whole patches. A stroke sets what it touches to its level, and Fourfold came last. Taking the offer between the two presses gives 50.6. | 32.2 mL/min. The fourfold middle had been painted and fed, and is gone. |
| Make the disc Fourfold, and feed it. Press with Double and then Plain, both of size 32. Take the upper offer, which gives 32.2 mL/min, and then the other. | Still 32.2 mL/min. Plain came last, and toning down can't make tissue hungrier. | "Tone down and regrow" doubles the flow, to 64.4 mL/min. |
| Feed the plain disc. Press twice with Erase of size 14, and take one offer. Fill the hole with Tissue, and take the other. | Still 32.2 mL/min. The tissue that was offered has already been erased. | 26.1 mL/min. The new tissue is erased. |

### For the owner to decide
Each of these was seen, and may be deliberate.
1. **Should one offer cover several strokes?** Make the disc Fourfold, and feed it. Cover it with three strokes of Plain, of size 14, from x = 35 to 105 at y = 90, 112 and 134. Nothing shows where they went, and three offers appear that look the same. Taking the top one gives 94.7 mL/min and not 32.2, and the other two strokes are lost when their offers lapse. Erase does likewise. At 1200 by 768, four offers hide the kidney's upper right, and a press on its rim at (240, 101) would land on a button that drops the tree and its labels.
2. **May Hunger thin a vessel?** This is README.md's open question. Until it may, toning down any fed tissue costs her every label, and Double can leave a plain seam. Give the disc a Fourfold middle of size 14, feed it, and press with Double of size 32: 25 cells under the brush stay plain unless she regrows.
3. **Should choosing a pace in an old tab replace the kept organ?** Open two tabs, make an organ in the second, and close it. Press "One by one" in the first. Her organ is gone for good, with no warning, and the first tab's kidney is kept.
4. **Should looking at a specimen be able to lose her organ?** Press Hand, wait two seconds and reload. Undo is empty, and nothing was asked.
5. **Should "Erase and regrow" say when it drops an inlet?** Feed the disc, press with Erase of size 32 at (30, 112), and take the offer. The inlet goes too, and only the caption's request for a new one shows it.

Growth also left tissue unfed in 35 of 40 shapes with a neck two cells wide, as README.md warns, and in none with a wider one. Widening the neck cured them all.
