# Reviews

## 2027-01-09, at 3d44b89
One bug was found, and no proved rule was broken. Places are in cells. "The disc" is Tissue of size 32 at (70, 112) on a blank sheet, and it's fed from (30, 112). Presses are at its center.

### What was tried
- **Through `World`:** 60 random sessions of 80 steps at the sheet's corner, checking flows, territories, bare paper and keeping. 400 thin, bent strips. Each specimen, and a whole sheet, made hungrier once it was finished. Necks erased to between two and six cells wide.
- **On the page, in Chromium with a software GPU:** offers that are repeated or taken late, odd names in the SVG, twelve long names in three windows, shortcuts, a lost GPU, two tabs, reloads, and a kept file that's cut short.
- **Not tried:** a real GPU, another browser, Illustrator or Inkscape.

### Bug: an old offer overwrites later painting, and "Tone down" can raise demand
An offer stays for about ten seconds. Taking it doesn't say that later work goes, though Undo brings that back.

| Input | The right answer, and why | What it did |
|-|-|-|
| Make the disc Double, and feed it. Press with Plain of size 32, and then with Fourfold of size 14. Take "Tone down and regrow". | A plain disc with a fourfold middle, of 50.6 mL/min or a little more for whole patches. A stroke sets what it touches to its level, and Fourfold came last. Taking the offer between the two presses gives 50.6. | 32.2 mL/min. The fourfold middle had been painted and fed, and is gone. |
| Make the disc Fourfold, and feed it. Press with Double and then Plain, both of size 32. Take the upper offer, which gives 32.2 mL/min, and then the other. | Still 32.2 mL/min. Plain came last, and toning down can't make tissue hungrier. | "Tone down and regrow" doubles the flow, to 64.4 mL/min. |
| Feed the plain disc. Press twice with Erase of size 14, and take one offer. Fill the hole with Tissue, and take the other. | Still 32.2 mL/min. The tissue that was offered has already been erased. | 26.1 mL/min. The new tissue is erased. |

### For the owner to decide
Each of these was seen, and may be deliberate.
1. **Should one offer cover several strokes?** Make the disc Fourfold, and feed it. Cover it with three strokes of Plain, of size 14, from x = 35 to 105 at y = 90, 112 and 134. Nothing shows where they went, and three offers appear that look the same. Taking the top one gives 94.7 mL/min and not 32.2, and the other two strokes are lost when their offers lapse. Erase does likewise. At 1200 by 768, four offers hide the kidney's upper right, and a press on its rim at (240, 101) would land on a button that drops the tree and its labels.
2. **May Hunger thin a vessel?** This is README.md's open question. Until it may, toning down any fed tissue costs her every label, and Double can leave a plain seam. Give the disc a Fourfold middle of size 14, feed it, and press with Double of size 32: 25 cells under the brush stay plain unless she regrows.
3. **Should choosing a pace in an old tab replace the kept organ?** Open two tabs, make an organ in the second, and close it. Press "One by one" in the first. Her organ is gone for good, with no warning, and the first tab's kidney is kept.
4. **Should looking at a specimen be able to lose her organ?** Press Hand, wait two seconds and reload. Undo is empty, and nothing was asked.
5. **Should "Erase and regrow" say when it drops an inlet?** Feed the disc, press with Erase of size 32 at (30, 112), and take the offer. The inlet goes too, and only the caption's request for a new one shows it.

Growth also left tissue unfed in 35 of 40 shapes with a neck two cells wide, as README.md warns, and in none with a wider one. Widening the neck cured them all.

## 2027-01-09, a second review, at d908072
Five more bugs were found, all on the page, and no proved rule was broken. Places are in cells. "The pair" is as in TICKET.md, and has 44.8 mL/min. The window is 1200 by 768 unless another is given.

### What was tried
- **Through `World`:** 24 seeds of each specimen, snakes, spirals and long ducts, 720 lobes bridged to a finished tree, 1,500 inlets on small shapes, and kidneys with up to 258 inlets. All were fed to the last cell, and the slowest that was timed took 44 seconds of growth. Of 750 dabs on a finished specimen's edge, one left nine cells pale by the stalk, and widening it cured that.
- **On the built site, in Chromium and in real time:** fingers, a pen, two mouse buttons, phones both ways up, tiny and huge windows, the browser's own undo and composed text in a name, Back, a browser with no GPU, and tabs opened while another was keeping its organ. With 13,802 branches and twelve labels, and drawing turned off, nothing held up the page for more than 0.4 seconds.
- **In two saved SVGs,** a separate program found no crossing, and no vessel too thin for its branches.
- **In a test's tab:** touching vessels through the magnifying glass.
- **Not tried:** a real phone, pen or GPU, which were all emulated, or another browser.

### Bugs, worst first
| | Input | The right answer, and why | What it did |
|-|-|-|-|
| 1. **With no GPU, the kept organ looks empty and can be lost** | Make the pair, and close the tab. Open the page while the browser has no GPU to give (`requestAdapter` gives null). Press Kidney, wait two seconds, and close the tab. Open it again with a GPU. | The pair is still kept, or else she could see what she was replacing, and Undo it. A page that says that it can't run shouldn't lose her work unseen. | It says "This page needs WebGPU", with 0 branches and 0.0 mL/min, though the pair is loaded. Kidney seems to do nothing, and Undo stays disabled. Next time it opens with a kidney, and the pair is gone for good. Ctrl+Z before closing would have saved it. If she has labels, they aren't listed, but replacing them does give a message and enable Undo. |
| 2. **Touching a branch in the magnifying glass picks another** | In a test's tab, call `viewer.open_page()`, wait 12 s, press "One by one" and wait 1 s. Point at (44, 177), on the thickest vessel in the glass. Then press there with Label. | That vessel, which carries 1.28 mL/min to 16 patches. SPEC.md says that touching any branch shades exactly the territory that it supplies. | The caption says "This vessel" carries 0.08 mL/min to 1 patch, and no shading can be seen. The label goes on that twig, which is hidden under the glass. |
| 3. **On a small phone held sideways, no control can be reached** | Open the page on a touch screen of 667 by 375, 640 by 360 or 720 by 360. Swipe up with one finger or two, in the middle or at either edge. | It scrolls to the controls, as it does at 375 by 667. README.md says that on a phone the whole page scrolls. | The picture is taller than the screen and takes every swipe, so the page never moves. The kidney's lower part, the caption, the tools, Undo and Save are out of reach until she turns the phone. If she turns it sideways with Tissue in hand, the swipe paints. |
| 4. **A pen that isn't touching paints** | On the pair, take Tissue of size 14. Rest a finger at (220, 190), let a pen hover over (70, 112), and lift the finger. Moving a mouse with no button down does the same. | At most one dab under the finger, which is an island, so still 44.8 mL/min. Nothing was pressed anywhere else. | It paints a band from the finger to the pen, which joins the left disc and is fed: 86.3 mL/min. Undo takes it back. |
| 5. **Ctrl+Z stops working in a name** | On the pair, label both inlets. Type "x" in the second name, and press Ctrl+Z four times. | The first press takes back the "x", and the next takes back the label. README.md says that with nothing typed, Ctrl+Z there is the page's Undo. | The first takes back the "x", and the other three do nothing. It works again after Escape. |

### For the owner to decide
Each of these was seen, and may be deliberate.
1. **Should there be a Redo?** Make the pair and label it. Hold Ctrl+Z for a second. It goes back past the blank sheet to the opening kidney, and neither Ctrl+Shift+Z nor Ctrl+Y brings anything back.
2. **Should a hand that lands during a pen's stroke count as a pinch?** On a blank sheet, draw with a pen from (50, 112) to (150, 112), and three seconds later, before lifting it, touch (220, 190) with a finger. The whole stroke goes, and Undo can't bring it back. An illustrator is likely to rest her hand on a tablet.
3. **Should a name that's typed but not yet set be kept, or asked about?** Type a name, wait three seconds with the cursor still in it, and reload. Nothing is asked, and it's "Territory 1" again.
