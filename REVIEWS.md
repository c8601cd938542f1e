# Reviews

## 2027-01-09, of 141b771

Two bugs, both with touch. No wrong figure was found.

**Tried,** on the built page in Chromium. Touch was emulated, so none of this was seen on a real phone.

- 150 random settings of bands, margins, deductible, rate changes and matching, against a separate model.
  The five-year table, the steps' sum, the spiral's finding, the number matched and the year 5 ledger all
  agreed. The same model bore out the verdict's wording at all 81 premiums, and the profit curve's.
- Dragging boundaries onto each other and off the ends, a sixth boundary, a double click on a cross,
  going back to "Your own", and sorting the ledger by each column.
- Reloading, leaving and coming back, and storage that's damaged, full or blocked.
- The buttons that jump between passages, on screens from 320 by 568 to 1920 by 1400.
- 160 random one-finger strokes from a slider, of which none both scrolled and set it. Then long presses,
  flicks and two fingers.

### Bugs

**1. Touching the screen to stop a scroll counts as an edit, and can lose the reader's own bands.**

- Input: on a 390 by 844 touch screen, in chapter 4, tap the plot after No. 10, so that your own boundaries
  are 10, 24, 36 and 42. Pick "Halves". Flick the text upward. While the page is still gliding, put a
  finger on the plot after No. 35 to stop it, and lift it.
- Right answer: the page stops, and nothing else changes. She was only scrolling, and just "a real edit" may
  replace her bands. The browser doesn't take that touch for a tap: on the "Sixths" button it does nothing.
- What it did: it drew a boundary, and replaced her own bands with 24 and 35, four times out of four.
  "Your own" doesn't bring the old ones back, and there's no Undo.
- The same touch on the far end of "Your premium" took it from $800 to $1,370, and on the near end of
  "Discount" from 30% to 2%. That's the harm that the ticket asked to end, though README.md's "lifts without
  having scrolled" could be read to allow it. On chapter 2's plot, it set the premium to $1,400.
- To repeat it, send Chromium's `Input.dispatchTouchEvent` six moves of 12 pixels, stamped 16 ms apart, and a
  lift. That glides about 100 pixels. Touch again 50 ms later, for 80 ms.

**2. A two-finger scroll or a pinch sets a slider that one of the fingers lands on.**

- Input: on the same screen, with the premium at $800, put one finger on "Your premium", 80 pixels from its
  right end, and another on the text above. Move both straight up by 120 pixels, and lift them.
- Right answer: the premium stays at $800. The ticket says that a finger that lands on a slider and then
  scrolls changes nothing, and this one neither slid along it nor tapped it. With both fingers on the text,
  the same stroke scrolls the page.
- What it did: the page didn't scroll, and the premium became $1,210, whichever finger landed first.
  Spreading the fingers to zoom didn't zoom, and set it to $1,210 if they went straight apart, up and down,
  or $1,370 at a slant. A pinch on the text or the chart zooms, and changes nothing.

### For the owner to decide

README.md names both of these gaps.

- **Should customers on the higher deductible be matched?** The ticket says "any of last year's customers".
  Leaving them out reaches further than the README's one example. From the first settings, pick the $2,000
  deductible and turn the switch on. Nobody is matched in any year, the five-year table doesn't change, and
  the rival takes 13 customers (1, 4, 4 and 4). The page says why, but a colleague could conclude that
  matching does nothing.
- **Should an interrupted slide be put back in every chapter,** as it is in the rate review? With your own
  bands drawn and "Halves" picked, start to slide "Boundary 1", and have the touch canceled, as a call would.
  The boundary stayed where it had got to, after No. 33, and replaced the reader's own bands for good.
