# Reviews

## 2027-01-09, of 539aa18

Three more bugs, and no wrong figure. The program hasn't changed since the review below, so its two stand.

**Tried,** on the built page in headless Chromium, where that review didn't look. Touch and high contrast
were emulated.

- 200 random markets against a separate model: the figures in the sentences of chapters 5, 6 and 8, three
  challenges, those markets' rows in the closing table, and the ledger's sum. All agreed. Every wording of
  a renewal's title, account and finding, from all 81 premiums, read rightly.
- Tabbing through the essay and back on seven sizes of window. Each control was in view, with its own chart.
- Going to another tab and back, pressing buttons twice, and crosses that overlap.
- Letting go of a drag outside the chart, scrolling during one, and a tooltip whose figures change under it.
- Turning the phone, dark mode, high contrast, and five-figure losses on the smallest screens.

### Bugs

**1. Coming back to the tab puts another chapter's chart beside the text.**

- Input: at 1280 by 800, in chapter 4, click the plot after No. 10, so that your own boundaries are 10, 24,
  36 and 42. Pick "Halves", and scroll to chapter 7. Go to another tab, and come back.
- Right answer: the page is as she left it, at "Your book in year 2" and −$4,917.45. README.md says that the
  chart follows the text, and that boundaries can't be edited in this chapter.
- What it did: the chart became chapter 4's, "Your book: 2 bands" and −$3,748.80, beside chapter 7's "You
  lose $4,917.45", which was dimmed. A click on No. 40's bar, which does nothing in chapter 7, then replaced
  her own bands with 24 and 39, for good.
- A scroll puts the chart right, but it goes wrong again at the next return. It's the same with touch, and
  after using "Your premium" instead, when chapter 7 got chapter 2's "Your book on paper".

**2. Tapping "Add a boundary" twice moves a boundary that she had already drawn.**

- Input: on a 390 by 844 touch screen, from the first settings, open "Set the boundaries with sliders" in
  chapter 4. Tap the middle of "Add a boundary" twice in the same place, quickly or half a second apart.
- Right answer: 24, 36 and 42 stay, and each tap adds one more. README.md says that adding a boundary leaves
  the others where they are.
- What it did: the first tap added 12, and the button moved down. The second set "Boundary 4", and left her
  own bands at 12, 24, 36 and 37. It's the same at 320 by 568 and 820 by 1180. With a mouse, the second
  click added nothing and moved nothing.

**3. On a phone, a boundary's cross can remove its neighbor instead.**

- Input: on the same screen, from the first settings, slide "Boundary 3" to 37, so that the boundaries are
  24, 36 and 37. Tap the part of 36's cross that shows, 6 pixels left of its line.
- Right answer: 24 and 37 are left, as they are after a mouse's click on that pixel.
- What it did: it removed 37, and left 24 and 36. So did a tap on the line or 8 pixels left of it, though
  4 and 12 pixels left removed 36. It's the same at 320 by 568. Boundaries two houses apart were fine.

### For the owner to decide

- **Should the chart work in a high-contrast theme?** With forced colors, the bars, gains, losses and most
  of the legend's swatches can't be seen. Chapter 1 says "Point at a bar" beside an empty grid.
- **Should turning the phone keep her place?** From 390 by 844 to 844 by 390, the top of chapter 7 became
  chapter 5, and chapter 6 became chapter 4. Turning it back restored the place. A real phone may differ.
- **Should a double click on "Try another premium" be harmless?** At 1280 by 800, with the button about 465 to
  485 pixels down the window, the second click lands on "Your premium" and takes it from $800 to $710.

## 2027-01-09, of 141b771

Two bugs, both with touch. No wrong figure was found.

**Tried,** on the built page in Chromium. Touch was emulated, so none of this was seen on a real phone.

- 150 random settings of bands, margins, deductible, rate changes and matching, against a separate model.
  The five-year table, the steps' sum, the spiral's finding, the number matched and the year 5 ledger all
  agreed. The same model bore out the verdict's wording at all 81 premiums, and the profit curve's.
- Dragging boundaries onto each other and off the ends, a sixth boundary, a double click on a cross,
  going back to "Your own", and sorting the ledger by each column.
- Reloading, leaving and coming back, and storage that's damaged, full or blocked.
- The buttons that jump between passages, on screens from 320 by 568 to 1920 by 1400.
- 160 random one-finger strokes from a slider, of which none both scrolled and set it. Then long presses,
  flicks and two fingers.

### Bugs

**1. Touching the screen to stop a scroll counts as an edit, and can lose the reader's own bands.**

- Input: on a 390 by 844 touch screen, in chapter 4, tap the plot after No. 10, so that your own boundaries
  are 10, 24, 36 and 42. Pick "Halves". Flick the text upward. While the page is still gliding, put a
  finger on the plot after No. 35 to stop it, and lift it.
- Right answer: the page stops, and nothing else changes. She was only scrolling, and just "a real edit" may
  replace her bands. The browser doesn't take that touch for a tap: on the "Sixths" button it does nothing.
- What it did: it drew a boundary, and replaced her own bands with 24 and 35, four times out of four.
  "Your own" doesn't bring the old ones back, and there's no Undo.
- The same touch on the far end of "Your premium" took it from $800 to $1,370, and on the near end of
  "Discount" from 30% to 2%. That's the harm that the ticket asked to end, though README.md's "lifts without
  having scrolled" could be read to allow it. On chapter 2's plot, it set the premium to $1,400.
- To repeat it, send Chromium's `Input.dispatchTouchEvent` six moves of 12 pixels, stamped 16 ms apart, and a
  lift. That glides about 100 pixels. Touch again 50 ms later, for 80 ms.

**2. A two-finger scroll or a pinch sets a slider that one of the fingers lands on.**

- Input: on the same screen, with the premium at $800, put one finger on "Your premium", 80 pixels from its
  right end, and another on the text above. Move both straight up by 120 pixels, and lift them.
- Right answer: the premium stays at $800. The ticket says that a finger that lands on a slider and then
  scrolls changes nothing, and this one neither slid along it nor tapped it. With both fingers on the text,
  the same stroke scrolls the page.
- What it did: the page didn't scroll, and the premium became $1,210, whichever finger landed first.
  Spreading the fingers to zoom didn't zoom, and set it to $1,210 if they went straight apart, up and down,
  or $1,370 at a slant. A pinch on the text or the chart zooms, and changes nothing.

### For the owner to decide

README.md names both of these gaps.

- **Should customers on the higher deductible be matched?** The ticket says "any of last year's customers".
  Leaving them out reaches further than the README's one example. From the first settings, pick the $2,000
  deductible and turn the switch on. Nobody is matched in any year, the five-year table doesn't change, and
  the rival takes 13 customers (1, 4, 4 and 4). The page says why, but a colleague could conclude that
  matching does nothing.
- **Should an interrupted slide be put back in every chapter,** as it is in the rate review? With your own
  bands drawn and "Halves" picked, start to slide "Boundary 1", and have the touch canceled, as a call would.
  The boundary stayed where it had got to, after No. 33, and replaced the reader's own bands for good.
