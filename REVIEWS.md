# Reviews

## 2027-01-08, after Next form

### Bugs

All three were seen in Chromium. Each starts on a fresh page, with "amber fox", the stock cast and the limit of 45%.

**1. A character that's close in tone to its background is read as just its eye, with no warning.**
- Input: draw Braezzling, the first offer, in light gray (#d3d3d3) on plain white, 1000 by 800 pixels, with one
  small black eye. Add it to the cast.
- Right answer: Braezzling leaves the stage, as it does when the same picture is black, or else the picture is
  refused or has a warning. SPEC.md says that a shape within the limit of the cast is never offered, and README.md
  that ink is "whatever differs from the color around the border". The picture follows all of the page's advice.
- What it did: it accepted the picture with no warning. The card shows a round blot, which is the eye, and says
  "Braezzling is 38% alike". The character's exact double stays on offer.
- The same happens with a black silhouette that has a red eye on #303030 (37%), a green one (#5a6e55) with a
  yellow eye on #808080 (38%), and a 45% opaque one with a solid eye on a transparent background (38%). Without
  its eye, the gray one is refused.

**2. A character that's cropped to its edges can be read inside out, with no warning.**
- Input: a 280 by 280 PNG of a black ghost on white, whose top is a half circle of radius 140 and whose lower half
  fills the picture's width. Add it to the cast, and discard nine times.
- Right answer: the member is the ghost, as it is when the picture has a margin of 20 pixels, or else the picture is
  refused or has a warning. Kaerel is 49% like that ghost, so it mustn't be offered. Neither the page nor README.md
  asks for a margin around a solid character.
- What it did: it accepted the picture with no warning, and the card shows the two white corners as the character.
  Shape 10 is Kaerel, said to be 2% alike. Shape 13, Pegock, is at the limit too, and is said to be 6% alike.
- A blocky robot that's cropped to its head, arms and feet is likewise read as the gaps between its limbs.

**3. A tab that once failed to save later wipes out what another tab has saved, with no warning.**
- Input: open tabs A and B, and keep one in A. Fill the site's storage (I used filler keys), and keep four more in A,
  which warns that they aren't saved. Free the storage. In B, remove the Dragon and the Mantis and keep two, all of
  which is saved. (I made the removals just before freeing it.) Go back to A, and discard once.
- Right answer: B's saved work survives, or she's told before it goes. README.md says that the session is kept in the
  browser and that a tab follows the others, and the warning speaks only of A's own changes.
- What it did: A never showed B's changes, and its discard replaced them. Both tabs then have A's keepers and all four
  stock monsters, neither shows a warning, and B's Undo is disabled.

### For the owner to decide

README.md names most of these gaps. I tried each, and each could hurt an artist.

1. **Should more misread pictures have a warning?** Braezzling's own picture leaves it on offer, with no warning,
   if it has a gray ground shadow (25% alike), a graded background (31%), or a thick outline with a break (8%).
2. **Should going round the bodies change the tail for good?** With None for both pairs of limbs, passing through
   Sinuous poses the creature as a serpent. Back at Hulking, its tail's length had gone from 14 to 70 and its girth
   from 89 to 31, on dials of 0 to 99, and its neck had changed too. Only Undo brings them back. README.md warns
   only of a limb's length.
3. **Should Next form be able to give a keeper's exact double?** Lock all but the horns, and tick None for those.
   Press on to None and keep, twice. The sheet has Braezzling and Foomwick, which are the same shape, and both
   count toward the fifty.
4. **Should there be a way back to a lost session?** Starting over and then reloading loses every keeper. So does a
   save that's cut short: its warning goes at the first verdict, and the page can't restore the copy that the
   browser keeps.
5. **Should notices cover the buttons on a phone?** At 390 by 750, two refused presses of Next form left notices
   over the tail's row, so the next tap there did nothing.

### What else was tried, and held

- Next form by mouse and touch at five screen sizes, and the keys in dialogs, after a button is disabled and with
  all eight parts locked.
- Posing 36,000 random creatures under four briefs. With no locks, feet were level to 1.4 units. Posing again, as a
  new tail does, changed just one, by one step of a dial.
- 4,800 random creatures each had one outer edge, and each was ruled out at the loosest limit by a fine sampling of
  itself.
- Pictures of 32 pixels and of 4,000, a rough JPEG, a white WebP on nothing, a single pixel and a long strip.
- 300 keepers, a seed of markup and emoji, and all six files of the sheet and the tree. A verdict took under a tenth
  of a second, a reload two seconds, and a file 13 seconds at most.
- A second tab, one that was frozen, one reached by Back, and undoing a start over with both open.

I didn't measure README.md's figures for line drawings and coarse sampling again, or edit a picture's readings in a save.

## 2027-01-08, a second look

The program is as it was for the review above, whose findings I didn't try again.

### Bugs

All three were seen in Chromium, on a release build. Each starts on a fresh page, with "amber fox" and the stock cast.
The pictures are the stage's own shape, filled in black on a canvas, with the usual smooth edges.

**1. A clean black silhouette on white doesn't rule out its exact double at a looser limit.**
- Input: discard five times, so that Grogyx is on offer. Draw it in black, 500 pixels across, in the middle of a white
  PNG of 1000 by 1000. Set the limit to 80%, and add the picture.
- Right answer: Grogyx leaves the stage, as it does when the same picture has a transparent background. SPEC.md says
  that a shape within the limit is never offered, and README.md that a double is caught at any limit, since it
  "scores at least 70% the first time, and 90% the second". The picture follows all of the page's advice.
- What it did: Grogyx stays on offer, "76% alike". There's no warning, and the shape on the card looks right, so
  checking the card doesn't help.
- It's common. Drawn that way, 16 of 24 offers got past their own picture at 90%, and none did on a transparent
  background. It's worse for a sprite. At 120 pixels on a white 128 by 128, Braezzling stays at a limit of 75%
  ("73% alike"), and Grogyx at 60% ("58% alike"). Both are ruled out if the sprite's background is transparent.
- I didn't see it let a double through at the default of 45%. The lowest score was 52%, for a sprite of 64 pixels.

**2. Empty space around a character lets its exact double through, even on a transparent background.**
- Input: discard five times. Draw Grogyx in black, 300 pixels across, in the middle of a transparent PNG of 3508 by
  2480, which is an A4 page. Set the limit to 70%, and add the picture.
- Right answer: Grogyx leaves the stage. The same drawing on a transparent 340 by 340 rules it out at 70%, and even
  at 90%. The Cast screen says "at any size", and README.md warns of scaling only over 4,096 pixels.
- What it did: Grogyx stays on offer, "67% alike", with no warning. On such a page, 17 of 24 offers got past their own
  picture at 90%, Braezzling among them (84%). I didn't see this at 45% either.

**3. In a dark high-contrast theme, the creatures are black on black.**
- Input: open the page with forced colors and a dark scheme, as Windows' contrast themes give. I used Chromium's
  emulation of `forced-colors: active` and `prefers-color-scheme: dark`.
- Right answer: the creature can be seen, since the page is for judging it by eye.
- What it did: the text and buttons adapt, but the paper turns black and the ink stays #0d0b09. The creature on offer,
  its parts' pictures and every keeper on the sheet are all but invisible.

### For the owner to decide

README.md names each of these gaps, at least in part.

1. **Should paper that isn't an upright rectangle get a warning?** On a transparent background, Braezzling on a white
   sheet that's tilted by three degrees, or on a round white token, is read as the paper. There's no warning, and it
   stays on offer at 45% (37% alike). So it does under a screenshot's dark title bar (25%), or drawn twice in one
   picture (15%). A painted checkerboard with 40-pixel squares is read as a block, also with no warning.
2. **Is it acceptable that a closed line drawing misses its own creature this often?** README.md says 1 in 200 at 45%,
   and 1 in 16 at 60%. With a 3-pixel black line just outside a 900-pixel shape, on white, I got 3 in 150 and 35 in
   150. For example, discard 104 times and add Miryx's drawing, and it stays on offer at 43%. Bug 1 may play a part.
3. **Should a save's readings be checked against its tracing?** With a picture's two readings zeroed in the save, it
   loads with no warning, and its double is offered at "0% alike". That takes editing by hand.

### What else was tried, and held

- Thirty creatures' own saved PNGs, each of which ruled out its creature at 90%.
- Sixty hatched pictures added at once, and then 130 verdicts. Those that I timed took under a tenth of a second, the
  page's memory stayed near 100 MB or under, and a reload took under half a second.
- Empty, cut-short and repeated files among good ones, and nine bad files at once. Each refusal was shown.
- Killing the browser half a second after a verdict. All ten keepers came back, even with a verdict given in the
  moment before they did. With storage blocked, the page works and warns.
- 7,000 random clicks, keys, undos and reloads over two tabs, one the size of a phone. There was no error, no offer at
  the limit, and no offer, slider or count of ticks that disagreed with the save.
- 200 keepers under four presets, whose shapes in the saved sheet matched the screen's to 99%. Seeds with control
  characters or half an emoji still gave a sheet.
- 1,400 offers under seven briefs, four of them with one pair of legs, of which none dragged on the ground.
- 150 verdicts at each of five limits from 25% to 35%, with no dead end. With 34 members, there was none at 45% or
  35%, and one after 11 verdicts at 30%.
