# Reviews

## 2027-01-08, after Next form

### Bugs

All three were seen in Chromium. Each starts on a fresh page, with "amber fox", the stock cast and the limit of 45%.

**1. A character that's close in tone to its background is read as just its eye, with no warning.**
- Input: draw Braezzling, the first offer, in light gray (#d3d3d3) on plain white, 1000 by 800 pixels, with one
  small black eye. Add it to the cast.
- Right answer: Braezzling leaves the stage, as it does when the same picture is black, or else the picture is
  refused or has a warning. SPEC.md says that a shape within the limit of the cast is never offered, and README.md
  that ink is "whatever differs from the color around the border". The picture follows all of the page's advice.
- What it did: it accepted the picture with no warning. The card shows a round blot, which is the eye, and says
  "Braezzling is 38% alike". The character's exact double stays on offer.
- The same happens with a black silhouette that has a red eye on #303030 (37%), a green one (#5a6e55) with a
  yellow eye on #808080 (38%), and a 45% opaque one with a solid eye on a transparent background (38%). Without
  its eye, the gray one is refused.

**2. A character that's cropped to its edges can be read inside out, with no warning.**
- Input: a 280 by 280 PNG of a black ghost on white, whose top is a half circle of radius 140 and whose lower half
  fills the picture's width. Add it to the cast, and discard nine times.
- Right answer: the member is the ghost, as it is when the picture has a margin of 20 pixels, or else the picture is
  refused or has a warning. Kaerel is 49% like that ghost, so it mustn't be offered. Neither the page nor README.md
  asks for a margin around a solid character.
- What it did: it accepted the picture with no warning, and the card shows the two white corners as the character.
  Shape 10 is Kaerel, said to be 2% alike. Shape 13, Pegock, is at the limit too, and is said to be 6% alike.
- A blocky robot that's cropped to its head, arms and feet is likewise read as the gaps between its limbs.

**3. A tab that once failed to save later wipes out what another tab has saved, with no warning.**
- Input: open tabs A and B, and keep one in A. Fill the site's storage (I used filler keys), and keep four more in A,
  which warns that they aren't saved. Free the storage. In B, remove the Dragon and the Mantis and keep two, all of
  which is saved. (I made the removals just before freeing it.) Go back to A, and discard once.
- Right answer: B's saved work survives, or she's told before it goes. README.md says that the session is kept in the
  browser and that a tab follows the others, and the warning speaks only of A's own changes.
- What it did: A never showed B's changes, and its discard replaced them. Both tabs then have A's keepers and all four
  stock monsters, neither shows a warning, and B's Undo is disabled.

### For the owner to decide

README.md names most of these gaps. I tried each, and each could hurt an artist.

1. **Should more misread pictures have a warning?** Braezzling's own picture leaves it on offer, with no warning,
   if it has a gray ground shadow (25% alike), a graded background (31%), or a thick outline with a break (8%).
2. **Should going round the bodies change the tail for good?** With None for both pairs of limbs, passing through
   Sinuous poses the creature as a serpent. Back at Hulking, its tail's length had gone from 14 to 70 and its girth
   from 89 to 31, on dials of 0 to 99, and its neck had changed too. Only Undo brings them back. README.md warns
   only of a limb's length.
3. **Should Next form be able to give a keeper's exact double?** Lock all but the horns, and tick None for those.
   Press on to None and keep, twice. The sheet has Braezzling and Foomwick, which are the same shape, and both
   count toward the fifty.
4. **Should there be a way back to a lost session?** Starting over and then reloading loses every keeper. So does a
   save that's cut short: its warning goes at the first verdict, and the page can't restore the copy that the
   browser keeps.
5. **Should notices cover the buttons on a phone?** At 390 by 750, two refused presses of Next form left notices
   over the tail's row, so the next tap there did nothing.

### What else was tried, and held

- Next form by mouse and touch at five screen sizes, and the keys in dialogs, after a button is disabled and with
  all eight parts locked.
- Posing 36,000 random creatures under four briefs. With no locks, feet were level to 1.4 units. Posing again, as a
  new tail does, changed just one, by one step of a dial.
- 4,800 random creatures each had one outer edge, and each was ruled out at the loosest limit by a fine sampling of
  itself.
- Pictures of 32 pixels and of 4,000, a rough JPEG, a white WebP on nothing, a single pixel and a long strip.
- 300 keepers, a seed of markup and emoji, and all six files of the sheet and the tree. A verdict took under a tenth
  of a second, a reload two seconds, and a file 13 seconds at most.
- A second tab, one that was frozen, one reached by Back, and undoing a start over with both open.

I didn't measure README.md's figures for line drawings and coarse sampling again, or edit a picture's readings in a save.
