# Reviews

## 2027-01-09, of de67818, after the Cloth was added

Squares are given as column and row, counted as for the marker. Touch was Chromium's emulation.

### Bugs

**1. A short drag by finger wipes less than the same drag by mouse or keys, and misses where it began.**

- *Input:* At 390 by 800, in a new game paused at 16:50 on day 1, choose the Cloth. Drag from the middle of
  4, 50 to the middle of 6, 50.
- *Right answer:* The washhouse has 157 ml and the cloth shows "53 of 200 ml", as they do by mouse and by
  Enter on those three squares. TICKET.md says "The same wipes give the same house by mouse, finger or
  keyboard", and README.md says "A drag is a row of dabs".
- *What it did:* By finger, the washhouse has 178 ml and the cloth shows "32 of 200 ml". Square 4, 51,
  right under where the finger came down, still says "Dew is forming. Damp for 3 of the 8 hours".
- *Also seen:* From 4, 50 to 5, 50, a finger takes 32 ml and a mouse 43, at 390 by 800 and at 1024 by 640.
  At 320 by 640 the mouse takes 32 too. With the Quilt, the first drag leaves 231 squares by finger and 225
  by mouse. The ticket's own drag, to 7, 50, is right by both.

**2. At 1024 by 640, the news covers the tools and takes their clicks.**

- *Input:* In a new game at that size, open the washhouse's grate at 16:50, as README.md suggests, and
  leave the speed at Play. Just after 00:00 on day 2, click the middle of the Cloth's button.
- *Right answer:* The Cloth is chosen. TICKET.md says "All four tools stay in view at 1024 by 640".
- *What it did:* The Hand stayed chosen. Two pieces of news lay over the middles of Quilt, Take down and
  Cloth, and of three lenses. They go by themselves after nine seconds each, so this lasts about three.
- *Also seen:* With the Cloth in hand, two pieces hide its figure too. On a phone, one is enough, and an
  untouched game has one at 22:00 on day 1. At 844 by 390 it covers those three tools and the cloth's
  figure, and at 390 by 664 the date and all three speeds.

### For the owner to decide

- **Should the verdict be shown again on request?** At 1280 by 800, a dab on the house just after spring
  comes closes it, and so does the Enter that was meant for the marker. Someone who is busy wiping may never
  read it. Nothing brings it back, and its headline and hours of shivering are nowhere else on the page.
- **Should a slanting drag depend on its speed?** At 1280 by 800 and 16:50 on day 1, a straight drag from
  4, 50 to 9, 54 takes 99 ml if the mouse reports one move, and 110 ml if it reports thirty.
- **Should the cloth say "Soaked until midnight" when no midnight is left?** It does on the last morning and
  in spring, though the next dry one comes only with another winter.

### What else was tried, and held

- Three winters of random dabs, quilts, wardrobes, stoves and vents, checked each minute against a separate
  count: the water's accounts, where dew forms, mildew's spell, the cloth's reach and limit, and every mark
  for a wipe.
- Two winters of random play without the Cloth, here and at 03415f2, before there was one. The water, the
  mildew and the coal came out the same.
- With the Cloth: a drag let go outside the picture, a second mouse button during a drag, a pinch that goes
  on with one finger, and spring arriving during a drag by mouse or finger.
- "Another winter" at eight sizes from 320 to 1025 pixels wide, scrolled from top to bottom with a chart
  open. It covered nothing in the panel or the toolbox. A double click on it began one winter, and the
  next winter's cloth was dry.
