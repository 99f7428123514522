# Reviews

Each review describes the commit that it names. Everything in the two below has since been fixed, or is
among the Limits in README.md.

## 2027-01-09, of de67818, after the Cloth was added

Squares are given as column and row, counted as for the marker. Touch was Chromium's emulation.

### Bugs

**1. A short drag by finger wipes less than the same drag by mouse or keys, and misses where it began.**

- *Input:* At 390 by 800, in a new game paused at 16:50 on day 1, choose the Cloth. Drag from the middle of
  4, 50 to the middle of 6, 50.
- *Right answer:* The washhouse has 157 ml and the cloth shows "53 of 200 ml", as they do by mouse and by
  Enter on those three squares. TICKET.md says "The same wipes give the same house by mouse, finger or
  keyboard", and README.md says "A drag is a row of dabs".
- *What it did:* By finger, the washhouse has 178 ml and the cloth shows "32 of 200 ml". Square 4, 51,
  right under where the finger came down, still says "Dew is forming. Damp for 3 of the 8 hours".
- *Also seen:* From 4, 50 to 5, 50, a finger takes 32 ml and a mouse 43, at 390 by 800 and at 1024 by 640.
  At 320 by 640 the mouse takes 32 too. With the Quilt, the first drag leaves 231 squares by finger and 225
  by mouse. The ticket's own drag, to 7, 50, is right by both.

**2. At 1024 by 640, the news covers the tools and takes their clicks.**

- *Input:* In a new game at that size, open the washhouse's grate at 16:50, as README.md suggests, and
  leave the speed at Play. Just after 00:00 on day 2, click the middle of the Cloth's button.
- *Right answer:* The Cloth is chosen. TICKET.md says "All four tools stay in view at 1024 by 640".
- *What it did:* The Hand stayed chosen. Two pieces of news lay over the middles of Quilt, Take down and
  Cloth, and of three lenses. They go by themselves after nine seconds each, so this lasts about three.
- *Also seen:* With the Cloth in hand, two pieces hide its figure too. On a phone, one is enough, and an
  untouched game has one at 22:00 on day 1. At 844 by 390 it covers those three tools and the cloth's
  figure, and at 390 by 664 the date and all three speeds.

### For the owner to decide

- **Should the verdict be shown again on request?** At 1280 by 800, a dab on the house just after spring
  comes closes it, and so does the Enter that was meant for the marker. Someone who is busy wiping may never
  read it. Nothing brings it back, and its headline and hours of shivering are nowhere else on the page.
- **Should a slanting drag depend on its speed?** At 1280 by 800 and 16:50 on day 1, a straight drag from
  4, 50 to 9, 54 takes 99 ml if the mouse reports one move, and 110 ml if it reports thirty.
- **Should the cloth say "Soaked until midnight" when no midnight is left?** It does on the last morning and
  in spring, though the next dry one comes only with another winter.

### What else was tried, and held

- Three winters of random dabs, quilts, wardrobes, stoves and vents, checked each minute against a separate
  count: the water's accounts, where dew forms, mildew's spell, the cloth's reach and limit, and every mark
  for a wipe.
- Two winters of random play without the Cloth, here and at 03415f2, before there was one. The water, the
  mildew and the coal came out the same.
- With the Cloth: a drag let go outside the picture, a second mouse button during a drag, a pinch that goes
  on with one finger, and spring arriving during a drag by mouse or finger.
- "Another winter" at eight sizes from 320 to 1025 pixels wide, scrolled from top to bottom with a chart
  open. It covered nothing in the panel or the toolbox. A double click on it began one winter, and the
  next winter's cloth was dry.

## 2027-01-09, of 6546e8d, a second look

The code is the same as above, so those bugs are still open. This review looked at the charts, the table,
the verdict and the marker, in Chromium. Touch was its emulation, with a phone's larger controls.

### Bugs

**1. A double click on a room's name fixes the panel on an old hour, or opens another room's chart.**

- *Input:* At 1280 by 800, open the washhouse's grate at 16:50 on day 1, and pause at 12:00 on day 5. The
  table shows +7, −1 and −11. Double-click "Welts' room", and move the pointer away to the picture.
- *Right answer:* The Welts' chart opens, and the differences stay. README.md says that a room's name opens
  its chart, and that the winters are compared at the latest hour "unless you pick one". None was picked.
- *What it did:* All three differences went, and the panel said "At 02:00 on day 2, against". It still said
  so, and showed no difference, after playing on to day 6.
- *Also seen:* The same at 1366 by 650 and 1536 by 730, and by a double tap at 390 by 800. After a single
  click, moving the mouse one pixel picks 03:00 on day 2. In a test's tab, the same double click opened the
  kitchen's chart at 1920 by 950, and so did one on "Attic" at 1280 by 800. It's right at 1024 by 640.

**2. At 1024 by 640, the marker hides which squares the cloth would reach.**

- *Input:* In a new game at that size, pause, choose the Cloth, and move the marker to 4, 40, where the
  ticket's case 4 dabs.
- *Right answer:* Six squares are shown in reach, and not the three behind the wardrobe, as they are when
  the mouse points there. TICKET.md says that the Cloth is worked by the marker too, and "The picture shows
  which squares a dab would reach".
- *What it did:* The marker's own pink, white and black ring covered all eight squares around it, but for a
  pixel or two at the corners. It looks the same over the wardrobe as over the squares in reach.
- *Also seen:* At 1280 by 800 the outer edges of those squares do show.

**3. On a short screen, the verdict opens already scrolled past its headline.**

- *Input:* On a touch screen of 844 by 390, open the washhouse's grate at the start, and wait for spring.
- *Right answer:* It opens at its top, with "Spring has come", "Warm, but black with mildew" and the names
  of its three figures. The headline is the winter's result, and is nowhere else on the page.
- *What it did:* It began with a bare "22%", "0 h" and "47 kg". The rest is there if you think to scroll up.
- *Also seen:* At 360 by 640 and 375 by 553 the headline is out of sight too. At 390 by 664 it all fits.

### For the owner to decide

- **Should the coal's forecast say that it goes by the last day?** Open every vent at the start, and put out
  every stove at 12:00 on day 4. The heap then goes from 833 kg to 831 in nine hours, and all that time the
  forecast has it gone before spring, "at this rate", beginning with day 8. README.md doesn't say which rate.
- **Should an arrow's tip come up without a mouse?** A tap or a long press on an arrow shows nothing, and Tab
  passes it by. A difference's tip works all three ways.
- **Does a phone 320 pixels wide matter?** There, the verdict cut off the last digit of "215 kg" of coal, and
  the table's stoves and vents are off its right edge. From 360 pixels up, even the widest verdict fits.

### What else was tried, and held

- Forty-eight whole winters at the extremes of vents, doors, grates and stoves, with no panic. Every vent is
  inside its room, and every wardrobe can be put back where it began.
- Four winters on end, left alone. Each had the first one's verdict, and memory stayed near 5 MB.
- Sorting the table while the clock runs, which keeps the keyboard on its room. A swipe that begins on a
  chart, a tap on the news, and a double click on either of the verdict's buttons.
- Pointing along a chart in a hurry on day 9, dark mode, a zoomed picture on a dense screen, and 200 random
  steps.
