# The Damp Corner

The Damp Corner is a game about where damp goes. Four families share a tall house in an old boot, and
somebody's wall is always wet. Steam from their kettles, their baths and their sleep rides the warm air
until it meets a cold corner. Dew beads there, and if it stays, mildew follows. You have ten winter days
and one heap of coal to keep them warm and dry, and one room's cure often moves the trouble upstairs.

## Your first winter

Run this in the project's folder, and open http://127.0.0.1:8080 in a browser that has WebGPU.

    stet run

The winter starts at once. Point at a wall to see how wet it is. With the Hand, click a vent, a door or a
floor grate to open or shut it, click a stove to turn it up or put it out, and drag a wardrobe out of its
corner. Choose the Quilt to insulate a cold wall, or the Cloth to wipe one. Warmth and fresh air both cost
coal. Spring brings a verdict, and then you can try to do better in another winter.

### An example

This gives the same figures however long you take over each step.

1. Load the page, press **Hurry** (the double arrow beside the date) and change nothing. In about two minutes
   the verdict says "Warm, but black with mildew", with 22% mildew, 0 h of shivering and 50 kg of coal left.
   It adds, "The damp corner was in the washhouse, with 81% mildew."
2. Press **Look round**. The washhouse is the room at the bottom left. Click the brass grate in its ceiling,
   and the note says "Washhouse: grate open".
3. Press **Another winter**. The news says, "The washhouse is drier than last winter, but upstairs the Welts'
   room is wetter."
4. Press **Hurry** again. The house ends with the same 22% mildew, but the verdict shows that it has moved:

   > Mildew is down most in the washhouse: 57%, against 81% last winter.
   >
   > Mildew is up most in the Welts' room: 42%, against 24% last winter.

## What's proved and what's tested

    stet prove   # proves the claims
    stet test    # runs the tests, many of them in Chromium, in ten minutes or so

It's proved that all moisture is accounted for, that dew forms only where a surface is too cold, and that
mildew needs an unbroken spell of damp. So is all that follows **Proved** in a rule below, and the rest
should be taken as unproved. Indexes and overflow are checked at run time wherever they aren't proved, and a
claim says nothing about a minute that panics.

The proofs take these on trust, so they're **only tested**:

- **The physics.** How much vapor air holds, and the rounding of a wall's temperature, are compared with a
  handbook and a second formula. The floor plan, the air that drafts and vents swap, and vapor's staying in
  the rooms are tested. So is all that changes a temperature, which is in floating point.
- **The residents.** Tests check when they cook, wash and sleep, the steam that makes, and who shivers.
- **How a winter plays.** Corners, glass and the backs of wardrobes are cold, a grate can move the trouble
  upstairs, and a careful player can end warm and dry. The example above is a test.
- **The controls.** Tests check which squares and things each click, drag, pinch and key works on. Drawn
  strokes, at many speeds and sizes, are compared with Enter on each of their squares.
- **Working out the figures.** That covers each room's temperature, Dew and Mildew, the cloth's milliliters,
  the forecast, the news, that every arrow that's due is shown, and each mark's words, room and hour.
- **That winters repeat.** Over whole winters, a record has what the panel showed, Left alone is a new game's
  winter, two winters played alike have the same record, the next keeps your changes, and a lens or a chart
  changes nothing. That rests on floating-point sums repeating exactly.
- **The page.** No proof says that it keeps to one game or shows its values. Tests read it back, and place the
  news and the verdict at fourteen sizes. Their GPU is software, so a real one's frame rate is unmeasured.

## The rules

### The winter

- A day takes 72 seconds at Play, and you can pause or hurry the clock.
- Spring comes at 09:00 after the tenth day. The nine hours before that are called the last morning.
- Another winter has the same weather, and starts at Play with the house as you left it.
- **Proved:** Before spring, nothing that you do brings more coal, less mildew or fresh accounts. There's a
  verdict just when it's spring, the date says Spring just then, and the clock never runs past it.

### Water, dew and mildew

- Every square of a room has its air and the wall behind it, so dew and mildew make a map on the wallpaper.
  Furniture doesn't block the air.
- **Proved:** What's in the air, on the walls and vented always adds up to what was given off, to the
  microgram. Each minute, the steam from cooking is put down to kettles, from bathing and laundry to baths,
  and from sleep to sleepers. Any other new water counts as fresh air.
- Fresh air includes the air that the house starts with, and Vented counts drafts as well as open vents.
- **Proved:** If a wall gets wetter in a minute, the air beside it holds more vapor than it could at that
  wall's temperature, and if it gets drier, the air doesn't. In every minute and every room, the stairs too,
  dew does form on a wall that's clearly too cold, unless it's sodden, and does dry off one that's warm
  enough. A sodden wall takes no more. Between minutes, only a wipe changes a wall's dew.
- **Proved:** A patch of mildew grows in a minute only if it was damp then and in every minute of the eight
  hours before. After such a spell it does grow, until it's black, and it never shrinks in a winter. Every
  patch starts clean, is updated once a minute, and is damp just when it has dew on it and isn't glass.

### Coal and warmth

- **Proved:** The coal that's left and the coal that's been burned add up to the winter's supply. Each minute
  the heap loses just what the stoves, the kettles and the hot water used, though its last gram or two may be
  wasted. Cooking and washing make no steam without coal, and a stove that's out burns none, even in a pause.
- Cooking and washing burn coal whatever the stoves are set to.
- People shiver in a room that's below 11°C, unless they're walking.
- A shut door has a gap under it, and opens for anyone who passes.

### Wardrobes and quilts

- A wardrobe can be dragged to any room but the stairs. It keeps warmth from its wall, but not vapor.
- Pointing at a wardrobe shows what's behind it, and its note gives the figures of the wall behind that spot.
  If it's being carried and can't follow the hand, they're of the nearest spot that it covers.
- A dab of the Quilt covers a square and those of the eight around it that are in its room and aren't glass.
  Take down takes those back. The picture shows which they are, even when no quilt is left.
- **Proved:** The quilts that are hung and spare add up to 240 squares, and hang only on a room's wall. Each
  minute, a wall's rate of losing heat is set to a fifth of its bare rate if it has a quilt, and to its bare
  rate if it hasn't.

### The cloth

- The Cloth wipes even in a pause, by a click or a drag, and a drag can soak it partway.
- **Proved:** A dab takes all the dew off its square and the eight around it, quilted or not and glass too,
  apart from any that are outside its room or behind a wardrobe. It takes no other water. What it takes is
  added to the cloth and to Vented, and put down to that room. A dab that takes no dew changes nothing in
  the house.
- **Proved:** Mildew that has grown stays. But taking a square's dew breaks its spell of damp, even if dew is
  back the next minute, so its mildew needs another eight hours before it grows again.
- **Proved:** A cloth is good for 200 ml. The dab that reaches that is finished in full, and the cloth is
  called soaked just when it has that much. A dab does nothing then, or in spring. The cloth is dry in a new
  winter and at each midnight, and nothing else dries it.
- The cloth's figure is rounded up, so it can read "200 of 200 ml" and have one dab left. In spring it reads
  as it was left. It says "Soaked until midnight" even when no midnight is left to come.
- The picture shows the squares in its reach, even when it's soaked or it's spring, and wardrobes stay solid
  while it's chosen. On a small picture, the marker's ring can hide those squares.

### Mouse and finger

- The same changes give the same house by mouse, finger or keyboard. The wheel or a pinch zooms the picture.
- **Proved:** Pointing, zooming, pinching, moving an empty-handed marker and choosing a yardstick change
  nothing in the house, its coal or its water.
- A stroke of the Quilt, Take down or the Cloth dabs each square as the pointer enters it, from where it came
  down to where it lifted, so a tap that slips into the next square dabs both. It dabs nothing until it's too
  long for a tap, or lifts, since it may yet be a pinch.
- Between two reported positions a stroke goes straight. The pointer counts as a 256th of a square lower
  than it is, so at an exact corner it dabs the lower of the two squares beside the corner, and not the upper.
- **Proved:** The squares of a straight line run from its first place's to its last place's, each beside the
  one before, and the line touches them all.
- A double click or a double tap does what a single one does on a room's name, the button that closes a
  chart, "Look round", "Verdict" and "Another winter". The second press is ignored if it's on the same spot
  within half a second, or if the browser counts it as a double click.

### The keyboard

- Tab to the picture, and a marker shows on one square. The arrow keys move it one square, or five with
  Shift. It keeps its square while the keyboard is elsewhere.
- Enter or Space does what a click there does, with the chosen tool. With the Hand on a wardrobe it takes
  hold, and the marker carries the wardrobe as a drag would. Enter, Space, Escape, a change of tool or
  leaving the picture lets go, where the wardrobe stands.
- **Proved:** The marker carries a wardrobe only while it's shown and the tool is the Hand.
- A click or a tap on the picture doesn't bring the marker up. An arrow key then does, and so does Enter or
  Space, which that once does nothing more.

### Notes and lenses

- A note describes what's under the pointer or the marker, however the picture is moved. A wall's gives its
  temperature and the dew point. **Proved:** Its word for the wall, such as Drying or Sodden, never
  contradicts what the dew has just done.
- Whichever of the marker and the pointer moved last has the note, and Enter or Space brings it back to the
  marker. A zoomed picture follows the marker while that has the note. So the pointer can pan away from it,
  and the next key pans back.
- After a tap, the note and any view behind a wardrobe stay with that place until the next touch on the
  picture. They outlast a touch on the tools, the speeds or the zoom buttons.
- Each streak is colored by its source. Streaks and trickles are for show, and aren't in the accounts.
- The Vapor lens shows the vapor in the air, and the Warmth lens shows the warmth of the walls.
- The Change lens maps each square's difference in mildew from the yardstick, behind wardrobes too. Blue is
  better, orange is worse and gray is the same, so it leaves out the streaks. A wall's or a wardrobe's note
  adds both percentages.

### The panel

- **Proved:** Each source, On walls and Vented is its own amount, rounded down to a tenth of a liter. Both
  totals are the sum of the sources as shown, and In the air takes up the difference, so a total can be up to
  0.3 L below the true one rounded down. No source, total or Vented goes down in a winter, in the true
  accounts or as shown.
- **Proved:** The coal reads 0 kg just when it's all gone, and is said to have lasted just when it's spring
  and some is left.
- The coal's forecast goes by the last 24 hours, so it's slow to follow a change to the stoves.
- The table rounds a room's temperature down. **Proved:** That never takes it across 11°C.
- On each hour, an arrow compares a room's Dew figure with its figure 24 hours earlier in the same winter, so
  there are none until 14:00 on day 2. It stays until the next hour, even after a wipe. Its tip gives the hour
  and both figures, and needs a mouse.
- **Proved:** A Dew figure counts as wetter or drier just when it differs by over 10 ml and over a tenth of
  the one that it's compared against, which is yesterday's for an arrow and the yardstick's for the news. An
  arrow never contradicts its two figures.

### Yardsticks

- The winter is set beside a yardstick, which you can switch at any time. *Left alone* is the winter of a new
  game in which nothing is touched. *Last winter* is the one just finished, as it was played, and every
  winter but the first starts on it.
- The two are compared at a whole hour, the latest unless you pick one, by the figures as the page rounds
  them. Beside each room's Mildew and beside the coal, the panel has this winter's figure minus the
  yardstick's, unless they're equal. Its tip gives the hour and both figures.
- **Proved:** No hour of Left alone is ever changed or struck out. When a new winter begins, Last winter
  becomes the hours and the verdict of the one just finished, and stays so all winter. Nothing else that you
  do rewrites this winter's hours, even in spring.
- **Proved:** A comparison sets one of this winter's hours beside the same hour of the chosen yardstick. Two
  hours with the same record show no difference in the coal, a room or a square.

### Charts and marks

- A room's name opens its chart of Dew and Mildew in both winters, which scrolls into view and takes the
  focus. Escape closes it.
- Pointing picks an hour until the pointer leaves the chart. A click, a tap or a key keeps it, even on
  another room's chart, until Latest or End is pressed, the chart is closed or another winter begins.
- The arrow keys and two buttons move the pick by an hour. With Shift the keys go a day at a time, and Home
  goes to the first hour. In the row of marks, the pointer takes a mark that's near.
- A picked hour is the hour of the panel's differences, the Change lens and its notes too. The house, the
  panel's own figures, the news and the verdict don't follow it.
- An hour has a mark if the room differs from the hour before, and picking it says how. A door, a trapdoor or
  a grate counts for both its rooms. A wipe's mark gives all the dew since that hour, rounded up. What you
  change in spring carries over unmarked.
- **Proved:** A room differs between two hours just when its stove's setting, vent, doors, grates, quilts or
  wardrobes do, or more dew has been wiped up there.

### The news

- Besides giving warnings, the news says when a room is drier than in the yardstick and one upstairs is
  wetter, from the first hour on.
- Each piece is told once a winter, on the hour, and later news never pushes a warning off the page. If damp
  has moved upstairs from several rooms, one is told of each hour, while it's still true. Each yardstick has
  its own such news, so after a switch the same rooms may be told of on the next hour.
- The news lies in the sky over the boot's toe, with the newest last, and a note goes to the picture's top
  left corner meanwhile. It's part of the picture and scrolls out of view with it, so it never covers or
  moves a button or a figure. Where the sky is too small it reaches over the house, and any pieces that the
  picture has no room for are a scroll away in the list.

### The verdict

- **Proved:** A winter is cold just when there were over 24 whole hours of shivering. No room has a higher
  percentage of mildew than the one that's named as the damp corner.
- Shivering is added up over everyone. A winter is dry with up to 10% mildew, and musty with up to 16%.
- The verdict gives the yardstick's figures under its own, and has its own switch of yardstick, since it
  blocks the panel's.
- **Proved:** Its best and worst rooms are those whose mildew is furthest below and above the yardstick's, or
  the first in the table of any that tie. There's a best just when some room is below, and a worst just when
  one is above.
- It opens at its top with the focus on its headline, so a stray Enter doesn't put it away. If there's news
  as it opens, it stands beside that, or below it in a window less than 560 pixels wide, and stays there when
  the news goes.
- Once it's put away, "Verdict" brings it back, with the figures that spring came with, until the next winter
  begins.

### The layout

- The page is made for widths from 360 pixels. Below that, a figure or a switch can be cut off.
- In a window from 640 to 1024 pixels wide, the date, the speeds and the coal sit beside the tools, under the
  house.
- A chart opens under the table, or beside it in a window from 768 to 1024 pixels wide.
- After "Look round", "Verdict" and "Another winter" scroll with the page. They're in the picture's top
  corner, or under the tools in a window less than 640 pixels wide, where they would hide the attic's vent.

### Other limits

- A reload begins a new game. Nothing is saved, so it loses the winter, your changes and last winter's record.
- The first winter takes twice the sums, since the house that's left alone runs beside yours. That's about
  0.4 ms more for each of its minutes, or under 1 ms a frame in a hurry.
- Heat isn't exactly conserved.
- The flow bunches vapor up, though it loses none. Evenly damp air becomes up to 16% uneven, or 50% in a spot
  under an open grate, which can leave a speck of mildew there.

## The code

It's all in site/src, apart from site/style.css, which begins with a list of the layouts. Start with
house/house.stet, which moves everything on by a minute, and then play/game.stet, which runs the winters.

| Folder | What's in it |
|-|-|
| rules/ | Water, mildew, coal, quilts, the cloth and a stroke's squares, in whole numbers, with their claims |
| house/ | The floor plan, the fittings, the air, the walls, the weather and the residents |
| play/ | The game, its controls, its records and its figures |
| draw/ | The picture, from scene.stet down. There are no images, only shapes and shaders |
| page/ | The canvas, the toolbox, the panel, the chart, the news and the verdict, with their state in session.stet |

In play/, controls.stet follows the pointer and the marker. On each hour the game adds to the diary, the
marks and the news. The arrows, the forecast and the comparisons come from the diary, and survey.stet
gathers the panel's figures.

Tests are filed by subject, beside the code. They share the steps in house/refitting.tests,
play/playing.tests and page/steps.tests, and app.tests reads the picture. Spec functions, the numbers that
are written out in claims, and the tests' plain models repeat the code on purpose, so keep them apart from it.

The page uses Stet's look, icons, data table, dialog, toasts, tooltips and gestures, and the rules and buttons
of extra/zoomable. It leaves out these parts:

- It has no `Zoomable` view, since the canvas is drawn afresh for its own camera and a drag may be moving a
  wardrobe.
- It has no tabs, since the tools and lenses don't switch between panels.
- Things in the picture have no tooltips, since they aren't elements. A difference's tip is a widgets/floating
  panel, since a tap brings up no hover card, and a tooltip's words don't keep up with the clock.
- It reads keys by widgets/shortcuts, but has no list of commands, palette or help sheet, since the keys only
  work on the picture, which has its own hint, and on a chart.
- The chart leaves out widgets/list_keys, since Shift moves it by a day and End lets go of the pick.
- A double click isn't found by the `Taps` of extra/gestures, since that knows of one only when it's over, and
  on a single element.
