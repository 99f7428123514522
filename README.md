# The Damp Corner

Four families share a tall house in an old boot, and somebody's wall is always wet. Steam from their
kettles, their baths and their sleep rides the warm air until it meets a cold corner. Dew beads there,
and if it stays, mildew follows. You have ten winter days and one heap of coal.

    stet run     # serves it at http://127.0.0.1:8080, for a browser that has WebGPU
    stet prove   # proves the claims
    stet test    # runs the tests, some of them in Chromium

## What you can do

- **Click** a vent, a door or a floor grate to open or shut it, and a stove to turn it up or put it out.
- **Drag** a wardrobe to any room, or point at one to see what's growing behind it.
- **Hang quilts** on cold walls. There are 240 squares, and you can take them down again.
- **Wipe up dew** with the Cloth, by a click or a drag, even in a pause. A dab takes all the dew off the
  squares that a quilt's would cover, quilted or not, and off glass too, but not from behind a wardrobe.
  The picture shows which those are. The water counts as Vented, and mildew that has grown stays.
- **A cloth is good for 200 ml.** The dab that reaches that is finished in full, and then it's soaked. A
  dry one comes at each midnight and with each winter. In spring it does nothing.
- **A stroke** of the Quilt, Take down or the Cloth dabs each square as the pointer enters it, from where
  it came down to where it lifted, so a tap that slips into the next square dabs both. Between two reported
  positions it goes straight. **At an exact corner** it passes just below, so it dabs the lower of the two
  squares beside the corner, and not the upper.
- **Follow the moisture.** Each streak is colored by its source. The lenses show the vapor in the air
  and the warmth of the walls, and pointing at a wall gives its temperature and the dew point.
- Pause or hurry the clock, and zoom with the wheel or a pinch. A day takes 72 seconds.

Without a mouse:

- **Tab** to the picture, and a marker shows on one square. The **arrow keys** move it one square, or five
  with **Shift**, and it brings up the note that pointing there would. A zoomed picture pans to follow it.
- **Enter** or **Space** does what a click there does, with the chosen tool. With the Hand on a wardrobe
  it takes hold, and the marker carries the wardrobe as a drag would. Enter, Space, **Escape**, a change
  of tool or leaving the picture lets go, where the wardrobe stands.
- On a touch screen, a **tap** leaves its note up until the next touch on the picture, and a tap on a
  wardrobe shows what's behind it for as long.

Try opening the grate above the washhouse, and then watch the Welts' room. Spring brings a verdict.
Once it's put away, **Verdict** brings it back, with the figures that spring came with, until the next
winter begins. That one has the same weather and starts with your changes, at Play, so you can try to
do better.

## What your changes did

The winter is set beside a **yardstick**, which you can switch at any time. *Left alone* is the winter of
a new game in which nothing is touched. *Last winter* is the one just finished, as it was played, and
every winter but the first starts on it. The two are compared at the same whole hour, the latest unless
you pick one, by the figures as the page rounds them.

- **The panel** has this winter's figure minus the yardstick's beside each room's Mildew and beside the
  coal, unless they're equal. Its tip gives the hour and both figures.
- **The Change lens** maps that difference in mildew square by square, behind wardrobes too. Blue is
  better, orange is worse and gray is the same. A wall's or a wardrobe's note adds both percentages.
- **A room's name** opens its chart of Dew and Mildew in both winters. Point, tap or use the arrow keys
  to pick an hour. With Shift they go a day at a time, Home goes to the first hour, and Escape closes it.
- **A mark** under the chart is an hour at which you'd left the room's stove, vent, doors, grates, quilts
  or wardrobes different from the hour before, and picking it says how. A door, a trapdoor or a grate
  counts for both its rooms. What you change in spring carries over unmarked. An hour also has a mark if
  dew was wiped up in the room since the hour before, which gives all of it, rounded up.
- **The news** says when a room is drier than in the yardstick and one upstairs is wetter.
- **The verdict** gives the yardstick's figures under its own, and names the rooms whose mildew is
  furthest below and above the yardstick's. A tie goes to the first in the table.

## The rules it keeps

These are **proved**:

- **All moisture is accounted for.** What's in the air, on the walls and vented always adds up to what
  was given off, to the microgram. What's been given off and what's been vented never go down in a
  winter. Each minute, the steam from cooking is put down to kettles, from bathing and laundry to baths,
  and from sleep to sleepers. Any other new water counts as fresh air.
- **Dew forms only where a surface is too cold.** If a wall gets wetter in a minute, the air beside it
  holds more vapor than it could at that wall's temperature, and if it gets drier, the air doesn't. In
  every minute and every room, the stairs too, dew does form on a wall that's clearly too cold, unless
  it's sodden, and does dry off one that's warm enough. Between minutes, only a wipe changes a wall's dew.
- **Mildew needs an unbroken spell of damp.** A patch grows in a minute only if it was damp then and in
  every minute of the eight hours before. After such a spell it does grow, until it's black, and it never
  shrinks in a winter. Every patch starts clean, is updated once a minute, and is damp just when it has
  dew on it and isn't glass. A wipe that takes its dew breaks the spell, as a dry minute would.
- **The stores are limited.** The coal that's left and the coal that's been burned add up to the
  winter's supply. Each minute the heap loses just what the stoves, the kettles and the hot water used,
  though its last gram or two may be wasted. Cooking and washing make no steam without coal, and a stove
  that's out burns none, even in a pause. The quilts that are hung and spare add up to 240, and hang only
  on a room's wall.
- **A quilt insulates while it hangs.** Each minute, a wall's rate of losing heat is set to a fifth of
  its bare rate if it has a quilt, and to its bare rate if it hasn't.
- **The cloth takes just the dew that it reaches.** A dab takes all the dew off its square and the eight
  around it, apart from any that are outside its room or behind a wardrobe. It takes no other water, and
  shifts no mildew. What it takes is added to the cloth and to Vented, and put down to that room.
- **A cloth is good for 200 ml.** It's called soaked just when it has that much. A dab does nothing then,
  or in spring. The cloth is dry in a new winter and at each midnight, and nothing else dries it.
- **Wiping nothing changes nothing.** A dab that takes no dew leaves the whole house just as it was.
- **A straight line skips no square.** The squares between two places run from the first one's to the
  second one's, each beside the one before, and the line touches them all. Making a stroke of such lines,
  and dabbing its squares, is only tested.
- **A winter can't be started over.** Before spring, no input to a game brings more coal, less mildew or
  fresh accounts. There's a verdict just when it's spring, and the clock never runs past that.
- **Looking changes nothing.** Pointing, zooming, pinching, moving an empty-handed marker and choosing a
  yardstick change nothing in the house, its coal or its water. The marker carries a wardrobe only while
  it's shown and the tool is the Hand.
- **A yardstick's record is kept.** No hour of Left alone is ever changed or struck out. When a new winter
  begins, Last winter becomes the hours and the verdict of the one just finished, and stays so all winter.
  Nothing else that you do rewrites this winter's hours, even in spring. A comparison sets one of them
  beside the same hour of the chosen yardstick.
- **Only a difference is called one.** Two hours with the same record show none in the coal, a room or a
  square. The best and worst rooms are those whose mildew is furthest below and above the yardstick's, or
  the first of any that tie. There's a best just when some room is below, and a worst just when one is above.
- **A mark means a change.** Comparing a room at two hours finds something to say just when its stove's
  setting, vent, doors, grates, quilts or wardrobes differ, or more dew has been wiped up there. That this
  becomes a mark on the right chart, at the right hour, is only tested.
- **Running totals never go back.** Each source, On walls and Vented is its own amount, rounded down to a
  tenth of a liter. Both totals are the sum of the sources as shown, and In the air takes up the
  difference, so a total can be up to 0.3 L below the true one rounded down. No source, total or Vented
  figure goes down in a winter.
- **Drier means less water.** Two Dew figures count as wetter or drier just when they differ by over 10 ml
  and over a tenth of the one that's compared against, which is yesterday's or the yardstick's. A room's
  arrow never contradicts its figures for the latest whole hour and for 24 hours before. It doesn't follow
  what has happened since that hour, such as a wipe.
- **The words match the figures.** The panel's coal reads 0 kg just when it's all gone, and is said to have
  lasted just when it's spring and some is left. A verdict is cold just when there were over 24 whole
  hours of shivering, and no room has a higher percentage of mildew than the one that it names. The word
  for a wall, such as Drying, never contradicts what its dew has just done. Rounding never takes a room's
  temperature across 11°C. The date says Spring just when it is. Working out each room's temperature, Dew
  and Mildew is only tested.

The proofs take these on trust, so they're **only tested**:

- How much vapor air holds at each temperature, and the rounding of a wall's temperature. The tests
  compare those with a handbook, and watch two days of dew with a different formula.
- The floor plan, which says which cells are wall and which are glass.
- That residents do cook, wash and sleep when they should, how much steam that makes and where, and who
  shivers. How much air the drafts and the vents swap, and that vapor stays in the rooms.
- How air and heat move, and so what a quilt, a wardrobe, a stove, a door or a grate does to a
  temperature. That's in floating point, and heat isn't exactly conserved.
- That corners, glass and the backs of wardrobes are the cold places, that a grate can move the
  trouble upstairs, and that a careful player can end the winter warm and dry.
- Telling a click, a drag and a pinch apart, that each works the right thing, as a key does, and that the
  next winter keeps the player's changes.
- That the same changes give the same house by mouse, finger or keyboard. Drawn strokes, at many speeds and
  sizes, are compared with Enter on each of their squares, exact corners included.
- Which squares a click or a stroke of the cloth dabs, which the picture shows, and the milliliters in the
  toolbox and in a mark. That a winter with nothing wiped goes as it did before there was a cloth rests on
  the older tests of whole winters, whose figures haven't changed.
- Each room's figures, the percentages of mildew, that every arrow that's due is shown, the coal's
  forecast and the news. That a note reads the wall that's pointed at, however the picture is moved, that
  a tap's note stays, and that the picture follows the marker.
- That a winter's record has what its panel showed on each hour, that Left alone is a new game's winter,
  that two winters played alike have the same record, and that a lens or a chart changes nothing in the
  house. Those rest on the floating-point sums repeating exactly, and are tested over whole winters.
- Which rooms a door or a grate joins, the words of a mark, a chart's lines, which hour is picked, and the
  Change lens's colors.
- That the news covers and moves no button or figure, and that the verdict opens at its top, each at
  fourteen sizes. That a double click does what one click does, and that Verdict brings the verdict back.
- The page. The proofs stop at the game's values, and don't say that the page keeps to one game or
  shows them. The tests read the picture from a GPU that's drawn in software, so the frame rate on a
  real one hasn't been measured.

Indexes and overflow are **checked at run time** wherever they aren't proved. A claim says nothing about
a minute that panics.

## Where the brief was silent

- Every cell of a room has its air and the wall behind it, so dew and mildew make a map on the
  wallpaper. Furniture doesn't block the air. A wardrobe keeps warmth from its wall, but not vapor.
- Fresh air is a fourth source of water, and includes the air that the house starts with. "Vented"
  counts drafts as well as open vents.
- A sodden wall takes no more water, and its note says so. Trickles and streaks are for show, and aren't
  in the accounts.
- A wipe breaks a square's spell of damp, even if dew is back the next minute. So its mildew needs
  another eight hours before it grows again.
- A stroke dabs nothing until it's too long for a tap, or lifts, since it may yet be a pinch. The pointer
  counts as a 256th of a square lower than it is, which is what takes it below a corner.
- A cloth is soaked by its true amount, and its figure is rounded up. So it can read "200 of 200 ml" and
  have one dab left. A drag is a row of dabs, and can soak it partway. In spring it reads as it was left.
- Wardrobes stay solid while the Cloth is chosen, since it can't reach behind them. The squares in its
  reach are shown even when it's soaked or it's spring, as the Quilt's are when there's none left.
- A shut door has a gap under it, and opens for anyone who passes.
- Cooking and washing burn coal whatever the stoves are set to, and stop when it's gone. People shiver
  in a room that's below 11°C, unless they're walking. The table rounds a room's temperature down.
- On each hour, a room's Dew figure is compared with its figure 24 hours earlier in the same winter, so
  there are no arrows until 14:00 on day 2. An arrow stays until the next hour, and its tip gives the
  hour and both figures. The news that damp has moved upstairs has the arrows' margins, but goes by the
  yardstick, from the first hour on.
- Each piece of news is told once a winter, on the hour, and later news never pushes a warning off the
  page. If damp has moved upstairs from several rooms, one is told of each hour, while it's still true.
  Each yardstick has its own such news, so after a switch the same rooms may be told of on the next hour.
- The news lies in the sky over the boot's toe, with the newest last. **It's part of the picture, and scrolls
  out of view with it,** so it never passes over a button or a figure. While it's there, a note goes to
  the picture's top left corner. Where the sky is too small, it reaches over the house, and any pieces that
  the picture has no room for are a scroll away in the list.
- A verdict that opens while there's news stands beside it, or below it in a window less than 560 pixels
  wide, and stays there when the news goes.
- A picked hour is the hour of the panel's differences, the Change lens and its notes too. The house, the
  panel's own figures, the news and the verdict don't follow it.
- Pointing picks an hour until the pointer leaves the chart. A click, a tap or a key keeps it, even on
  another room's chart, until Latest or End is pressed, the chart is closed or another winter begins.
  In the row of marks, the pointer takes a mark that's near. Two buttons move the pick by an hour.
- A chart opens under the table, or beside it in a window from 768 to 1024 pixels wide. It scrolls into
  view and takes the focus.
- A double click or a double tap does what a single one does on a room's name, the button that closes a
  chart, "Look round", "Verdict" and "Another winter". The second press is ignored if it's on the same spot
  within half a second, or if the browser counts it as a double click.
- The verdict opens with the focus on its headline, so a stray Enter doesn't put it away.
- The verdict has its own switch of yardstick, since it blocks the panel's.
- The Change lens leaves out the streaks, whose blue and orange would look like differences.
- Whichever of the marker and the pointer moved last has the note, and Enter or Space brings it back to
  the marker. The picture follows the marker while that has the note. So the pointer can pan away from it,
  and the next key pans back.
- The marker keeps its square while the keyboard is elsewhere. A click or a tap on the picture doesn't
  bring it up. An arrow key then does, and so does Enter or Space, which that once does nothing more.
- A tap's note stays with its place, and outlasts a touch on the tools, the speeds or the zoom buttons.
- A wardrobe's note gives the figures of the wall behind that spot. If a wardrobe that's being carried
  can't follow the hand, they're of the nearest spot that it covers.
- In a window from 640 to 1024 pixels wide, the date, the speeds and the coal sit beside the tools, under
  the house.
- After "Look round", "Verdict" and "Another winter" scroll with the page. They're in the picture's top
  corner, or under the tools in a window less than 640 pixels wide, where they would hide the attic's vent.
- Spring comes at 09:00 after the tenth day. The nine hours before that are called the last morning.
- A winter is cold after more than 24 whole hours of shivering, added up over everyone. It's dry with up
  to 10% mildew, and musty with up to 16%.

## Limits

- **The page is made for widths from 360 pixels.** Below that, a figure or a switch can be cut off.
- **On a small picture, the marker's ring can hide the cloth's reach.**
- **An arrow's tip needs a mouse.**
- **The coal's forecast goes by the last 24 hours,** so it's slow to follow a change to the stoves.
- **The cloth says "Soaked until midnight" even when no midnight is left,** on the last morning and in spring.
- **A reload begins a new game.** Nothing is saved, so it loses the winter, the player's changes and last
  winter's record.
- **The first winter takes twice the sums,** since the house that's left alone runs beside the player's.
  That's about 0.4 ms more for each of its minutes, or under 1 ms a frame in a hurry.
- **The flow bunches vapor up,** though it loses none. Evenly damp air becomes up to 16% uneven, or 50% in
  a spot under an open grate, which can leave a speck of mildew there.

## The code

It's all in site/src. Start with house/house.stet, which moves everything on by a minute.

| Folder | What's in it |
|-|-|
| rules/ | Water, mildew, coal, quilts, the cloth and a stroke's squares, in whole numbers, with their claims |
| house/ | The floor plan, the air, the walls, the weather and the residents |
| play/ | The game: the player's hand and marker, the figures, the diary, the yardsticks and the verdict |
| draw/ | The picture, from scene.stet down. There are no images, only shapes and shaders |
| page/ | The canvas, the toolbox, the panel and the chart |

The page uses Stet's look, icons, data table, dialog, toasts, tooltips and gestures, and the rules and
buttons of extra/zoomable. It leaves out the `Zoomable` view, since the canvas is drawn afresh for its
own camera and a drag may be moving a wardrobe. It leaves out tabs, since the tools and lenses don't
switch between panels, and tooltips for things in the picture, since those aren't elements. It reads keys
by widgets/shortcuts, but has no list of commands, palette or help sheet, since the keys only work on the
picture, which has its own hint, and on a chart. A difference's tip is a widgets/floating panel, since a
tap brings up no hover card, and a tooltip's words don't keep up with the clock. The chart leaves out
widgets/list_keys, since Shift moves it by a day and End lets go of the pick. A double click isn't found by
the `Taps` of extra/gestures, since that knows of one only when it's over, and on a single element.
