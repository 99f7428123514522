/* The layout goes by the window's width, in rems of 16 pixels.

   Over 64rem   The panel is beside the picture, and the toolbox floats in the picture's sky.
   Up to 64rem  The page scrolls, with the toolbox and the panel under the picture.
     From 48rem   A chart is beside the table.
     From 40rem   The date and the coal are beside the tools. Spring's two buttons are on the picture,
                  as they are over 64rem, and in a narrower window they're under the tools.
     Under 35rem  The verdict goes below any news, and not beside it.

   Rules are written for the widest, and then changed for the others. */
@import "stet/look";

@palette { color: #9a4a26; gray: warm }

:root {
  --font-size: 14px;
  --font-heading: "Iowan Old Style", Palatino, Georgia, serif;
  --paper: #f8f1e3;
  --rule: #e3d5bb;
  --better: #14609f;
  --worse: #a84a00;
  --panel-width: 23.5rem;
  --picture-height: 100dvh;

  /* The toolbox, the note and the news are cards in the sky. A small picture gives them less margin. */
  --card-width: 18.5rem;
  --card-margin: 0.75rem;
  --small-margin: 0.4rem;
}

html, body { margin: 0; height: 100%; background: var(--paper); }
main { height: 100dvh; display: grid; grid-template: 100% / 1fr var(--panel-width); background: var(--paper); }

/* The picture, and what floats over it. */
.picture { grid-area: 1 / 1; position: relative; min-width: 0; overflow: hidden; background: #1b2440; }
.picture canvas { position: absolute; inset: 0; width: 100%; height: 100%; touch-action: none; }
.picture .alert { position: absolute; inset: 45% 2rem auto; }
/* They're dark against the snow, and have a light edge against the night. */
.picture .zoomable-buttons button { opacity: 1; color: white; background: #35231a; border: 1px solid #e4d6bc; }
.picture .zoomable-buttons button[aria-disabled="true"] { color: #a8977f; }
.cursor-pointer { cursor: pointer; }
.cursor-grab { cursor: grab; }
.cursor-crosshair { cursor: crosshair; }

.picture canvas:focus-visible { outline: 3px solid #fff2b8; outline-offset: -3px; }
.marker {
  position: absolute; z-index: 2; aspect-ratio: 1; pointer-events: none; border-radius: 1px;
  outline: 3px solid #ff2d87; box-shadow: 0 0 0 5px white, 0 0 0 6.5px #2a1a10;
}
.keys {
  position: absolute; left: 0.5rem; bottom: 0.5rem; max-width: calc(100% - 8.5rem); margin: 0; padding: 0.15rem 0.6rem;
  display: flex; flex-wrap: wrap; column-gap: 0.8rem; pointer-events: none;
  border-radius: 0.5rem; font-size: 0.75rem; color: #e4d6bc; background: #241812d9;
}
.keys kbd { all: unset; font-weight: 600; color: white; }

.toolbox {
  grid-area: 1 / 1; place-self: start end; z-index: 1; display: grid; gap: 0.5rem;
  width: var(--card-width); margin: var(--card-margin); padding: 0.6rem;
  border-radius: 0.7rem; background: var(--paper); box-shadow: 0 2px 12px #10142a55;
}
.toolbox .segmented { display: flex; width: 100%; }
.toolbox .segmented button { flex: auto; padding-inline: 0.2rem; gap: 0.2rem; font-size: 0.8rem; white-space: nowrap; }
.toolbox .segmented svg { width: 0.8rem; height: 0.8rem; }
.segmented { background: #eadfc8; }
.hint { margin: 0 0.2rem; font-size: 0.8rem; line-height: 1.35; color: var(--muted-foreground); }
.hint b { color: var(--foreground); }
.hint .cloth { white-space: nowrap; }

.hint.source b { text-decoration: underline 3px var(--part); text-decoration-skip-ink: none; }

/* These are the colors in lenses.stet. */
.scale-vapor { background: linear-gradient(to right, #1c2238, #27507c, #3095ad, #89d3ce, #f3fcf1); }
.scale-warmth { background: linear-gradient(to right, #273081, #597ccb, #c495bc, #f9ad6f, #ffefb3); }
.scale-change { background: linear-gradient(to right, #3fb0ff, #448dc7, #495a6d 47%, #4a4a4a 47% 53%, #6d5347 53%, #c77638, #ff9020); }

/* The panel. */
.panel {
  display: flex; flex-direction: column; gap: 0.6rem; padding: 0.8rem 1rem; overflow-y: auto;
  border-left: 4px solid #6e3a22; font-variant-numeric: tabular-nums;
}
.panel > * { flex: none; }
.panel h1 { margin: 0; font-size: 1.65rem; line-height: 1.15; color: #5a2c16; }
.panel h2 { margin: 0; font-size: 0.95rem; line-height: 1.4; }
.panel h2.date { font-size: 1.1rem; }
.panel header p { margin: 0; color: var(--muted-foreground); }
.panel section { display: grid; gap: 0.25rem; padding-top: 0.55rem; border-top: 1px solid var(--rule); }
.line { display: flex; justify-content: space-between; align-items: center; gap: 0.5rem; }

:where(.bar) { display: flex; height: 0.55rem; border-radius: 0.3rem; overflow: hidden; background: var(--rule); }
.bar i { background: var(--part); }
.outlook { flex: 1; }
.fuel { --part: #35323a; }
.account { display: grid; gap: 0.25rem; }
.account dl { display: grid; grid-template-columns: repeat(4, 1fr); margin: 0; font-size: 0.78rem; line-height: 1.25; }
.account dl > div { display: grid; grid-template-columns: auto 1fr; column-gap: 0.3rem; align-items: center; }
.account dl > div::before { content: ""; width: 0.5rem; height: 0.5rem; border-radius: 50%; background: var(--part); }
.account dt { color: var(--muted-foreground); font-size: inherit; font-weight: normal; white-space: nowrap; }
.account dd { grid-column: 2; margin: 0; font-size: 0.85rem; }

/* The first three are the colors of the motes. */
.kettles { --part: #f29a26; }
.baths { --part: #26b0e8; }
.sleepers { --part: #c678ea; }
.fresh-air, .vented { --part: #b9b2a2; }
.in-air { --part: #74c7b4; }
.on-walls { --part: #2b5f9e; }

.panel .rooms { --row-background: var(--paper); border: 0; border-radius: 0; background: none; font-size: 0.82rem; }
.panel .rooms :is(th, td) { height: 1.7rem; padding: 0 0.25rem; white-space: nowrap; background: var(--paper); border-color: var(--rule); }
.room {
  display: block; width: 100%; text-align: start; white-space: nowrap; cursor: pointer;
  text-decoration: underline dotted #a09580; text-underline-offset: 0.2em;
}
.room:hover, .room[aria-current="true"] { color: #9a4a26; text-decoration: underline solid; }
.trend svg { width: 0.8rem; height: 0.8rem; stroke-width: 3; }
.trend.wetter { color: #b5381a; }
.trend.drier { color: #2c7a58; }
.wet { color: #1f5ca8; font-weight: 600; }
.moldy { color: #4a6412; font-weight: 600; }
.beside { display: inline-block; width: 1.8rem; text-align: end; }
.difference { white-space: nowrap; font-size: 0.78rem; color: var(--worse); cursor: help; }
.difference b { padding: 0.3rem; margin: -0.3rem; }
.difference.better { color: var(--better); }
.tip { width: max-content; pointer-events: none; white-space: normal; text-align: start; }
.yardstick { margin-top: 0.15rem; font-size: 0.8rem; line-height: 1.1; color: var(--muted-foreground); }
.yardstick b { color: #17483b; }
.yardstick .segmented { flex: none; }
.yardstick button { white-space: nowrap; }
.switch { display: inline-grid; place-items: center; width: 1.5rem; height: 1.5rem; vertical-align: middle; border-radius: 0.3rem; color: #a09580; }
.switch:hover { background: var(--rule); }
.switch.stove-low { color: #c9741a; }
.switch.stove-high { color: #c23a14; }
.switch.stove-high svg { fill: #ffae3d; }
.switch[aria-pressed="true"] { color: white; background: #3f8a76; }

/* A room's chart. */
.panel .chart { gap: 0.1rem; align-content: start; font-size: 0.82rem; scroll-margin-block: 0.5rem; }
.chart h2, .chart .hour { flex: 1; }
.chart small { color: var(--muted-foreground); white-space: nowrap; }
.ours { --ink: #9670cc; }
.theirs { --ink: #241812; }
.legend::before { content: ""; display: inline-block; width: 1.1rem; margin-right: 0.25rem; vertical-align: middle; border-top: 3px solid var(--ink); }
.legend.theirs::before { border-top: 2px dashed var(--ink); }
.plots { position: relative; margin-inline: 0.3rem; border-radius: 2px; cursor: crosshair; touch-action: pan-y; user-select: none; }
.reading { margin: 0.15rem 0; white-space: nowrap; }
.plot { position: relative; background: #fffaf0; border-bottom: 1px solid #a09580; }
.plot small { position: absolute; top: 0; left: 0.2rem; font-size: 0.68rem; }
.plot svg { display: block; width: 100%; height: 3.6rem; overflow: visible; }
.plot svg * { fill: none; stroke: var(--ink); stroke-linejoin: round; vector-effect: non-scaling-stroke; }
.plot .midnight { --ink: var(--rule); }
.plot .picked { --ink: #3f8a76; stroke-width: 1.5; }
.plot .ours { stroke-width: 2.5; }
.plot .theirs { stroke-width: 1.25; stroke-dasharray: 4 3; }
.marks { position: relative; }
.mark { position: absolute; top: 50%; width: 0.5rem; height: 0.5rem; translate: -50% -50%; rotate: 45deg; background: #3f8a76; }
.mark.picked { background: #17483b; scale: 1.4; }
.chart button[aria-pressed="true"] { color: white; background: #2f7562; }
.axis { margin-top: -0.2rem; }
.mark-texts { min-height: 2.6em; margin: 0; padding: 0; list-style: none; line-height: 1.3; color: #17483b; }
.mark-texts li { margin: 0; }

/* The verdict, and the two buttons that it leaves. */
.spring { background: var(--paper); }
.headline { outline: none; }
.spring h2 { margin: 0 0 1rem; font: bold 1.8rem var(--font-heading); color: #5a2c16; }
.spring .stats { grid-template-columns: repeat(3, 1fr); }
.spring .yardstick { margin-top: 0.8rem; }
.extremes { display: grid; gap: 0.3rem; padding: 0; list-style: none; }
.extremes li { margin: 0; padding-left: 0.6rem; border-left: 4px solid var(--rule); }
.extremes .better { border-color: var(--better); }
.extremes .worse { border-color: var(--worse); }
/* They scroll with the page, so that nothing passes under them. A phone's picture has no sky to spare. */
.again { display: grid; grid-template-columns: auto auto; gap: 0.5rem; padding-inline: 0.6rem; }
@media (min-width: 40rem) {
  .again { position: absolute; left: 1rem; top: 1rem; z-index: 2; padding: 0; }
}

/* The narrower layouts. */
@media (max-width: 64rem) {
  :root { --picture-height: min(89vw, 75dvh); }
  main { height: auto; display: block; }
  .picture { height: var(--picture-height); }
  .toolbox { place-self: start stretch; width: auto; margin: 0; border-radius: 0; box-shadow: none; }
  .panel { border-left: 0; overflow: visible; }
}

/* Where there's room, the date and the coal go beside the tools, so that they're in view with the house. */
@media (min-width: 40rem) and (max-width: 64rem) {
  :root { --picture-height: min(89vw, 75dvh, 100dvh - 7rem); }
  main { display: grid; grid-template: auto minmax(10rem, auto) / 1fr 1fr; column-gap: 1rem; padding-inline: 1rem; }
  .picture { grid-area: 1 / 1 / auto / -1; margin-inline: -1rem; }
  .toolbox { grid-area: 2 / 2; padding-inline: 0; }
  .panel { display: contents; }
  .panel > * { grid-column: 1 / -1; margin-bottom: 0.6rem; }
  .panel .today { grid-area: 2 / 1; align-self: start; border-top: 0; }
}

/* A chart goes beside the table if there's room. */
@media (min-width: 48rem) and (max-width: 64rem) {
  .panel:has(.chart) .rooms { grid-column: 1; }
  .panel .chart { grid-column: 2; }
}

/* A panel that has scrolled to a chart keeps the clock in view. */
@media (width > 64rem) and (min-height: 32rem) {
  .panel:has(.chart) { scroll-padding-top: 9rem; }
  .panel:has(.chart) .today { position: sticky; top: -0.8rem; z-index: 3; padding-bottom: 0.3rem; margin-bottom: -0.3rem; background: var(--paper); }
}

/* The news. It's in the sky over the toe, and scrolls with the page, so that nothing passes under it. */
:root {
  /* It starts under the toolbox, which is tallest with the Quilt on a touch screen, and then ends at 14.35rem. */
  --news-top: 14.5rem;
  --news-right: calc(var(--panel-width) + var(--card-margin));
  /* The share of the picture's width keeps it off the boot's leg. */
  --news-width: min(var(--card-width), (100vw - var(--panel-width)) * 0.38);
  /* It stops this far above the picture's foot, to clear the zoom buttons. */
  --news-bottom: 2.75rem;
  /* Above a phone's verdict it has the top of the window to itself, with room for four pieces. */
  --news-band: 12rem;
}

/* The widget sets its own position and height inline, so those have to be !important. */
.toasts {
  --toasts-inset: var(--news-top) var(--news-right) auto auto;
  position: absolute !important; display: flex; flex-direction: column-reverse; gap: 0.2rem; width: var(--news-width); overflow: hidden auto;
  max-height: calc(var(--picture-height) - var(--news-top) - var(--news-bottom)) !important;
}
/* A piece that slid in would be cut off by the list's edge. */
.toast {
  flex: none; gap: 0; margin: 0; padding: 0.3rem 0 0.3rem 0.55rem; font-size: 0.85rem; line-height: 1.2;
  box-shadow: none; animation: none;
}
.toast button { width: 1.5rem; height: 1.5rem; min-width: 0; min-height: 0; margin: -0.3rem 0; padding: 0; }

@media (max-width: 64rem) {
  :root { --news-top: var(--small-margin); --news-right: var(--small-margin); --news-width: min(17rem, 40vw); }
  .toast { font-size: 0.72rem; }
}

/* The verdict stands to the left of it. */
@media (min-width: 35rem) {
  .spring.with-news { right: calc(var(--news-right) + var(--news-width)); max-width: calc(100% - var(--news-right) - var(--news-width) - 0.5rem); }
}

@media (width < 35rem) {
  /* Three pieces need more width. They take all but the note's 40%, and a margin on each side of both. */
  .toasts:has(.toast:nth-child(3)) { width: calc(60% - 3 * var(--small-margin)); }

  /* The news has the band, less its margin, and the verdict has the rest, less a margin at each end. */
  main:has(.spring.with-news) .toasts { width: calc(100% - 2 * var(--small-margin)); max-height: calc(var(--news-band) - var(--small-margin)) !important; }
  .spring.with-news { top: var(--news-band); max-height: calc(100% - var(--news-band) - 2 * var(--small-margin)); }
}

/* The note. It's in the sky on the right, and in the widest layout it's under the toolbox, which with a
   mouse ends at 12.85rem at most. */
.note {
  position: absolute; top: 14rem; right: var(--card-margin); width: var(--card-width); padding: 0.55rem 0.8rem; pointer-events: none;
  border-radius: 0.7rem; font-size: 0.85rem; line-height: 1.4; color: #fbf3e0; background: #241812d9;
}
.note p { margin: 0; color: #e4d6bc; }
@media (max-width: 64rem) {
  .note { top: var(--small-margin); right: var(--small-margin); width: 40%; padding: 0.3rem 0.5rem; font-size: 0.7rem; }
}

/* While the news has that place, it goes to the top left corner, */
main:has(.toast) .note { top: var(--small-margin); left: var(--small-margin); width: var(--news-width); }
/* or just under spring's buttons if those are there, */
@media (min-width: 40rem) {
  main:has(.toast):has(.again) .note { top: 4.25rem; }
}
/* and it's hidden if the news and the verdict leave it nowhere. */
@media (width < 35rem) {
  main:has(.spring.with-news) .note { display: none; }
}
