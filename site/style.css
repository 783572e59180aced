@import "stet/look";
@palette { color: #ff7fae; gray: cool }

/* Colors and type. */
:root {
  --dark-rgb: 14 18 28;
  --dark: rgb(var(--dark-rgb));
  --panel: rgb(var(--dark-rgb) / 0.88);
  --heading: #ffd9e2;
  --label: #b4bcc8;
  --lit: #ffd66b;
  --on-bright: #26101a;
  --serif: "Iowan Old Style", Palatino, Georgia, serif;
  --font-size: 14px;
  --radius: 10px;
}

/* The sizes by which one part keeps clear of another. The rules for small windows, at the end, are
   worked out from these.

   For another button in the toolbar, raise --tool-count, and the count in page/layout.tests. A
   media query can't read it, so the breaks that are marked "(toolbar)" may have to move too. This
   names any size of window at which they do:
       stet build && SITE=site/tmp/site node site/test/windows.mjs */
:root {
  --widest-gap: 14px;
  --gap-to-edge: var(--widest-gap);

  --tool-count: 6;
  --tool-size: var(--control-height);
  --tool-gap: 2px;
  --toolbar-padding: 5px;
  --divider-length: 9px;
  --toolbar-length: calc(var(--tool-count) * (var(--tool-size) + var(--tool-gap)) + var(--divider-length) + 2 * var(--toolbar-padding));
  --toolbar-thickness: calc(var(--tool-size) + 2 * var(--toolbar-padding));
  /* That's with a touch screen's buttons, which are the largest. */
  --thickest-toolbar: calc(44px + 2 * var(--toolbar-padding));

  /* These two are set by extra/zoomable. Its buttons go under the toolbar, with a margin each side. */
  --zoom-size: 32px;
  --zoom-margin: 8px;
  --zoom-foot: calc(var(--widest-gap) + var(--thickest-toolbar) + var(--zoom-size) + 2 * var(--zoom-margin));

  --spyglass-width: 232px;
  --spyglass-rim: 3px;
}

html, body { height: 100%; overflow: hidden; background: #0a1c33; }

.lake { position: fixed; inset: 0; touch-action: none; }
.lake canvas { display: block; width: 100%; height: 100%; }
.tool-paint { cursor: crosshair; }
.tool-look { cursor: grab; }
.no-gpu { position: fixed; inset: 45% 0 auto; text-align: center; font-size: 1.2rem; }

/* A flag's own box is the point where it's planted. Its pole and its cloth stand on that, and
   page/poles.stet gives their sizes. */
.flags { position: fixed; inset: 0; overflow: hidden; pointer-events: none; user-select: none; }
.flag { --cloth: var(--dark); --ink: white; position: absolute; z-index: 1; font: 700 12px var(--font-sans); }
.flag::before { content: ""; position: absolute; left: -1px; bottom: 0; width: 2px; height: var(--pole); background: white; box-shadow: 0 0 0 1px var(--dark); }
.flag span { position: absolute; left: 1px; top: calc(-1 * var(--pole)); text-align: center; border-radius: 0 5px 5px 0; background: var(--cloth); color: var(--ink); box-shadow: 0 0 0 1px var(--ink); }
/* The lit flag is at the back, so that its glow falls on no other's number. */
.flag.is-lit { --cloth: var(--lit); --ink: var(--on-bright); z-index: 0; font-size: 17px; filter: drop-shadow(0 0 6px var(--lit)); }
.flag.hangs::before { top: 0; }
.flag.hangs span { top: auto; bottom: calc(-1 * var(--pole)); }

/* A panel takes the presses on it, so nothing is painted or picked where it can't be seen. */
.panel { position: fixed; pointer-events: auto; border-radius: 14px; background: var(--panel); box-shadow: 0 0 0 1px rgb(255 255 255 / 0.08); }
.panel h2 { margin: 0; font: italic 400 14px/1.4 var(--serif); color: var(--heading); }

/* These panels share the window's height, so the scoreboard scrolls where it would reach the almanac. */
.left-edge { position: fixed; inset: var(--gap-to-edge); display: flex; flex-direction: column; align-items: start; gap: 8px; pointer-events: none; }
.left-edge > * { position: relative; }

.title { margin-left: 4px; pointer-events: none; user-select: none; color: white; text-shadow: 0 1px 3px #000, 0 0 14px #000b; }
.title::before { content: ""; position: absolute; z-index: -1; inset: -30px -12px -8px -40px; border-radius: 30px; background: rgb(var(--dark-rgb) / 0.7); filter: blur(16px); }
.title h1 { margin: 0; font: italic 400 1.9rem/1.15 var(--serif); color: var(--heading); }
.title p { margin: 3px 0 0; font-size: 1rem; }

.happenings, .hues { display: flex; gap: 0 12px; margin: 0; padding: 0; list-style: none; font-variant-numeric: tabular-nums; }
.happenings { width: fit-content; margin: 2px 0 -2px -4px; padding: 1px 8px 2px; border-radius: 8px; background: rgb(var(--dark-rgb) / 0.94); font-size: 0.8rem; flex-wrap: wrap; }
.happenings li, .hues li { margin: 0; white-space: nowrap; }

.toolbar { top: var(--gap-to-edge); right: var(--gap-to-edge); display: flex; gap: var(--tool-gap); padding: var(--toolbar-padding); }
.toolbar button { width: var(--tool-size); height: var(--tool-size); min-width: 0; min-height: 0; }
.toolbar [aria-pressed="true"] { background: #ff9fc0; color: var(--on-bright); }
.toolbar hr { width: 1px; height: auto; margin: 6px 4px; border: 0; background: #fff2; }

/* This is an empty box. The zoom buttons stand above it and to its left, by --zoom-margin. */
.zoom { position: fixed; top: var(--zoom-foot); right: calc(var(--widest-gap) - var(--zoom-margin)); }

/* A tooltip may lie over the next button, so the pointer goes through it. */
.floating-panel:has([role="tooltip"]) { pointer-events: none; }

.almanac { margin-top: auto; width: 272px; padding: 10px 12px; font-size: 11.5px; touch-action: none; user-select: none; }
.hues { justify-content: space-between; gap: 0; margin-top: 4px; }
.is-white { color: #f7f3ee; }
.is-rose { color: #ff9fc0; }
.is-coral { color: #ff8870; }

/* Each bar shows its own slice of the colors in picture/plumage.stet. */
.spectrum { display: flex; align-items: end; gap: 2px; height: 34px; }
.spectrum span { flex: 1; min-height: 2px; border-radius: 2px 2px 0 0; transition: height 0.5s linear; background: linear-gradient(90deg, #f7f3ee, #ffc4d2, #ff88b0, #ff7672, #ff5c3c) 0 / 2000%; }

.accounts { margin-top: 6px; padding-top: 6px; border-top: 1px solid #fff2; font-variant-numeric: tabular-nums; }
.accounts dl { display: grid; grid-template-columns: 1fr 1.1fr; gap: 0 12px; margin: 0; }
.accounts dl div { display: flex; justify-content: space-between; gap: 4px; }
.accounts :is(dt, dd, p) { margin: 0; font: inherit; }
.accounts :is(dt, p) { color: var(--label); }

.scoreboard { --inset: 12px; --room: 100%; max-width: var(--room); min-height: 30px; margin: 0; padding: 0; border: 0; overflow: auto; font-size: 11.5px; font-variant-numeric: tabular-nums; user-select: none; }
.scoreboard[open] { min-width: min(300px, var(--room)); }
.scoreboard summary { display: flex; align-items: center; gap: 8px; margin: 0; padding: 6px var(--inset); }
.scoreboard .lit-name { color: var(--lit); font-weight: 400; }
.scoreboard .figures { margin: 0; padding: 0; }
.scoreboard table { width: 100%; font-size: inherit; }
.scoreboard :is(th, td) { height: auto; padding: 1px 3px 3px; border-color: #fff1; font-size: inherit; }
.scoreboard th { background: none; color: var(--label); font-weight: 400; }
.scoreboard :is(th, td):first-child { padding-left: var(--inset); text-align: left; }
.scoreboard :is(th, td):last-child { padding-right: var(--inset); }
.scoreboard tr { --row-background: transparent; }
.scoreboard tbody tr:hover { --row-background: #fff1; }
.scoreboard tbody tr:has([aria-pressed="true"]) { --row-background: #ffd66b30; color: var(--lit); }
.scoreboard p { margin: -4px var(--inset) 8px; color: var(--label); }

.in-algae { --swatch: #4fae6a; }
.in-birds { --swatch: #ff88b0; }
.in-chicks { --swatch: #8fb4d9; }
.in-feathers { --swatch: #f7f3ee; }
.units-bar { display: flex; height: 4px; margin-top: -1px; border-radius: 2px; overflow: hidden; }
.units-bar span { background: var(--swatch); }
.units-key { display: flex; justify-content: space-between; gap: 6px; margin: 6px var(--inset) 8px; }
.units-key :is(dt, dd) { margin: 0; font: inherit; white-space: nowrap; }
.units-key dt { color: var(--label); }
.units-key dt::before { content: ""; display: inline-block; width: 7px; height: 7px; margin-right: 4px; border-radius: 2px; background: var(--swatch); }
.units-key dd { color: var(--lit); }

/* Where its height is limited, the picture makes way for a long caption. */
.spyglass { right: var(--gap-to-edge); bottom: var(--gap-to-edge); display: flex; flex-direction: column; box-sizing: content-box; width: var(--spyglass-width); margin: calc(-1 * var(--spyglass-rim)); overflow: hidden; border: var(--spyglass-rim) solid var(--dark); border-radius: 17px; box-shadow: none; font-size: 11.5px; }
.spyglass canvas { display: block; width: 100%; height: 140px; min-height: 0; }
.spyglass .caption { padding: 6px 12px 9px; }
.spyglass p { margin: 0; }
/* This lies over the picture, so the panel and its button keep their places as the list grows. */
.shares { position: absolute; top: 0; left: 0; display: block; margin: 0; padding: 3px 6px 3px 10px; border-radius: 0 0 8px 0; background: var(--panel); font-size: 10.5px; line-height: 1.3; font-variant-numeric: tabular-nums; }
.shares:not(:has(div)) { display: none; }
.shares div { display: flex; justify-content: space-between; gap: 5px; }
.shares :is(dt, dd) { margin: 0; font: inherit; }
.shares dt { color: var(--label); }
.spyglass button { position: absolute; top: 6px; right: 6px; }

.guide { width: 38rem; }
.guide p { color: inherit; }
.guide h2 { outline: none; font: italic 400 1.5rem var(--serif); color: var(--heading); }

/* Small windows. There are three layouts, each inside the one that it changes, and the other
   queries each adjust one thing. Any bare pixels in a sum are just space between two parts. */

/* Compact: the title stops short of the toolbar, the left panels stop short of the spyglass, and
   the spyglass stays under the zoom buttons. */
@media (max-width: 900px), (max-height: 600px) {
  :root { --gap-to-edge: 8px; --spyglass-width: 160px; }
  .panel h2 { font-size: 12px; }
  .title { flex: none; max-width: calc(100% - var(--toolbar-length) - 9px); min-height: calc(var(--toolbar-thickness) - 4px); margin-left: 2px; }
  .title h1 { font-size: 1.35rem; }
  .title p { font-size: 0.85rem; }
  .almanac { width: min(250px, 100vw - var(--spyglass-width) - 3 * var(--gap-to-edge)); padding: 8px; font-size: 10px; }
  .spectrum { height: 20px; }
  .hues { flex-wrap: wrap; }
  .accounts dl { gap: 0 6px; }
  .scoreboard { --inset: 8px; --room: calc(100% - var(--spyglass-width) - var(--gap-to-edge)); font-size: 10.5px; }
  .spyglass { max-height: calc(100% - var(--zoom-foot) - var(--gap-to-edge) - 2px); font-size: 10px; }
  .spyglass canvas { height: 90px; }
  .spyglass .caption { padding: 4px 8px 6px; }
  .shares { padding: 3px 4px 3px 7px; font-size: 9.5px; line-height: 12px; }

  /* Upright (toolbar): there's no room for the tools beside the title, so they stand in a column.
     Below it come the zoom buttons and the spyglass, and the scoreboard stops --foot above the
     bottom, to clear them both. Under 480 wide a row of tools doesn't fit, and from 470 high the
     column fits above the zoom buttons and the spyglass. */
  @media (max-width: 479px), (max-width: 560px) and (min-height: 470px) {
    :root {
      --spyglass-height: 158px;
      --under-zoom: calc(var(--spyglass-height) + 2 * var(--spyglass-rim));
      --foot: calc(var(--under-zoom) + var(--zoom-size) - 4px);
    }

    .left-edge { right: calc(var(--gap-to-edge) + var(--thickest-toolbar) + 6px); display: grid; grid-template: auto minmax(0, 1fr) minmax(var(--foot), auto) / 100%; justify-items: start; }
    .title { max-width: none; min-height: auto; }
    .scoreboard { --room: 100%; max-height: 100%; }
    .toolbar { flex-direction: column; }
    .toolbar hr { width: auto; height: 1px; margin: 4px 6px; }
    .zoom { top: auto; bottom: var(--under-zoom); right: 0; }
    .spyglass { max-height: var(--spyglass-height); }

    /* Upright and low (toolbar): the spyglass gives up its corner to the zoom buttons. */
    @media (max-height: 469px) {
      :root { --under-zoom: 0px; --foot: var(--zoom-size); }
      .spyglass { display: none; }
    }

    /* Two figures in the millions don't fit side by side. */
    @media (max-width: 389px) {
      .accounts dl { grid-template-columns: 1fr; }
      .scoreboard { font-size: 9.5px; }
    }
  }

  /* Buttons of a touch screen's size would reach the zoom buttons or the title (toolbar). */
  @media (pointer: coarse) and (max-width: 620px) and (max-height: 520px) {
    :root { --tool-size: 36px; }
  }

  /* Beside the toolbar the counts would wrap, and leave the scoreboard no room (toolbar). */
  @media (max-width: 560px) and (max-height: 359px) {
    .happenings { display: none; }
  }

  /* There's room for the buttons, but not for the panels under them too. */
  @media (max-height: 319px) {
    .almanac, .spyglass { display: none; }
  }
}
