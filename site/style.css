@import "stet/look";
@palette { color: #ff7fae; gray: cool }

:root { --font-size: 14px; --radius: 10px; --gap-to-edge: 14px; --tool-size: var(--control-height); --lit: #ffd66b; --serif: "Iowan Old Style", Palatino, Georgia, serif; }
html, body { height: 100%; overflow: hidden; background: #0a1c33; }

.lake { position: fixed; inset: 0; touch-action: none; }
.lake canvas { display: block; width: 100%; height: 100%; }
.tool-paint { cursor: crosshair; }
.tool-look { cursor: grab; }
.no-gpu { position: fixed; inset: 45% 0 auto; text-align: center; font-size: 1.2rem; }

/* A flag's own box is the point where it's planted. Its pole and its cloth stand on that, and
   page/poles.stet gives their sizes. */
.flags { position: fixed; inset: 0; overflow: hidden; pointer-events: none; user-select: none; }
.flag { --cloth: #0e121c; --ink: white; position: absolute; z-index: 1; font: 700 12px var(--font-sans); }
.flag::before { content: ""; position: absolute; left: -1px; bottom: 0; width: 2px; height: var(--pole); background: white; box-shadow: 0 0 0 1px #0e121c; }
.flag span { position: absolute; left: 1px; top: calc(-1 * var(--pole)); text-align: center; border-radius: 0 5px 5px 0; background: var(--cloth); color: var(--ink); box-shadow: 0 0 0 1px var(--ink); }
/* The lit flag is at the back, so that its glow falls on no other's number. */
.flag.is-lit { --cloth: var(--lit); --ink: #26101a; z-index: 0; font-size: 17px; filter: drop-shadow(0 0 6px var(--lit)); }
.flag.hangs::before { top: 0; }
.flag.hangs span { top: auto; bottom: calc(-1 * var(--pole)); }

/* A panel takes the presses on it, so nothing is painted or picked where it can't be seen. */
.panel { position: fixed; pointer-events: auto; border-radius: 14px; background: rgb(14 18 28 / 0.88); box-shadow: 0 0 0 1px rgb(255 255 255 / 0.08); }

/* These panels share the window's height, so the scoreboard scrolls where it would reach the almanac. */
.left-edge { position: fixed; inset: var(--gap-to-edge); display: flex; flex-direction: column; align-items: start; gap: 8px; pointer-events: none; }
.left-edge > * { position: relative; }

.title { margin-left: 4px; pointer-events: none; user-select: none; color: white; text-shadow: 0 1px 3px #000, 0 0 14px #000b; }
.title::before { content: ""; position: absolute; z-index: -1; inset: -30px -12px -8px -40px; border-radius: 30px; background: rgb(14 18 28 / 0.7); filter: blur(16px); }
.title h1 { margin: 0; font: italic 400 1.9rem/1.15 var(--serif); color: #ffd9e2; }

.toolbar { top: var(--gap-to-edge); right: var(--gap-to-edge); display: flex; gap: 2px; padding: 5px; }
.toolbar button { width: var(--tool-size); height: var(--tool-size); min-width: 0; min-height: 0; }
.toolbar [aria-pressed="true"] { background: #ff9fc0; color: #26101a; }
.toolbar hr { width: 1px; height: auto; margin: 6px 4px; border: 0; background: #fff2; }
.zoom { position: fixed; top: 116px; right: 6px; }

/* A tooltip may lie over the next button, so the pointer goes through it. */
.floating-panel:has([role="tooltip"]) { pointer-events: none; }

.title p { margin: 3px 0 0; font-size: 1rem; }
.happenings, .hues { display: flex; gap: 0 12px; margin: 0; padding: 0; list-style: none; font-variant-numeric: tabular-nums; }
.happenings { width: fit-content; margin: 2px 0 -2px -4px; padding: 1px 8px 2px; border-radius: 8px; background: rgb(14 18 28 / 0.94); font-size: 0.8rem; flex-wrap: wrap; }
.happenings li, .hues li { margin: 0; white-space: nowrap; }

.almanac { margin-top: auto; width: 272px; padding: 10px 12px; font-size: 11.5px; touch-action: none; user-select: none; }
.hues { justify-content: space-between; gap: 0; margin-top: 4px; }
.is-white { color: #f7f3ee; }
.is-rose { color: #ff9fc0; }
.is-coral { color: #ff8870; }

/* Each bar shows its own slice of the colors in picture/plumage.stet. */
.spectrum { display: flex; align-items: end; gap: 2px; height: 34px; }
.spectrum span { flex: 1; min-height: 2px; border-radius: 2px 2px 0 0; transition: height 0.5s linear; background: linear-gradient(90deg, #f7f3ee, #ffc4d2, #ff88b0, #ff7672, #ff5c3c) 0 / 2000%; }

.accounts { margin-top: 6px; padding-top: 6px; border-top: 1px solid #fff2; font-variant-numeric: tabular-nums; }
.panel h2 { margin: 0; font: italic 400 14px/1.4 var(--serif); color: #ffd9e2; }
.accounts dl { display: grid; grid-template-columns: 1fr 1.1fr; gap: 0 12px; margin: 0; }
.accounts dl div { display: flex; justify-content: space-between; gap: 4px; }
.accounts :is(dt, dd, p) { margin: 0; font: inherit; }
.accounts :is(dt, p) { color: #b4bcc8; }

.scoreboard { --inset: 12px; --room: 100%; max-width: var(--room); min-height: 30px; margin: 0; padding: 0; border: 0; overflow: auto; font-size: 11.5px; font-variant-numeric: tabular-nums; user-select: none; }
.scoreboard[open] { min-width: min(300px, var(--room)); }
.scoreboard summary { display: flex; align-items: center; gap: 8px; margin: 0; padding: 6px var(--inset); }
.scoreboard .lit-name { color: var(--lit); font-weight: 400; }
.scoreboard .figures { margin: 0; padding: 0; }
.scoreboard table { width: 100%; font-size: inherit; }
.scoreboard :is(th, td) { height: auto; padding: 1px 3px 3px; border-color: #fff1; font-size: inherit; }
.scoreboard th { background: none; color: #b4bcc8; font-weight: 400; }
.scoreboard :is(th, td):first-child { padding-left: var(--inset); text-align: left; }
.scoreboard :is(th, td):last-child { padding-right: var(--inset); }
.scoreboard tr { --row-background: transparent; }
.scoreboard tbody tr:hover { --row-background: #fff1; }
.scoreboard tbody tr:has([aria-pressed="true"]) { --row-background: #ffd66b30; color: var(--lit); }
.scoreboard p { margin: -4px var(--inset) 8px; color: #b4bcc8; }

.in-algae { --swatch: #4fae6a; }
.in-birds { --swatch: #ff88b0; }
.in-chicks { --swatch: #8fb4d9; }
.in-feathers { --swatch: #f7f3ee; }
.units-bar { display: flex; height: 4px; margin-top: -1px; border-radius: 2px; overflow: hidden; }
.units-bar span { background: var(--swatch); }
.units-key { display: flex; justify-content: space-between; gap: 6px; margin: 6px var(--inset) 8px; }
.units-key :is(dt, dd) { margin: 0; font: inherit; white-space: nowrap; }
.units-key dt { color: #b4bcc8; }
.units-key dt::before { content: ""; display: inline-block; width: 7px; height: 7px; margin-right: 4px; border-radius: 2px; background: var(--swatch); }
.units-key dd { color: var(--lit); }

/* Where its height is limited, the picture makes way for a long caption. */
.spyglass { right: var(--gap-to-edge); bottom: var(--gap-to-edge); display: flex; flex-direction: column; box-sizing: content-box; width: 232px; margin: -3px; overflow: hidden; border: 3px solid #0e121c; border-radius: 17px; box-shadow: none; font-size: 11.5px; }
.spyglass canvas { display: block; width: 100%; height: 140px; min-height: 0; }
.spyglass .caption { padding: 6px 12px 9px; }
.spyglass p { margin: 0; }
/* This lies over the picture, so the panel and its button keep their places as the list grows. */
.shares { position: absolute; top: 0; left: 0; display: block; margin: 0; padding: 3px 6px 3px 10px; border-radius: 0 0 8px 0; background: rgb(14 18 28 / 0.88); font-size: 10.5px; line-height: 1.3; font-variant-numeric: tabular-nums; }
.shares:not(:has(div)) { display: none; }
.shares div { display: flex; justify-content: space-between; gap: 5px; }
.shares :is(dt, dd) { margin: 0; font: inherit; }
.shares dt { color: #b4bcc8; }
.spyglass button { position: absolute; top: 6px; right: 6px; }

.guide { width: 38rem; }
.guide p { color: inherit; }
.guide h2 { outline: none; font: italic 400 1.5rem var(--serif); color: #ffd9e2; }

@media (max-width: 900px), (max-height: 600px) {
  :root { --gap-to-edge: 8px; }
  .title { flex: none; max-width: calc(100% - 6 * var(--tool-size) - 40px); min-height: calc(var(--tool-size) + 6px); margin-left: 2px; }
  .title h1 { font-size: 1.35rem; }
  .title p { font-size: 0.85rem; }
  .almanac { width: min(250px, 100vw - 184px); padding: 8px; font-size: 10px; }
  .spectrum { height: 20px; }
  .hues { flex-wrap: wrap; }
  .accounts dl { gap: 0 6px; }
  .panel h2 { font-size: 12px; }
  .scoreboard { --inset: 8px; --room: calc(100% - 168px); font-size: 10.5px; }
  .spyglass { width: 160px; max-height: calc(100% - 126px); font-size: 10px; }
  .spyglass canvas { height: 90px; }
  .shares { padding: 3px 4px 3px 7px; font-size: 9.5px; line-height: 12px; }
  .spyglass .caption { padding: 4px 8px 6px; }
}

/* On an upright phone there's no room beside the title, so the tools stand in a column. Below it
   come the zoom buttons and the spyglass, and the scoreboard stops above them both. */
@media (max-width: 479px), (max-width: 560px) and (min-height: 470px) {
  .left-edge { right: 68px; display: grid; grid-template: auto minmax(0, 1fr) minmax(var(--foot, 192px), auto) / 100%; justify-items: start; }
  .title { max-width: none; min-height: auto; }
  .scoreboard { --room: 100%; max-height: 100%; }
  .toolbar { flex-direction: column; }
  .toolbar hr { width: auto; height: 1px; margin: 4px 6px; }
  .zoom { top: auto; bottom: 164px; right: 0; }
  .spyglass { max-height: 158px; }
}

/* These windows have room for the buttons, but not for all of the panels too. */
@media (max-width: 479px) and (max-height: 469px) {
  .left-edge { --foot: 32px; }
  .zoom { bottom: 0; }
  .spyglass { display: none; }
}

@media (max-width: 560px) and (max-height: 359px) {
  .happenings { display: none; }
}

@media (max-height: 319px) {
  .almanac, .spyglass { display: none; }
}

/* On a small phone, six buttons of a touch screen's size would reach the zoom buttons or the title. */
@media (pointer: coarse) and (max-width: 620px) and (max-height: 520px) {
  :root { --tool-size: 36px; }
}

/* Two figures in the millions don't fit side by side on a small phone. */
@media (max-width: 389px) {
  .accounts dl { grid-template-columns: 1fr; }
  .scoreboard { font-size: 9.5px; }
}
