@import "stet/look";
@palette { color: #ff7fae; gray: cool }

:root { --font-size: 14px; --radius: 10px; --gap-to-edge: 14px; --serif: "Iowan Old Style", Palatino, Georgia, serif; }
html, body { height: 100%; overflow: hidden; background: #0a1c33; }

main > canvas { position: fixed; inset: 0; width: 100%; height: 100%; touch-action: none; }
.tool-paint { cursor: crosshair; }
.tool-look { cursor: grab; }
.no-gpu { position: fixed; inset: 45% 0 auto; text-align: center; font-size: 1.2rem; }

.panel { position: fixed; border-radius: 14px; background: rgb(14 18 28 / 0.8); box-shadow: 0 0 0 1px rgb(255 255 255 / 0.08); }

.title { position: fixed; top: var(--gap-to-edge); left: 18px; pointer-events: none; user-select: none; color: white; text-shadow: 0 1px 3px #000, 0 0 14px #000b; }
.title h1 { font: italic 400 1.9rem/1.15 var(--serif); color: #ffd9e2; }

.toolbar { top: var(--gap-to-edge); right: var(--gap-to-edge); display: flex; gap: 2px; padding: 5px; }
.toolbar [aria-pressed="true"] { background: #ff9fc0; color: #26101a; }
.toolbar hr { width: 1px; height: auto; margin: 6px 4px; border: 0; background: #fff2; }
.zoom { position: fixed; top: 116px; right: 6px; }
