#!/usr/bin/env node
// Every button is whole and can be pressed, in any window within README.md's limit on size.
import assert from "node:assert/strict";
import { withTab } from "./support/chromium.mjs";

const smallest = [[320, 400], [480, 320], [568, 232]];

// These three run in the page. The first gives the sizes on each side of every break in its styles.
function breaksIn(dimension) {
  const styles = [...document.querySelectorAll("style")].map(style => style.textContent).join();
  const pattern = RegExp(`\\((?:min|max)-${dimension}: ?(\\d+)px`, "g");
  return [...styles.matchAll(pattern)].flatMap(([, size]) => [size - 1, +size, +size + 1]);
}

// It would take a long run to bring each text to its longest.
function lengthenTexts() {
  const fill = (selector, text) => {
    for (const element of document.querySelectorAll(selector)) element.textContent = text;
  };

  fill(".happenings li", "100,000 fledged");
  fill(".hues li", "50,000 white");
  fill(".accounts dd, .units-key dd", "50,000,000");
  fill(".accounts p", "= 244,066 at first + 50,000,000 painted");
  fill(".scoreboard td:nth-child(n + 3)", "100,000");
  fill(".caption h2", "No. 50,000, with No. 40,000");
  fill(".caption p:last-child", "Feeding a chick, which has 200");
}

function blockedButtons() {
  const panel = document.querySelector(".scoreboard");
  return [false, true].flatMap(isOpen => {
    panel.open = isOpen;
    const buttons = [...document.querySelectorAll("button, summary")];
    return buttons.filter(button => {
      const mayBeLeftOut = button.closest(".spyglass, .scoreboard:not([open]) table");
      if (!button.checkVisibility()) return !mayBeLeftOut;

      // A row may have to be scrolled to, within its panel.
      panel.scrollTop = 0;
      if (button.closest("tr")) {
        panel.scrollTop = button.getBoundingClientRect().y - panel.getBoundingClientRect().y - 8;
      }

      // The corners are rounded, so this tries the middle and the middle of each edge.
      const { x, y, width, height } = button.getBoundingClientRect();
      const [across, down] = [width / 2 - 1, height / 2 - 1];
      return [[0, 0], [-across, 0], [across, 0], [0, -down], [0, down]].some(([dx, dy]) =>
        !button.contains(document.elementFromPoint(x + width / 2 + dx, y + height / 2 + dy)));
    }).map(button => button.ariaLabel ?? button.textContent);
  });
}

await withTab(async ({ send, evaluate, load, frames, resize, type }) => {
  const call = (action, ...values) => evaluate(`(${action})(...${JSON.stringify(values)})`);
  const sizes = async (dimension, index, largest) =>
    new Set([...smallest.map(size => size[index]), ...await call(breaksIn, dimension), largest]);

  async function sweep(state) {
    for (const width of await sizes("width", 0, 1280)) {
      for (const height of await sizes("height", 1, 800)) {
        if (!smallest.some(least => width >= least[0] && height >= least[1])) continue;
        await resize(width, height);
        const blocked = await call(blockedButtons);
        assert.equal(blocked.join(", "), "", `${state}, at ${width} by ${height}: ${blocked}`);
      }
    }

    await resize(1280, 800);
    console.log(`ok: ${state}`);
  }

  for (const hasTouch of [false, true]) {
    const device = hasTouch ? "on a touch screen" : "with a mouse";
    await send("Emulation.setTouchEmulationEnabled", { enabled: hasTouch });
    await load();
    assert.equal(await evaluate(`matchMedia("(pointer: coarse)").matches`), hasTouch);
    await type("p");
    await sweep(`${device}, at first`);

    for (const [x, y] of [[1072, 496], [720, 656], [336, 640], [720, 312], [560, 104], [960, 160]]) {
      for (const type of ["mousePressed", "mouseReleased"]) {
        await send("Input.dispatchMouseEvent", { type, x, y, button: "left", clickCount: 1 });
      }
    }

    await frames(1);
    assert.equal(await evaluate(`document.querySelectorAll(".flag").length`), 6);
    await sweep(`${device}, with six grounds`);
    await type("g");
    await call(lengthenTexts);
    await sweep(`${device}, with a ground lit and the longest texts`);
  }
});
