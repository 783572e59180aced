#!/usr/bin/env node
// What a page test's mouse can't do: hold two buttons, or let one go without the page hearing.
import assert from "node:assert/strict";
import { withTab } from "./support/chromium.mjs";

const bits = { left: 1, right: 2 };

await withTab(async ({ send, evaluate, load, frames, type }) => {
  let x = 0, y = 0, buttons = 0;
  const report = (type, button) =>
    send("Input.dispatchMouseEvent", { type, x, y, button, buttons, clickCount: 1 });
  const moveTo = (...point) => {
    [x, y] = point;
    return report("mouseMoved", buttons & bits.left ? "left" : buttons ? "right" : "none");
  };

  const press = button => { buttons |= bits[button]; return report("mousePressed", button); };
  const release = button => { buttons &= ~bits[button]; return report("mouseReleased", button); };
  const releaseUnheard = button => { buttons &= ~bits[button]; };
  const pressAt = async (...point) => { await moveTo(...point); await press("left"); };
  const click = async (...point) => { await pressAt(...point); await release("left"); };

  const all = (selector, read) =>
    evaluate(`[...document.querySelectorAll("${selector}")].map(${read})`);
  const text = async selector => (await all(selector, element => element.textContent))[0];
  const painted = async () => Number((await text(".accounts p")).replaceAll(",", "").split(" ")[5]);
  const flags = () => all(".flag", flag => Math.round(flag.getBoundingClientRect().x));
  const canUndo = async () => (await all("[aria-label=Undo]", button => !button.disabled))[0];
  const zoomIn = () => all("[aria-label='Zoom in']", button => button.click());

  // Each starts on a fresh page, paused, with the brush in hand.
  async function test(title, steps) {
    for (const button in bits) if (buttons & bits[button]) await release(button);
    await load();
    await type("p");
    try {
      await steps();
      assert(!(await text("body")).includes("Something went wrong"), "the page panicked");
      console.log(`ok: ${title}`);
    } catch (error) {
      console.log(`FAILED: ${title}\n${error.stack}`);
      process.exitCode = 1;
    }
  }

  await test("a stroke whose release is missed ends at the next move, which paints nothing", async () => {
    await pressAt(1072, 496);
    await frames(5);
    await release("left");
    await frames(3);
    const heldForASecond = await painted();
    await type("u");

    await pressAt(1072, 496);
    await frames(5);
    releaseUnheard("left");
    for (const point of [[720, 656], [336, 640]]) {
      await moveTo(...point);
      await frames(3);
      assert.deepEqual([await painted(), await canUndo()], [heldForASecond, true]);
    }

    await type("u");
    await frames(1);
    assert.deepEqual([await painted(), await flags()], [0, []]);
  });

  await test("it ends even if that move is over a panel, where the lake doesn't hear it", async () => {
    await pressAt(1072, 496);
    await moveTo(1150, 640);
    await frames(1);
    releaseUnheard("left");
    await moveTo(1150, 650);
    await frames(1);
    assert(await canUndo());
  });

  await test("a stroke ends with the left button, and then the right one moves the view", async () => {
    for (const isZoomedIn of [false, true]) {
      if (isZoomedIn) await zoomIn();
      await pressAt(1072, 496);
      await frames(2);
      await press("right");
      await release("left");
      await frames(1);
      const [units, flag] = [await painted(), (await flags())[0]];
      assert(units > 0 && await canUndo());

      await frames(10);
      await moveTo(720, 656);
      await frames(3);
      assert.equal(await painted(), units);
      assert.equal((await flags())[0], isZoomedIn ? flag - 352 : flag);
      await release("right");
    }
  });

  await test("the view doesn't follow a mouse whose release was missed", async () => {
    await click(720, 312);
    await zoomIn();
    await type("l");
    await frames(1);
    const [flag] = await flags();
    await pressAt(800, 500);
    await moveTo(760, 500);
    assert.deepEqual(await flags(), [flag - 40]);
    releaseUnheard("left");
    await moveTo(600, 450);
    assert.deepEqual(await flags(), [flag - 40]);
  });

  await test("whatever the buttons do, only a held brush paints, and only a drag moves the view", async () => {
    let seed = 1;
    const oneOf = choices => choices[(seed = seed * 48271 % 2147483647) % choices.length];
    const lake = [[1072, 496], [720, 656], [400, 640], [720, 312], [900, 200]];
    const panels = [[1150, 650], [170, 142]];
    const isOnLake = () => lake.some(point => point[0] === x && point[1] === y);

    // What the viewer means by it all. A stroke is one press of the left button, alone, on the lake.
    let tool = "b", isPainting = false, beganAsStroke = false, hasDragged = false;
    const wander = () => {
      hasDragged = buttons !== 0;
      return moveTo(...oneOf([...lake, ...panels]));
    };

    const push = button => {
      if (buttons === 0) beganAsStroke = isPainting = button === "left" && tool === "b" && isOnLake();
      return press(button);
    };

    const toggle = button => {
      if (!(buttons & bits[button])) return push(button);
      if (button === "left") isPainting = false;
      return release(button);
    };

    const steps = [
      wander,
      () => toggle("left"),
      () => toggle("left"),
      () => toggle("right"),
      () => type(tool = oneOf(["b", "b", "l"])),
      async () => {
        for (const button in bits) releaseUnheard(button);
        isPainting = false;
        await oneOf([wander, wander, () => push("left"), () => push("right")])();
      },
      async () => {
        await type("?");
        await wander();
        for (const button in bits) if (buttons & bits[button]) await toggle(button);
        await all(".guide > button", button => button.click());
      },
    ];

    const look = async () => {
      await frames(2);
      return { units: await painted(), feet: await flags(), bird: await text(".caption h2") };
    };

    await click(1072, 496);
    await zoomIn();
    let before = await look(), strokes = 0, drags = 0;
    for (let count = 1; count <= 400; count++) {
      const wasPainting = isPainting;
      hasDragged = false;
      await oneOf(steps)();
      const after = await look(), where = `after step ${count}`;
      assert.equal(await canUndo(), !isPainting, `Undo is wrong ${where}`);
      if (beganAsStroke) assert.equal(after.bird, before.bird, `a stroke picked a bird ${where}`);
      if (!wasPainting && !isPainting) {
        assert.equal(after.units, before.units, `there's stray paint ${where}`);
        if (!hasDragged) assert.deepEqual(after.feet, before.feet, `the view moved ${where}`);
        drags += after.feet[0] !== before.feet[0];
      }

      strokes += isPainting && after.units > before.units;
      before = after;
    }

    assert(strokes >= 10 && drags >= 10, `only ${strokes} steps painted, and ${drags} dragged`);
  });
});
