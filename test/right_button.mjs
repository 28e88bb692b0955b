#!/usr/bin/env node
// Presses and drags with the right mouse button, which a page test can't hold down.
import assert from "node:assert/strict";
import test from "node:test";
import { openPond } from "./support/chromium.mjs";

// Places are in the picture's units.
async function drag(tab, button, from, to = from) {
  const box = await tab.run(() => document.querySelector("svg.pond").getBoundingClientRect().toJSON());
  const scale = box.width / 960;
  for (const [type, [x, y]] of [["mousePressed", from], ["mouseMoved", to], ["mouseReleased", to]]) {
    const place = { x: box.x + x * scale, y: box.y + y * scale };
    await tab.send("Input.dispatchMouseEvent", { type, ...place, button, clickCount: 1 });
  }
}

const attribute = (tab, selector, name) =>
  tab.run((selector, name) => document.querySelector(selector).getAttribute(name), selector, name);

test("the right button doesn't choose a pad, move reeds or a stone, or drop food", async t => {
  const tab = await openPond(t, [75]);
  const tryAll = async button => {
    await drag(tab, button, [130, 335]);
    await drag(tab, button, [480, 110], [420, 260]);
    await drag(tab, button, [300, 165], [580, 270]);
    return Promise.all([
      attribute(tab, ".pad[aria-pressed=true]", "aria-label"),
      attribute(tab, "[aria-label='Reeds 3']", "transform"),
      attribute(tab, "[aria-label='Stone 1']", "transform"),
    ]);
  };

  // The left button shows that each of these presses does land on its target.
  assert.deepEqual(await tryAll("right"), ["Listen from lily pad 7", "translate(480 110)", "translate(300 165)"]);
  assert.deepEqual(await tryAll("left"), ["Listen from lily pad 1", "translate(420 260)", "translate(580 270)"]);

  for (const label of ["Begin the chorus", "Skip to dawn", "Raise the tadpoles"]) await tab.press(label);
  for (const [button, pinches] of [["right", 5], ["left", 4]]) {
    await drag(tab, button, [600, 380]);
    assert.equal(await attribute(tab, ".pouch", "aria-label"), `${pinches} of 5 pinches of food`);
  }
});
