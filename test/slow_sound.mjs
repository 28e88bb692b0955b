#!/usr/bin/env node
// Begins the chorus in a browser whose sound is slow to start, or never does.
import assert from "node:assert/strict";
import test from "node:test";
import { openPond } from "./support/chromium.mjs";

test("when the sound takes 400 ms to start, all seven opening calls are played together", async t => {
  const tab = await openPond(t, [24, 30, 41, 44, 49, 68, 75]);
  await tab.run(() => { probe.soundDelay = 0.4; });
  await tab.press("Begin the chorus");
  const { starts, swells } = await tab.until(() => probe.starts.length >= 7 && probe);
  assert.equal(starts.length, swells.length);
  assert(starts[6] - starts[0] < 0.005, `they began at ${starts.slice(0, 7)}`);
});

test("however long their samples take to make, the calls of each beat start together", async t => {
  const tab = await openPond(t, [24, 48, 88]);
  await tab.run(() => {
    const { createBuffer } = BaseAudioContext.prototype;
    BaseAudioContext.prototype.createBuffer = function (...sizes) {
      for (const end = performance.now() + 30; performance.now() < end;);
      return createBuffer.apply(this, sizes);
    };
  });
  await tab.press("Begin the chorus");

  // All three open the bar. The peeper calls three times more, once with the ribbiter.
  const starts = await tab.until(() => probe.starts.length >= 7 && probe.starts);
  assert(starts[2] - starts[0] < 0.005 && starts[5] - starts[4] < 0.005, `they began at ${starts}`);
});

test("when the sound never starts, the night goes on without it", async t => {
  const tab = await openPond(t, [24]);
  await tab.run(() => { probe.soundDelay = Infinity; });
  await tab.press("Begin the chorus");
  assert.deepEqual(await tab.until(() => probe.swells.length >= 2 && probe.starts), []);
});

for (const [cause, prepare] of Object.entries({
  "the browser has no sound": tab => tab.run(() => { delete window.AudioContext; }),
  "the sound is already running": async tab => {
    await tab.press("Mute");
    await tab.press("Unmute");
    await tab.until(() => probe.isRecording());
  },
})) {
  test(`there's no wait when ${cause}`, async t => {
    const tab = await openPond(t, [24]);
    await prepare(tab);
    const title = await tab.run(async () => {
      probe.press("Begin the chorus");
      await new Promise(requestAnimationFrame);
      return document.querySelector(".controls h2").textContent;
    });
    assert.equal(title, "Night, year 1");
  });
}
