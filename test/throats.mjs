#!/usr/bin/env node
// Watches the built page's throats in real time, since a page test doesn't see animations.
import assert from "node:assert/strict";
import test from "node:test";
import { openPond } from "./support/chromium.mjs";

for (const motion of ["no-preference", "reduce"]) {
  test(`a throat swells afresh for each sound, with reduced motion at ${motion}`, async t => {
    const tab = await openPond(t, [24, 48, 88]);
    await tab.send("Emulation.setEmulatedMedia", {
      features: [{ name: "prefers-reduced-motion", value: motion }],
    });

    assert.deepEqual(await tab.run(() => probe.swells), []);

    await tab.press("Begin the chorus");
    const { swells, starts } = await tab.until(() => probe.starts.length >= 14 && probe);

    // In a bar, the peeper calls four times, the ribbiter twice and the boomer once. Those on one
    // beat are listed as they're drawn.
    const bar = ["88 mm", "48 mm", "24 mm", "24 mm", "48 mm", "24 mm", "24 mm"];
    assert.deepEqual(swells.slice(0, 14), [...bar, ...bar]);
    assert.equal(swells.length, starts.length);
  });
}
