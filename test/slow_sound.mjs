#!/usr/bin/env node
// Begins the chorus in a browser whose sound is slow to start, or never does.
import assert from "node:assert/strict";
import test from "node:test";
import { openPond } from "./support/chromium.mjs";

test("when the sound takes 400 ms to start, all seven opening calls are played together", async t => {
  const tab = await openPond(t, [24, 30, 41, 44, 49, 68, 75]);
  await tab.run(() => { probe.soundDelay = 0.4; });
  await tab.press("Begin the chorus");
  const { starts, swells } = await tab.until(() => probe.starts.length >= 7 && probe);
  assert.equal(starts.length, swells.length);
  assert(starts[6] - starts[0] < 0.005, `they began at ${starts.slice(0, 7)}`);
});
