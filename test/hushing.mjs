#!/usr/bin/env node
// Interrupts a call in the built page, in each way that should silence it, and listens.
import assert from "node:assert/strict";
import test from "node:test";
import { beginChorus, level, mono, nextCall, record } from "./support/listening.mjs";

const pressing = (...labels) => async tab => {
  for (const label of labels) await tab.press(label);
};

for (const [cause, interrupt] of Object.entries({
  "hiding the tab": tab => tab.hide(),
  "the notebook": pressing("Notebook 0/8"),
  "asking for a new pond": pressing("New pond"),
  "the next season": pressing("Skip to dawn", "Raise the tadpoles"),
  "Pause": pressing("Pause"),
  "Mute": pressing("Mute"),
})) {
  test(`nothing of a call, not even its echo, outlasts ${cause}`, async t => {
    const tab = await beginChorus(t, [88]);
    assert(level(mono(await nextCall(tab, 0, 0.1))) > 0.01);
    await interrupt(tab);

    const now = await tab.run(() => probe.now());
    const remains = level(mono(await record(tab, now + 0.25, now + 0.5)));
    assert(remains < 1e-6, `it's still at ${remains}`);
  });
}
