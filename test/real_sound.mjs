#!/usr/bin/env node
// Listens to the built page. A page test can see what the speaker is asked for, but not what it
// puts out.
import assert from "node:assert/strict";
import test from "node:test";
import { beginChorus, level, mono, nextCall, record } from "./support/listening.mjs";

// The amplitude of a recording at one frequency, as a Fourier transform would say.
function strengthAt(recording, hertz) {
  const wave = mono(recording), turn = 2 * Math.PI * hertz / recording.rate;
  const part = shape => wave.reduce((sum, sample, i) => sum + sample * shape(turn * i), 0);
  return 2 * Math.hypot(part(Math.cos), part(Math.sin)) / wave.length;
}

// Each voice has its own pond, since a deep one's overtones would cover a high one's note. The two
// ribbiters show that one voice isn't given the same samples for every note.
for (const { sizes, hertz, seconds } of [
  { sizes: [88], hertz: [110], seconds: 0.64 },
  { sizes: [60], hertz: [293.66], seconds: 0.48 },
  { sizes: [48, 36], hertz: [440, 659.26], seconds: 0.32 },
  { sizes: [24], hertz: [1046.5], seconds: 0.16 },
]) {
  test(`${sizes.join(" and ")} mm can be heard at ${hertz.join(" and ")} Hz`, async t => {
    const tab = await beginChorus(t, sizes);

    // They're not rivals, so they keep calling together.
    const since = await tab.run(() => probe.now());
    const start = await tab.until(
      (since, size) => probe.starts.find((at, i, all) => at > since && all[i + size - 1] < at + 0.1),
      since,
      sizes.length,
    );
    const recording = await record(tab, start, start + seconds);
    for (const note of hertz) {
      const own = strengthAt(recording, note);
      assert(own > 0.005, `${note} Hz is only ${own} strong`);
      for (const semitones of [-12, -2, -1, 1, 2]) {
        const other = note * 2 ** (semitones / 12);
        assert(own > strengthAt(recording, other), `${other} Hz is stronger than ${note} Hz`);
      }
    }
  });
}

test("a call comes from its frog's side, and is softer from further off", async t => {
  // He's on the stone at (505, 520), with pad 9 just to his right and pad 2 far to his left.
  const tab = await beginChorus(t, [48]);
  assert.equal(await tab.run(() => document.querySelector(".singer").style.translate), "505px 520px");
  await tab.press("Listen from lily pad 9");
  const near = await nextCall(tab, 0, 0.32);
  await tab.press("Listen from lily pad 2");
  const far = await nextCall(tab, 0, 0.32);
  assert(level(near.left) > level(near.right) && level(far.left) < level(far.right));
  assert(level(mono(near)) > 1.5 * level(mono(far)));
});

test("Mute cuts a call short and leaves silence, and Unmute brings the calls back", async t => {
  const tab = await beginChorus(t, [88]);
  const lastSyllable = async label => level(mono(await nextCall(tab, 0.3, 0.6, label)));
  const whole = await lastSyllable(), cut = await lastSyllable("Mute");
  assert(cut < whole / 10, `the call only fell from ${whole} to ${cut}`);

  // The echo has died by now, and his next call is due.
  const now = await tab.run(() => probe.now());
  assert(level(mono(await record(tab, now + 1, now + 3))) < 1e-6);

  await tab.press("Unmute");
  assert(await lastSyllable() > whole / 2);
});

test("sound that the browser has suspended saves up no calls, and Resume starts it", async t => {
  const tab = await beginChorus(t, [24]);
  await tab.run(() => probe.suspend());
  const { starts, swells } = await tab.run(() => probe);
  await tab.until(count => probe.swells.length >= count + 2, swells.length);
  assert.deepEqual(await tab.run(() => probe.starts), starts);

  await tab.press("Pause");
  await tab.press("Resume");
  assert(strengthAt(await nextCall(tab, 0, 0.16), 1046.5) > 0.005);
});
