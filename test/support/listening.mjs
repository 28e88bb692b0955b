// Takes recordings of the built page, and measures them.
import { openPond } from "./chromium.mjs";

export const level = wave => Math.sqrt(wave.reduce((sum, sample) => sum + sample ** 2, 0) / wave.length);
export const mono = ({ left, right }) => left.map((sample, i) => (sample + right[i]) / 2);

export async function beginChorus(t, sizes) {
  const tab = await openPond(t, sizes);
  await tab.press("Begin the chorus");
  await tab.until(() => probe.isRecording());
  return tab;
}

export const record = (tab, from, to) => tab.until((from, to) => probe.recording(from, to), from, to);

// Records part of the next call, in seconds from its start, and may press a button as it starts.
export async function nextCall(tab, from, to, label) {
  const count = await tab.run(label => {
    probe.onStart = () => {
      probe.onStart = () => {};
      if (label) probe.press(label);
    };
    return probe.starts.length;
  }, label);
  const start = await tab.until(count => probe.starts[count], count);
  return record(tab, start + from, start + to);
}
