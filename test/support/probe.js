// Runs in the page before the game does, and records what reaches the loudspeakers and whose
// throat swells. Times are in seconds, by the audio clock.
{
  const blocks = [], silence = new Float32Array(128);
  let context;

  window.probe = {
    // When each sound began.
    starts: [],
    // The frog's name, for each time that a throat has swelled.
    swells: [],
    // How long the browser takes to start its sound, which may be Infinity.
    soundDelay: 0,
    onStart() {},
    now: () => context.currentTime,
    isRecording: () => blocks.length > 0,
    suspend: () => context.suspend(),

    press(label) {
      [...document.querySelectorAll("button, [role=button]")]
        .find(button => (button.ariaLabel ?? button.textContent.trim()) === label)
        .dispatchEvent(new MouseEvent("click", { bubbles: true }));
    },

    // The output between two times, or null until it has all been played.
    recording(from, to) {
      if (!(blocks.at(-1)?.time >= to)) return null;
      const wanted = blocks.filter(({ time }) => from <= time && time < to);
      const side = number => wanted.flatMap(({ channels }) => [...channels[number] ?? silence]);
      return { rate: context.sampleRate, left: side(0), right: side(1) };
    },
  };

  // The males choose the same perches on every run.
  let seed = 1;
  crypto.getRandomValues = array => {
    const bytes = new Uint8Array(array.buffer, array.byteOffset, array.byteLength);
    for (const i of bytes.keys()) bytes[i] = seed = seed * 48271 % 2147483647;
    return array;
  };

  window.AudioContext = class extends AudioContext {
    #tap = new GainNode(this, { channelCount: 2, channelCountMode: "explicit" });

    constructor(options) {
      super(options);
      context = this;
      if (probe.soundDelay > 0) this.suspend();
      this.#tap.connect(super.destination);
      this.audioWorklet.addModule("/recorder.js").then(() => {
        const recorder = new AudioWorkletNode(this, "recorder");
        recorder.port.onmessage = ({ data }) => blocks.push(data);
        this.#tap.connect(recorder).connect(super.destination);
      });
    }

    async resume() {
      if (probe.soundDelay === Infinity) await new Promise(() => {});
      if (probe.soundDelay > 0) await new Promise(done => setTimeout(done, 1000 * probe.soundDelay));
      return super.resume();
    }

    get destination() {
      return this.#tap;
    }
  };

  const start = AudioBufferSourceNode.prototype.start;
  AudioBufferSourceNode.prototype.start = function (when = 0, ...rest) {
    start.call(this, when, ...rest);
    probe.starts.push(Math.max(when, probe.now()));
    queueMicrotask(() => probe.onStart());
  };

  // This looks ahead to the middle of an animation, which a slow machine might draw no frame of.
  function isVisibleHalfway(throat, animation) {
    animation.currentTime = animation.effect.getTiming().duration / 2;
    const isVisible = throat.getBoundingClientRect().width > 10
      && throat.checkVisibility({ opacityProperty: true, visibilityProperty: true });
    animation.currentTime = 0;
    return isVisible;
  }

  const seen = new WeakSet();
  new MutationObserver(() => {
    for (const throat of document.querySelectorAll(".singer .throat")) {
      for (const animation of throat.getAnimations().filter(one => !seen.has(one))) {
        seen.add(animation);
        if (isVisibleHalfway(throat, animation)) {
          probe.swells.push(throat.closest(".singer").querySelector(".name").textContent);
        }
      }
    }
  }).observe(document, { subtree: true, childList: true, attributes: true });
}
