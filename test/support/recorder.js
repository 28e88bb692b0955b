// Runs on the audio thread, so that it misses no sample however busy the page is.
registerProcessor("recorder", class extends AudioWorkletProcessor {
  process([channels]) {
    this.port.postMessage({ time: currentTime, channels });
    return true;
  }
});
