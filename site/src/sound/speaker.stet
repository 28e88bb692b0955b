// Plays sounds through Web Audio. It's behind a port so that a test can hear what's played.
import browser
import random
import ./mix { Mixed }
import ./synth { Sound }

pub port Speaker {
  // A browser allows sound only after a click or a key press, so call this from one.
  wake()

  // Whether it's been woken but can't play yet. That's never so in a browser that has no sound.
  is_starting() -> Bool

  // `late_ms` is how long ago the sound's beat was due.
  play(mixed: Mixed, late_ms: F64)

  // Cuts short whatever is sounding, and its echo.
  hush()
}

// Every sound starts this long after its beat, which leaves time to even out the frames' jitter.
const lead_seconds = 0.05

// A sound that stopped dead would click.
const fade_seconds = 0.06

// Sounds go into `inlet`, and come out of `outlet` with the echo of the banks.
data Room { inlet: GainNode, outlet: GainNode }
data Rig { context: AudioContext, clap: AudioBuffer, limiter: DynamicsCompressorNode }

var rig: Rig? = none

// There's none from a hush until the next sound.
var room: Room? = none
var buffers = Map<Sound, AudioBuffer>()

// This beat's sounds that are ready to start, each with how many seconds it's to wait.
var cued = List<(AudioBufferSourceNode, F64)>()

pub data WebSpeaker {}

pub WebSpeaker is Speaker {
  fn wake(self) { wake_rig() }
  fn is_starting(self) -> Bool { is_rig_starting() }
  fn play(self, mixed: Mixed, late_ms: F64) { play_on_rig(mixed, late_ms) }
  fn hush(self) { close_room() }
}

action wake_rig() {
  restart if running

  if @rig is none and window.supports("AudioContext") { @rig = new_rig() }
  context = @rig?.context else return
  await context.resume() catch e { Log.line("the browser wouldn't start the sound: {e}") }
}

fn is_rig_starting() -> Bool { @rig is some(base) and base.context.state != :running }

// No frog can be seen in a hidden tab.
task hush_when_hidden {
  loop {
    await Window.wait_for(["visibilitychange"])
    if not Window.is_visible() { close_room() }
  }
}

fn new_rig() -> Rig {
  context = AudioContext()
  limiter = DynamicsCompressorNode(context, threshold: -10, knee: 8, ratio: 12)
  limiter.connect(context.destination)
  Rig { context, clap: echo(context), limiter }
}

fn open_room(base: Rig) -> Room {
  if @room is some(open) { return open }

  (inlet, outlet) = (GainNode(base.context, gain: 0.6), GainNode(base.context))
  inlet.connect(outlet).connect(base.limiter)
  inlet
    .connect(ConvolverNode(base.context, buffer: base.clap))
    .connect(GainNode(base.context, gain: 0.35))
    .connect(outlet)
  fresh = Room { inlet, outlet }
  @room = fresh
  fresh
}

// A second of fading noise, which is how a clap would sound across the water.
fn echo(context: AudioContext) -> AudioBuffer {
  length = context.sample_rate.to_int_clamped(1, 400_000)
  buffer = context.create_buffer(2, length, context.sample_rate)
  var rng = random.new(1)
  for channel in 0..2 {
    noise =
      List.filled_by(length, i => F32((rng.float() - 0.5) * (-7.0 * F64(i) / F64(length)).exp()))
    buffer.copy_to_channel(noise, channel)
  }

  buffer
}

fn buffer_for(sound: Sound, context: AudioContext) -> AudioBuffer {
  if @buffers.get(sound) is some(kept) { return kept }

  wave = synth.samples(sound).map(sample => F32(sample))
  buffer = context.create_buffer(1, wave.size, synth.sample_rate)
  buffer.copy_to_channel(wave, 0)
  @buffers[sound] = buffer
  buffer
}

fn play_on_rig(mixed: Mixed, late_ms: F64) {
  base = @rig else return
  context = base.context

  // A suspended context would save its sounds up, and play them all when it woke.
  if context.state != :running { return }
  inlet = open_room(base).inlet
  source = AudioBufferSourceNode(context, buffer: buffer_for(mixed.sound, context))

  // A faint sound has lost its high overtones too.
  source
    .connect(BiquadFilterNode(context, type: :lowpass, frequency: 900.0 + 7000.0 * mixed.volume))
    .connect(GainNode(context, gain: mixed.volume))
    .connect(StereoPannerNode(context, pan: mixed.pan))
    .connect(inlet)
  @cued.push((source, max(0.0, lead_seconds - late_ms / 1000.0)))
}

// The audio clock runs on while samples are being made, so a chord waits until it has them all.
task start_together {
  run while not @cued.is_empty()

  now = @rig?.context.current_time else return
  for (source, lead) in @cued { source.start(now + lead) }
  @cued.clear()
}

fn close_room() {
  Room { outlet, .. } = @room else return
  now = outlet.context.current_time
  outlet.gain.set_value_at_time(1, now)
  outlet.gain.linear_ramp_to_value_at_time(0, now + fade_seconds)
  @room = none
}
