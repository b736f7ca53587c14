// Runs the synthesizer on the browser's audio thread.
import browser
import random
import sound
import ./synth { Sound, Synth }

const echo_seconds = 1.6

// It's a port so that a page test can see what was played.
pub port Speaker {
  play(sound: Sound)
}

pub data BrowserSpeaker {}

pub BrowserSpeaker is Speaker {
  fn play(self, next: Sound) { enqueue(next) }
}

pub type Trouble = unsupported | not_loaded

// Why there's no sound. It stays until the synthesizer is running.
pub var trouble: Trouble? = none

var context: AudioContext? = none
var waiting: List<Sound> = []
var is_loaded = false

// A browser only starts its sound in answer to a click or a key.
pub action wake() {
  overlap if running

  if not can_play() {
    @trouble = :unsupported
    return
  }

  if @context is none { @context = AudioContext() }
  if @context is some(context) {
    await context.resume() catch _ {}
  }
}

// The synthesizer needs an audio thread, which a page doesn't get over plain http.
fn can_play() -> Bool {
  window.supports("AudioContext")
    and window.supports("AudioWorkletNode")
    and window.is_secure_context
}

action enqueue(next: Sound) {
  wake()

  // A blow can wait for the synthesizer, but by then the brush may have stopped.
  if next == :noise(:scrape) and not @is_loaded { return }
  if @trouble != :unsupported { @waiting.push(next) }
}

task synthesize {
  loop {
    await until @context is not none
    audio = @context else continue
    await play_through(audio)

    // A context remembers a failed download, so the next sound starts again with a new one.
    (@trouble, @context, @waiting) = (:not_loaded, none, [])
    await audio.close() catch _ {}
  }
}

// Only returns if the synthesizer's script couldn't be loaded.
fn play_through(audio: AudioContext) {
  rate = audio.sample_rate
  var (node, kept) = await sound.keep(audio, () => Synth(rate), Synth.fill) else return
  (@trouble, @is_loaded) = (none, true)
  connect_through_room(audio, node)
  loop {
    await until not @waiting.is_empty()
    batch = replace(edit @waiting, [])
    await kept.run((edit it) => {
      for next in batch { it.start(next) }
    })
  }
}

// The limiter keeps a whole row of bells from clipping.
fn connect_through_room(audio: AudioContext, source: AudioNode) {
  limiter = DynamicsCompressorNode(audio, threshold: -10, knee: 6, ratio: 20, attack: 0.002)
  room = ConvolverNode(audio, buffer: echo(audio))
  room_volume = GainNode(audio, gain: 0.3)
  source.connect(limiter)
  source.connect(room)
  room.connect(room_volume)
  room_volume.connect(limiter)
  limiter.connect(audio.destination)
}

// Fading noise sounds much like a stone room's answer to a clap.
fn echo(audio: AudioContext) -> AudioBuffer {
  length = (audio.sample_rate * echo_seconds).to_int_clamped(1, 1_000_000)
  buffer = audio.create_buffer(2, length, audio.sample_rate)
  var dice = random.new(1)
  for ear in 0..2 {
    samples =
      List.filled_by(length, i => F32((dice.float() - 0.5) * (-7.0 * F64(i) / F64(length)).exp()))
    buffer.copy_to_channel(Float32Array(samples), ear)
  }

  buffer
}
