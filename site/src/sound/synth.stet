// Makes every sample that the page plays. A tone is a pair of fading sine waves, and the rest is
// filtered noise.
import math { tau }
import random
import /site/src/rules/striking { Voice }
import /site/src/rules/tones { full_sway }

const inaudible = 1e-5
const lowest_hertz = 20.0

// This leaves room for the echo that's added later.
const loudest_sample = 0.7

pub type Source = bench | hung(id: Int)

pub table Noise | loudness: F64 | hertz: F64 | seconds: F64 {
  knock         | 0.7           | 1_400.0    | 0.008
  scrape        | 0.05          | 5_000.0    | 0.07
  pour          | 0.7           | 160.0      | 0.5
  crack         | 0.5           | 2_200.0    | 0.06
}

pub type Sound =
  | ring(source: Source, voices: List<Voice>)
  | noise(Noise)
  // One tone, which glides to each new pitch and fades unless it's sent again.
  | sing(millihertz: Int)

// A point that circles the origin and spirals in. Its height is the sample.
type Wave { source: Source, x: F64, y: F64 = 0.0, cos: F64, sin: F64, fade: F64 }
type Hiss { level: F64, smoothing: F64, fade: F64, sample: F64 = 0.0 }
type Song { step: F64 = 0.0, phase: F64 = 0.0, level: F64 = 0.0, breath: F64 = 0.0 }

pub type Synth {
  rate: F64,
  waves: List<Wave> = [],
  hisses: List<Hiss> = [],
  song: Song = Song {},
  recent_peak: F64 = 0.0,
  dice: random.Rng = random.new(1),
}

// `rate` is in samples a second.
pub fn Synth.new(rate: F64) -> Synth { Synth { rate } }

pub fn Synth.start(edit self, sound: Sound) {
  match sound {
    :ring(source, voices) => {
      @damp(source)
      for voice in voices { @add_voice(source, voice) }
    }
    :noise(kind) => {
      smoothing = min(1.0, tau * kind.hertz / @rate)
      @hisses.push(Hiss { level: kind.loudness, smoothing, fade: @fade_over(kind.seconds) })
    }
    :sing(millihertz) => {
      hertz = F64(millihertz) / 1000.0
      if @can_play(hertz) {
        @song = Song { ..@song, step: tau * hertz / @rate, breath: 0.16 }
      }
    }
  }
}

// A new blow stops the last, or a tone would still be heard after a blow at its still point.
fn Synth.damp(edit self, source: Source) {
  if source == :bench { @song.breath = 0.0 }
  quickly = @fade_over(0.012)
  for edit wave in @waves {
    if wave.source == source { wave.fade = quickly }
  }
}

// High tones die first. No casting is quite round, so each tone has a faint twin that beats with
// it.
fn Synth.add_voice(edit self, source: Source, voice: Voice) {
  hertz = F64(voice.millihertz) / 1000.0
  if not @can_play(hertz) { return }
  level = 0.11 * F64(voice.loudness) / F64(full_sway) / (1.0 + hertz / 2_000.0)
  fade = @fade_over(min(3.0, 2.4 * (200.0 / hertz).pow(0.75)))
  for (share, pitch) in [(1.0, hertz), (0.3, hertz + 0.6 + hertz * 0.0012)] {
    angle = tau * pitch / @rate
    @waves.push(Wave { source, x: level * share, cos: angle.cos(), sin: angle.sin(), fade })
  }
}

// A pitch above half the sample rate would come out as a false, lower one.
fn Synth.can_play(self, hertz: F64) -> Bool { lowest_hertz <= hertz <= 0.45 * @rate }

// What to multiply by at each sample, to fall to about a third in this time.
fn Synth.fade_over(self, seconds: F64) -> F64 { (-1.0 / (seconds * @rate)).exp() }

pub fn Synth.fill(edit self, edit block: [F32]) {
  recovery = @fade_over(0.1)
  for edit sample in block {
    var sum = @song.next(@rate)
    for edit wave in @waves { sum += wave.next() }
    for edit hiss in @hisses { sum += hiss.next(2.0 * @dice.float() - 1.0) }

    // A chord is turned down at once, since the compressor would let its first peak through.
    @recent_peak = max(max(sum.abs(), @recent_peak * recovery), loudest_sample)
    sample = F32(sum * loudest_sample / @recent_peak)
  }

  @waves.retain(wave => wave.x.abs() + wave.y.abs() > inaudible)
  @hisses.retain(hiss => hiss.level > inaudible)
  if @song.breath + @song.level < inaudible { @song = Song {} }
}

fn Wave.next(edit self) -> F64 {
  (@x, @y) = ((@x * @cos - @y * @sin) * @fade, (@x * @sin + @y * @cos) * @fade)
  @y
}

fn Hiss.next(edit self, white: F64) -> F64 {
  @level *= @fade
  @sample += (white - @sample) * @smoothing
  @sample * @level
}

// The level trails the breath, so that the song swells without a click.
fn Song.next(edit self, rate: F64) -> F64 {
  @breath -= @breath * 3.0 / rate
  @level += (@breath - @level) * 25.0 / rate
  @phase = (@phase + @step).floor_mod(tau)
  @phase.sin() * @level
}
