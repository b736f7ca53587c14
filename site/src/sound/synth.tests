import /site/src/rules/samples { cast }
import /site/src/rules/striking { Spot }

const test_rate = 8_000.0

fn listen(edit synth: Synth, samples: Size = 4_000) -> List<F32> {
  var block = List.filled(samples, F32(0.0))
  synth.fill(edit block)
  block
}

// The size of the sine wave of this pitch in the samples, by a windowed Fourier sum.
fn strength(samples: [F32], hertz: F64) -> F64 {
  var real = 0.0, imaginary = 0.0
  for i, sample in samples {
    windowed = F64(sample) * (1.0 - (tau * F64(i) / F64(samples.size)).cos())
    real += windowed * (tau * hertz * F64(i) / test_rate).cos()
    imaginary += windowed * (tau * hertz * F64(i) / test_rate).sin()
  }

  2.0 * real.hypot(imaginary) / F64(samples.size)
}

fn one_tone(source: Source, hertz: Int) -> Sound {
  :ring(source, [Voice { millihertz: hertz * 1000, loudness: full_sway }])
}

test "the samples hold every tone after a blow on the lip, and lose one at its still point" {
  all = tones.of(cast(:church))
  prime = tones.tone(cast(:church), :prime)
  var synth = Synth(test_rate)

  synth.start(:ring(:bench, striking.voices(all, Spot.on_ring(32))))
  at_lip = listen(edit synth)
  for tone in all {
    expect strength(at_lip, tone.hertz()) > 0.035 * F64(tone.sways[32].abs()) / F64(full_sway)
  }

  expect strength(at_lip, 300.0) < 1e-4

  synth.start(:ring(:bench, striking.voices(all, striking.still_points(prime)[1])))
  _ = listen(edit synth, samples: 800)
  at_still_point = listen(edit synth)
  expect strength(at_still_point, prime.hertz()) < 1e-5
  expect strength(at_still_point, all[0].hertz()) > 0.02
}

test "one bell doesn't stop another" {
  var synth = Synth(test_rate)
  synth.start(one_tone(:hung(1), 300))
  synth.start(one_tone(:hung(2), 500))
  heard = listen(edit synth)
  expect strength(heard, 300.0) > 0.05 and strength(heard, 500.0) > 0.05
}

test "the song is at the latest pitch that was sent" {
  var synth = Synth(test_rate)
  synth.start(:sing(500_000))
  synth.start(:sing(450_000))
  heard = listen(edit synth)
  expect strength(heard, 450.0) > 0.05 and strength(heard, 500.0) < 1e-3
}

test "a blow stops the song, so a tone that was just shaved is silent at its still point too" {
  var synth = Synth(test_rate)
  synth.start(:sing(450_000))
  _ = listen(edit synth, samples: 800)
  synth.start(one_tone(:bench, 300))
  expect strength(listen(edit synth), 450.0) < 0.005
}

test "a tone that's too high to sample is left out" {
  var synth = Synth(test_rate)
  synth.start(one_tone(:bench, 5_000))
  expect listen(edit synth).all(sample => sample == 0.0)
}

test "every sound is heard, and then dies away to nothing" {
  var synth = Synth(test_rate)
  synth.start(each(one_tone(:bench, 800), Sound.sing(440_000), Sound.noise(:pour)))
  expect listen(edit synth).any(sample => sample > 0.01)
  _ = listen(edit synth, samples: 80_000)
  expect listen(edit synth).all(sample => sample == 0.0)
}

test "no pile of sounds goes past full scale" (pitches: List<u8>, noises: List<Noise>) {
  var synth = Synth(test_rate)
  for id, pitch in pitches { synth.start(one_tone(:hung(id), 100 + Int(pitch))) }
  for noise in noises { synth.start(:noise(noise)) }
  expect listen(edit synth, samples: 400).all(sample => sample.abs() <= 1.0)
}
