import ./bell { Ring }
import ./curve { point }
import ./founding
import ./patterns { Pattern }
import ./samples { cast, odd_bell }

// It sways by 300 down to ring 10, and by -100 from ring 11.
fn stepped_tone() -> Tone {
  sways = List.filled_by(
    ring_count,
    i => tones.Sway(if i == 0 { 0 } else if i <= 10 { 300 } else { -100 }),
  )
  Tone { partial: :prime, millihertz: 440_000, sways }
}

test "a still point lies nearer to the ring that moves less" {
  expect still_points(stepped_tone()).map(spot => spot.position()) == [0.0, 10.75]
}

test "loudness follows the sway between two rings" {
  quarters = List.filled_by(5, part => loudness(stepped_tone(), Spot { ring: 10, part, whole: 4 }))
  expect quarters == [300, 200, 100, 0, 100]
  expect loudness(stepped_tone(), Spot.on_ring(lip)) == 100
}

test "a blow at a still point leaves out that tone, and no other" {
  all = tones.of(cast(each(Pattern.all)))
  for tone in all {
    others = all.filter(other => other != tone).map(other => other.millihertz)
    expect still_points(tone).size == tone.partial.still_rings + 1
    for spot in still_points(tone)[1..] {
      expect voices(all, spot).map(voice => voice.millihertz) == others
    }
  }
}

// The solver alone gives the first one's undeciem a turn too many, and the second's prime none.
test "a bell with twin stretches has the right number of still points too" {
  corners = each(
    [(1_000, 0), (1_000, 1_100_000), (1_000, 0)].list(),
    [(1_000, 0), (700_000, 0), (1_000, 1_100_000), (700_000, 1_100_000), (1_000, 0)].list(),
  )
  twinned = odd_bell(corners.map(((radius, depth)) => Ring { radius, depth, wall: 200_000 }))
  for tone in tones.of(twinned) {
    expect still_points(tone).size == tone.partial.still_rings + 1
  }
}

test "a blow on the crown wakes nothing" {
  expect voices(tones.of(cast(:church)), Spot.on_ring(0)).is_empty()
}

test "the usual spot is a church bell's lip, and wakes the hum of an hourglass too" {
  expect usual_spot(tones.of(cast(:church))) == Spot.on_ring(lip)
  hourglass = tones.of(
    founding.cast([point(330, 100), point(330, 250), point(30, 330), point(150, 500)]).bell
  )
  expect loudness(hourglass[0], Spot.on_ring(lip)) < full_sway / 100
  expect loudness(hourglass[0], usual_spot(hourglass)) > full_sway / 2
}

test "a hung bell is struck at its last blow, if that has an eighth of its lowest tone" {
  ramp = Tone {
    partial: :hum,
    millihertz: 220_000,
    sways: List.filled_by(ring_count, i => tones.Sway(i * full_sway / lip)),
  }

  expect hung_spot([ramp], Spot.on_ring(4)) == Spot.on_ring(4)
  expect hung_spot([ramp], Spot { ring: 3, part: 999, whole: 1_000 }) == Spot.on_ring(lip)
  expect hung_spot([ramp], none) == Spot.on_ring(lip)
}

test "wherever a drawn bell was last struck, the row gives an eighth of its hum" (
  seed: Int,
  last_blow: Spot?,
) {
  all = tones.of(samples.worn(samples.drawn(seed) else return, seed))
  expect all[0].partial == :hum and 8 * loudness(all[0], hung_spot(all, last_blow)) >= full_sway
}
